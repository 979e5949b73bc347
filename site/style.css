@import "stet/look";

@palette { color: #e8a04c; gray: warm; }

:root {
  --font-heading: "Iowan Old Style", "Palatino Linotype", Palatino, Georgia, serif;
}

html, body { margin: 0; height: 100%; overflow: hidden; background: #1c1210; }
main { position: fixed; inset: 0; display: grid; grid-template-rows: minmax(0, 1fr) auto; }

.hill { position: relative; }
canvas { position: absolute; inset: 0; width: 100%; height: 100%; touch-action: none; cursor: crosshair; }
canvas.looking { cursor: grab; }
.no-gpu { position: absolute; inset: 40% 1rem auto; text-align: center; }

.waiting {
  position: absolute;
  top: 40%;
  left: 50%;
  translate: -50%;
  width: min(22rem, 100% - 1.5rem);
  padding: 1rem;
  border-radius: 0.6rem;
  text-align: center;
  color: #fff3df;
  background: rgb(28 18 16 / 0.9);
}

.waiting p { margin: 0 0 0.75rem; }

.toolbar {
  display: flex;
  flex-wrap: wrap;
  justify-content: center;
  gap: 0.25rem 2rem;
  padding: 0.4rem;
  background: #1c1210;
  border-top: 1px solid #4a3226;
}

.toolbar > div { display: flex; flex-wrap: wrap; justify-content: center; gap: 2px; }

.toolbar button {
  flex-direction: column;
  gap: 0.15rem;
  width: 3.7rem;
  height: 3.2rem;
  padding: 0;
  font-size: 0.75rem;
  color: #d9c3a8;
}

.toolbar svg { width: 1.25rem; height: 1.25rem; }
.toolbar button[aria-pressed="true"] { color: #ffd596; background: #47301f; }
.toolbar > :first-child button[aria-pressed="true"] { color: #2a1608; background: #f0b060; }

@media (max-width: 66rem) {
  .toolbar { column-gap: 0.75rem; }
  .toolbar button { width: 2.6rem; height: 2.9rem; font-size: 0.68rem; }
}

/* The words over the picture let the pointer through, so the rock under them can still be dug. */
.readings, .notes { position: absolute; pointer-events: none; color: #fff3df; }

.readings {
  top: 0.75rem;
  left: 0.75rem;
  padding: 0.45rem 0.9rem 0.55rem;
  border-radius: 0.6rem;
  background: rgb(28 18 16 / 0.72);
}

.readings h1 { margin: 0; font-size: 1.3rem; font-weight: 500; }
.readings p { margin: 0; font-size: 0.85rem; font-variant-numeric: tabular-nums; color: #ecd5b5; }
.readings .raid { font-weight: 600; color: #ff9d85; }

.notes { inset: auto 0.75rem 0.6rem; display: grid; justify-items: center; gap: 0.3rem; text-align: center; }
.notes p { margin: 0; padding: 0.25rem 0.8rem; border-radius: 0.9rem; background: rgb(28 18 16 / 0.72); }
.advice { font-family: var(--font-heading); font-size: 1rem; }
.aimed-at { font-size: 0.85rem; font-variant-numeric: tabular-nums; color: #ffd596; }

.open-guide { position: absolute; top: 0.75rem; right: 0.75rem; border: none; color: #fff3df; background: rgb(28 18 16 / 0.72); }

.guide { width: min(40rem, 100vw - 1.5rem); }
.guide header { display: flex; align-items: center; justify-content: space-between; gap: 1rem; }
.guide h2, .guide h3 { margin: 0; font-weight: 500; }
.guide ul { display: grid; gap: 0.5rem; padding-left: 1.2rem; }
.guide footer { display: flex; flex-wrap: wrap; gap: 0.5rem; }

/* The first line of the books is the sum of the rest. */
.books { display: block; font-variant-numeric: tabular-nums; }
.books div { display: flex; justify-content: space-between; padding: 0.1rem 0; }
.books div:first-child { border-bottom: 1px solid var(--border); font-weight: 600; }
.books dd { margin: 0; }

/* On a wide screen the lowest story reaches the toolbar, so the notes go up in the sky. */
@media (min-width: 62rem) {
  .notes { inset: 0.75rem 16rem auto; }
  .aimed-at { order: 1; }
}

/* News goes in the sky too, where it can't cover the tools or anything that's being dug. */
.toasts { --toasts-inset: calc(5.2rem + var(--raid, 0rem) + var(--record, 0rem)) auto auto 0.75rem; width: 17rem; }
main:has(.raid) { --raid: 2.6rem; }
main:has(.record) { --record: 1.3rem; }
.toast { padding-block: 0.2rem; font-size: 0.8rem; background: rgb(28 18 16 / 0.85); }
