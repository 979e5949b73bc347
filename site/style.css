@import "stet/look";

@palette { color: #e8a04c; gray: warm; }

:root {
  --font-heading: "Iowan Old Style", "Palatino Linotype", Palatino, Georgia, serif;
  --toasts-inset: auto 1rem 5.5rem auto;
}

html, body { margin: 0; height: 100%; overflow: hidden; background: #1c1210; }
main { position: fixed; inset: 0; display: grid; grid-template-rows: minmax(0, 1fr) auto; }

.hill { position: relative; }
canvas { position: absolute; inset: 0; width: 100%; height: 100%; touch-action: none; cursor: crosshair; }
canvas.looking { cursor: grab; }
.no-gpu { position: absolute; inset: 40% 1rem auto; text-align: center; }

.toolbar {
  display: flex;
  flex-wrap: wrap;
  justify-content: center;
  gap: 0.25rem 2rem;
  padding: 0.4rem;
  background: #1c1210;
  border-top: 1px solid #4a3226;
}

.toolbar > div { display: flex; gap: 2px; }

.toolbar button {
  flex-direction: column;
  gap: 0.15rem;
  width: 3.7rem;
  height: 3.2rem;
  padding: 0;
  font-size: 0.75rem;
  color: #d9c3a8;
}

.toolbar svg { width: 1.25rem; height: 1.25rem; }
.toolbar button[aria-pressed="true"] { color: #ffd596; background: #47301f; }
.toolbar > :first-child button[aria-pressed="true"] { color: #2a1608; background: #f0b060; }

@media (max-width: 62rem) {
  .toolbar { column-gap: 0.75rem; }
  .toolbar button { width: 2.8rem; height: 2.9rem; font-size: 0.68rem; }
}
