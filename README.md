# Air for an Underground City

A refuge carved into a hill of soft rock, seen from the side and drawn by WebGPU. Lamps, ovens and
stables warm the air and make it stale, and warm air rises through whatever shafts it can find. A day
lasts a minute. On a cold night the city breathes out by its highest mouths, and on a hot day the
draft may turn around. Families move into the homes that stay fresh, and soot slowly marks where the
smoke has been.

    stet run     # builds it, and serves it at http://127.0.0.1:8080
    stet test    # runs the tests, some of them in Chromium
    stet prove   # proves the claims

## What you can do
You begin with four families and one stuffy room, or with a bare hill if you choose that in the Guide.

- **Drag to dig** passages and shafts, or to fill them in again.
- **Carve** homes, kitchens and stables, which line up in stories.
- **Light lamps.** One at the foot of a shaft draws air through all that leads to it.
- **Fit stone doors,** and press one to roll it open or shut.
- **Watch.** Blue threads are drafts, green murk is stale air, and the dial under a home counts its
  good hours. Two lenses map freshness and warmth, and pointing at a place gives its readings. The
  wheel or a pinch zooms, and the clock can be paused or hurried.

The city isn't saved, so a reload starts over.

## Its rules
The brief is SPEC.md. Where it's silent, these were chosen:
- A room's air is *good* while no more than a quarter of it is stale, and the room is at least half
  full. Rock holds no air until it's been dug, so a new cave is empty until some flows in.
- A family leaves in the first minute that its air isn't good, and the count starts again.
- To move in, a family also needs an open way from outside, bread and milk. A kitchen feeds five
  families and a stable eight, so a city can't grow without fouling more air.
- Air that's in a cell when it's filled, or when a door is rolled over it, stays trapped there.
- The people that you see follow the tenancies, and not the other way around. A family uses its
  home's air from the minute that it's admitted, wherever its members are walking.

### Proved
- **Air is counted exactly.** Every unit that has come from the sky is still below or has gone back
  out, and the stale ones are just those that flames and breath have spoiled. Spoiling turns fresh
  into stale, unit for unit, in one cell. (rules/air.stet)
- **None passes through rock or a closed door.** Whatever the wind asks for, a region of any shape
  that's shut off by those keeps exactly its fresh air and its stale air as it blows. No minute
  changes how much air is in a cell of rock or of a closed door. A gust into an open cave from an
  open cell beside it delivers all that was asked, if there's that much. (rules/air.stet,
  rules/sealed.stet, rules/city.stet)
- **A room is occupied only after its air has been good for a full day and night.** Each minute, a
  room's count goes up by one if the air in its cells is good, and to zero if it isn't. An occupied
  room always has a count of at least 1,440, so its air was good in each of the last 1,440 minutes.
  (rules/tenancy.stet, rules/chambers.stet, rules/city.stet)

The proofs are about calls that return, so they don't rule out a panic.

### Only tested
- The wind, the warmth, the smoke and the soot, which are floats: that a lamp draws air up its shaft,
  that drafts reverse between night and day, that a door stops one, and that soot settles downwind.
  Unlike air, warmth and smoke aren't conserved.
- That rolling a door puts stone in its cells, and that the tools build what they should.
- That a family does come when a home has earned one, and the rules about bread, milk and a way in.
- The people's errands, the words on the page and the picture. app.tests opens the page on a GPU
  that's drawn in software, and looks for each kind of thing where it should be. It hasn't been run
  on a real GPU, and no test uses a finger.

## The code
It's all in site/src.

- **rules/** is the city, with no drawing in it. Start with city.stet. wind.stet works out how the
  air would like to move, and air.stet decides what really does.
- **folk/** walks the people about.
- **scene/** has a module for each kind of thing that's drawn. There are no images, since each shape
  is cut out by its shader. world.stet puts them in order.
- **app.stet** is the page. controls.stet has the pointer, and report.stet the words.

The page uses Stet's look, icons, dialog, toasts, tooltips, shortcuts and gestures. Of extra/zoomable
it uses the rules but not the view, which takes every drag for panning and enlarges what's in it.
Here a drag digs, and the hill is drawn again at each zoom.
