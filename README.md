# Air for an Underground City

This is a game about keeping people breathing underground. You carve a refuge into a hill of soft
rock, which you see from the side. Lamps, ovens and stables warm the air and make it stale, and warm
air rises through whatever shafts it can find. Families move into the homes that stay fresh, so your
job is to dig the shafts and roll the stone doors that lead a draft through every room. Once the city
has grown, raiders come, and it must shut its doors and live on the air that it has.

## Running it
You need Stet, and a browser that has WebGPU. Run this in the project's folder, and then open
http://127.0.0.1:8080.

    stet run

`stet test` runs the tests, some of them in Chromium, and `stet prove` proves the claims.

## Bring in a fifth family
You begin with a village of four families. Its fifth home is the lowest room, which is empty and
green with stale air. Drafts change with the hour, so this example starts from a known time.

1. Press **Pause**. Open the **Guide**, press **Start over with the village**, and then **Start
   over**. The page says "A hamlet of 4 families" and "Day 2, 06:00". Its advice begins "A home is
   too stale to live in."
2. Choose **Dig**. Press just above the floor at the right end of the green room, and drag straight to
   the right, until you're under the tall shaft that has a lamp in it. Then drag straight up to the
   foot of that shaft, and let go.
3. Choose **Lamp**, and press halfway up the short shaft that you've just dug.
4. Press **Play**. In about a second, the advice is "A family will come if the air stays good for 24
   more hours." The green clears, and the dial under the home starts to fill.
5. Wait for a minute, which is a day in the game, or press **Hurry**. On day 3 at 06:19, the news says
   "The Sarkis family is moving in." The page now says "A hamlet of 5 families", and advises "Every
   home is taken. Carve more, and go deeper."

The Sarkises stay, because the lamp keeps their draft going. Without it, they'd leave for stale air
that same evening.

## Playing on
Drag with Dig or Fill to make passages or wall them up, and press with the other tools to carve homes,
kitchens and stables, light lamps and fit doors. Press a door to roll it open or shut. You can also
start over with a bare hill.

Blue threads are drafts, and soot marks where the smoke has been. Two lenses map freshness and
warmth, and pointing at a place gives its readings. The wheel or a pinch zooms. On the keyboard, I, J,
K and L move the aim, with Shift they dig or fill as they go, and U uses the tool. The Guide lists the
other keys.

## What is proved, and what is only tested
The three promises of the brief, SPEC.md, are proved for every city: air is counted exactly, none
passes through rock or a closed door, and a room is occupied only after a day and a night of good
air. So are most rules of food, raids and Undo. How the air moves, the picture, the page's words, and
nearly all of its handling of presses, tabs and saves are only tested. The next section gives each
rule once, under **Proved** or **Only tested**.

Most of the claims are in site/src/rules, where city.stet has those about a whole minute or a whole
city. Those about the page's orders, its clock and starting over are in site/src/app.stet and
site/src/world.stet.

The proofs stop in these places:
- They don't rule out a panic, which stops what the page was doing. Some indexes and sums are checked
  as the page runs. That Undo has remembered every room that it must put back is checked on every call.
- They don't show that the page passes on the right presses and drags, or shows what's in the city.
- Earlier minutes aren't saved, so they take a save's word for its hours, its record and the ground
  that raiders hold. So does the game, and a save that's been changed by hand can claim hours that
  weren't earned.
- Wind that never blew would keep every proved rule.

The picture is tested in Chromium, on a GPU that's drawn in software, by looking for each kind of
thing where it should be. Nothing has been run on a real GPU or a real phone.

## The rules

### Air
**Proved**
- Every unit of air that has come from the sky is still below or has gone back out.
- Every lamp, oven, stable and family asks for air, at all hours and where it stands, and has some
  warmth to give. Just what they ask for goes stale, as far as their cells have any that's fresh.
- Air only moves between open cells that share a side, and what moves is as stale as the cell that it
  leaves. So a region that rock and closed doors shut off keeps all of its air and gains none, and air
  that's in a cell when it's filled, or when a door is rolled over it, stays trapped there.
- Each minute's air follows from the air before it, the rock and doors as they now are, the hour, and
  what flames and breath ask for. Raiders never make, use, move or stop any. No tool or Undo changes
  the air, its books or the clock.

**Only tested**
- Rock holds no air until it's been dug, so a new cave is empty until some flows in.
- A lamp or a kitchen draws air up its shaft, and doors stop a draft or send it another way. On a cold
  night the city breathes out by its highest mouths, and on a hot day the draft may turn around.
- Warmth and smoke wait for a door to open, and soot settles downwind and stays. Unlike air, they're
  floats and aren't conserved.
- How much air each flame and family uses is only tested, and so is that its warmth reaches the air.
  Kitchens and stables work from their first minute, and use as much when raiders have reached them.

### Homes and food
A room's air is *good* while the room is at least half full, and no more than a quarter of it is stale.

**Proved**
- A room is occupied only if its air was good at the end of each of the last 1,440 minutes. Its count
  starts at zero, goes up by one in a good minute, and goes back to zero in a bad one or one with
  raiders in it, when its family leaves. No tool changes a room's count or family, except that Fill
  and Undo take rooms away, and Undo brings them back.
- A place has a *way in* just when no rock or closed door cuts it off from the sky, and two places are
  *joined* just when none parts them, above or below ground.
- A kitchen feeds five families and a stable eight, among the homes that it's joined to. Those who came
  first are fed first.
- A newcomer needs a way in, and the kitchens and stables that have one must make enough for it and
  every family in the city. Of the empty homes that have all that and their hours, the one that was
  carved first gets a family. No family ever has two homes.
- A family that lacks bread or milk is *hungry*, and leaves in its 1,440th hungry minute on end, though
  its home keeps its hours. One fed minute starts that count again. A fed family in good air stays,
  with a way in or without, unless its home is filled, undone or raided.

**Only tested**
- No more than one family comes in a minute, and a home that waits says what it lacks.
- The news says why a family left. Raiders come first, then thin air, stale air and hunger.
- No two families ever share a name, and each keeps its own. After the 29th, names are made up.
- The people that you see are only a picture. A family uses its home's air from the minute that it's
  admitted, and only its home matters to raiders, wherever its members are walking.

### Building
**Proved**
- A chamber's *roof* is the row just above it, across its whole width, and at least half of it is
  always rock. A press of Dig is only refused for a roof's sake if its block would take one below half.
- A door is shut all across its doorway, or wide open, and stays so until it's rolled, taken out or
  buried. Rolling it changes no other cell. A press in a doorway is never taken to mean another door.
- A kitchen, a stable and an occupied home each have a flame of their own, which can't be put out. A
  press of Lamp on a lamp of yours, or on the four cells beside it, takes that out. Otherwise, one on
  or beside a room's flame is refused with the reason.

**Only tested**
- The tools build what they should where they're pointed, by the keys as by the mouse, and a press on
  a door rolls it. Chambers line up in stories. Lamps, doors and chambers keep out of each other's way.
- Carving is allowed once there's half a roof, if all of that roof is under the hill's first surface.
  A drag of Dig takes blocks in the order that it meets them, and goes on past any that a roof needs.
- Flames are drawn just where Lamp finds them. A lamp of yours stays if a room's flame comes beside it,
  or it's there in a save.
- A finger digs and fills nothing until it has been 30 pixels from where it landed, or is lifted, and
  then all of its path counts. If it's interrupted before that, or a second finger lands anywhere on
  the page, it builds nothing. A later pinch leaves its work as one piece to undo. A first finger
  that's on a button or the news isn't counted, and a pen is treated as a mouse.

### Raids
**Proved**
- A lookout warns at 06:00 on any day when the city has six families or more, unless raiders are here
  or left less than 72 hours ago. They arrive at 18:00 that day, whoever is left.
- A raid is *withstood* if no family leaves, for any reason, from the warning until they go. That
  includes the minute that they go in, but not the minute of the warning, or a family that Undo has
  brought back. The first raid lasts 6 hours, and each one withstood makes the next longer: 12, 24, 36,
  and then always 48. The *record* is the longest withstood, and the most families brought through one
  of that length.
- On arriving they hold all that's above the hill's first surface. At 18:05, and every fifth minute
  before they go, they take each open cell that shares a side with one that they held. They keep it all
  until they go. No tool moves them, or puts rock or a closed door where they are, so a door can't be
  shut while they hold any of its doorway.
- They've *reached* a chamber once they hold any cell of it. Its family flees in that minute, and it
  earns no hours until they've gone. A kitchen or a stable that they've reached feeds nobody, and
  hunger for it is counted from the next minute.
- Nobody moves in while they're here, which includes the minutes that they come and go in. Nor is
  anything dug, filled or carved, or any door fitted or taken out, even by Undo.

**Only tested**
- While they're here, doors can be rolled and lamps lit or taken out, and all other work is refused.
  Nobody sets out on a visit.
- The clock pauses at exactly the warning, their arrival and their going, and the news says why, and
  how many families left. The heading counts down to each raid and keeps the record.
- From the warning on, a red sign marks each family that they have an open way to, even if it's too far
  for them to reach in time. The ground that they hold is hatched in red.

### Undo
A *piece of work* is one press, one whole drag or one keystroke that dug, filled or carved, or that
added or took out a door or a lamp. Undo takes back the last piece, and there's no redo.

**Proved**
- The last 20 pieces are kept, however much time passes. Rolling a door adds none, and nor does
  anything that changes nothing. Only raiders refuse an Undo, and then the piece is kept.
- While the clock is paused, a piece of work and then Undo leave the city exactly as it was.
- However late it is, what the piece made goes, along with any family in it. What it took away comes
  back as it was then: rock, passages, lamps, doors open or shut, and chambers with their families,
  hours and hunger. All else stays as it is now, including any other door that's been rolled.
- The air in a filled chamber's cells is still judged each minute, trapped or not. A bad minute there,
  or one with raiders in it, limits the hours that come back to those since. So the family is back just
  when the last day and night were good, and is otherwise gone for good. It isn't a newcomer, so it
  needs no way in and no food to spare, and it keeps its turn at the food.

**Only tested**
- Those rules also hold for a drag that's made while the clock runs, and several Undos in a row go
  back through just the cities that there were. Work on a lamp can be undone in a raid.
- The page takes each drag for one piece, and each keystroke for one. If a key does other work in the
  middle of a drag, the rest of the drag is a new piece.
- Undo has a button, and the keys Z, Ctrl+Z and Cmd+Z. One press of a key takes back one piece at most,
  however long it's held.
- A reload, starting over, or another tab's having had its turn forgets the pieces.

### The advice
It gives the first of these that applies:
1. From the warning on, raiders have an open way to a family. It says to have doors ready and shut
   them at 18:00, and only says to roll them shut once raiders are here.
2. A family is hungry, and will wait six more hours or fewer.
3. Raiders aren't here, and some families are *shut in*, since their homes have no way in. It says to
   roll doors open or dig a way out, or from the warning on, to keep doors open until 18:00.
4. A family is short of air, with more than 21% of it stale. In peace it suggests a lamp, but opening
   doors first if any is shut. While raiders are here, it says that lamps use air up.
5. A family is hungry. Failing that, in peace it says how the city could grow.

Of several hungry families it names the one that will leave first, and says that it needs an open way
to a kitchen or a stable. While raiders are here it adds "and no raiders inside".

**Proved**
- The first three come in that order, and nothing in the fifth hides the fourth.
- It never suggests a lamp while a family is shut in, or a lamp alone while a door is shut. While
  raiders are here, it's only to shut doors, about food, about saving air, or that they have no way in.

**Only tested**
- The proofs are of which advice is chosen. Its words, and the rest of its order, are only tested.

### The clock, saves and tabs
**Proved**
- No time passes while the Guide, or its question about starting over, is open in the tab that runs the
  city. That leaves out the first day of a new village or of an old save.
- A city that's opened from a save has the clock, air, books, drafts, warmth, smoke and soot that were
  saved, and each of its rooms has the family and the counts that it had. If its rock and doors are the
  same, so are its raids and record.
- The page only starts over once the player has said yes.

**Only tested**
- The clock runs at the chosen pace, and goes on at it after the Guide, where no key changes it. The
  Guide is drawn just when the page takes it to be open. The pace is saved, so a paused city opens
  paused. Starting over forgets the raids.
- The city is saved in the browser as you play. Its text reads back the same, all that was built is
  built again, and it goes on as it would have without a reload. A reload goes back five seconds of
  play at most, and not at all after a pause. No time passes while the page is closed.
- Only the tab that was last opened or used runs the city and saves it. Another says that it's waiting,
  and a press or a key there takes up the latest city.
- A save is *damaged* if its books don't balance, a family's home is short of 24 good hours, a room has
  good hours that its air, the clock or raiders deny, a family has two homes or has been hungry for a
  day, a raid doesn't suit the clock, the record isn't a raid's length, or a figure is too large to
  count on from. Its text is set aside as "layout.unread".
- A saved room with too little roof opens as a plain cave, and saved raiders in rock or a closed door
  are left out.
- A save from before the air and the families were kept first lives through a day and a night, and
  opens at dawn on day 2. One from before there were raids has never been raided, and its first warning
  is at the next 06:00 at the soonest.

## Limits
- A damaged save gives a new village with no notice. A failed save isn't tried again until there's
  more to save.
- The first press in a waiting tab acts on the latest city, which that tab wasn't showing. Presses
  made while the GPU is away count when it's back.
- The browser has no lock on its storage, so if two tabs build in the same instant, one's work may be
  lost.
- Undo doesn't bring back a family that left later because of the work, as by a filled flue.
- In a raid, Home, Kitchen, Stable and Fill are refused on a door, and don't roll it.
- An arrow key in the middle of a drag can leave a gap, and many families' news at once can hide the
  town.

## The code
It's all in site/src.

- **rules/** is the city, with no drawing in it. Start with city.stet. wind.stet works out how the air
  would like to move, and air.stet decides what really does. works.stet has the tools. raids.stet has
  the calendar of raids, and raiders.stet their steps. layout.stet and life.stet are what's saved.
  game.stet has Undo, which remembers what stood by fabric.stet and watches filled rooms by ruins.stet.
  advice.stet chooses the advice.
- **folk/** walks the people about, and band.stet finds places for the raiders that are drawn.
- **scene/** has a module for each kind of thing that's drawn. There are no images, since each shape
  is cut out by its shader. world.stet puts them in order.
- **app.stet** is the page, and report.stet puts the city into words. toolbar.stet has the buttons and
  their keys, and choices.stet what's been chosen with them. controls.stet has the view, the aim and
  the player's orders, and touch.stet works out what a touch means. keeping.stet holds the world, saves
  it and takes up another tab's, and turns.stet settles which tab runs the city.
- **The tests** share rules/city_helpers.tests for playing a city, and page_helpers.tests for the page.

The page uses Stet's look, icons, dialog, toasts, tooltips, shortcuts, storage and gestures. Of
extra/zoomable it uses the rules but not the view, which takes every drag for panning and enlarges
what's in it. Here a drag digs, and the hill is drawn again at each zoom.
