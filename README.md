# Air for an Underground City

A refuge carved into a hill of soft rock, seen from the side and drawn by WebGPU. Lamps, ovens and
stables warm the air and make it stale, and warm air rises through whatever shafts it can find. A day
lasts a minute. On a cold night the city breathes out by its highest mouths, and on a hot day the
draft may turn around. Families move into the homes that stay fresh, and soot slowly marks where the
smoke has been. Once there are six families, raiders come, and the city must shut its doors and live
on the air that it has.

    stet run     # builds it, and serves it at http://127.0.0.1:8080
    stet test    # runs the tests, some of them in Chromium
    stet prove   # proves the claims

## What you can do
You begin with four families and one stuffy room, or with a bare hill if you choose that in the Guide.

- **Drag to dig** passages and shafts, or to fill them in again.
- **Carve** homes, kitchens and stables, which line up in stories.
- **Light lamps.** One at the foot of a shaft draws air through all that leads to it.
- **Fit stone doors,** and press one to roll it open or shut.
- **Undo** a slip, by its button or by Z, Ctrl+Z or Cmd+Z.
- **Outlast raids.** The heading counts down to each and keeps your record. A red sign marks each
  family that raiders have an open way to, and the ground that they hold is hatched in red.
- **Watch.** Blue threads are drafts, green murk is stale air, and the dial under a home counts its
  good hours. Two lenses map freshness and warmth, and pointing at a place gives its readings. The
  wheel or a pinch zooms, and the clock can be paused or hurried. It stands still while you read the
  Guide.
- **Play by the keyboard.** I, J, K and L move the aim, and with Shift they dig or fill as they go.
  U uses the tool there. The Guide lists the other keys.

The whole city is saved in the browser as you play, and a reload carries on from there. Only the tab
that was last opened or used runs it. Another says that it's waiting, and a press or a key there
first takes up the latest city. The pace is saved too, so a city that's been paused opens paused.

## Its rules
The brief is SPEC.md. Where it's silent, these were chosen:
- A room's air is *good* while no more than a quarter of it is stale, and the room is at least half
  full. Rock holds no air until it's been dug, so a new cave is empty until some flows in.
- A family leaves in the first minute that its air isn't good, even if it's only thin, and the count
  starts again. Kitchens and stables work from their first minute.
- To move in, a family also needs an open way from outside, and the kitchens and stables that can be
  reached from outside must have enough for it and for every family in the city.
- A kitchen feeds five families and a stable eight, among the homes that it's joined to by open ways,
  above or below ground. Rock and closed doors part them. Those who came first are fed first.
- A family that lacks bread or milk is *hungry*, and leaves in its 1,440th hungry minute on end. One
  fed minute starts that count again. Its home keeps its good hours. Losing the way in turns nobody
  out by itself.
- The news says why a family left. Raiders come first, then thin air, stale air and hunger.
- No two families ever share a name, and each keeps its own. After the 29th, names are made up.
- A chamber's *roof* is the row just above it, across its whole width, and at least half of it must
  be rock. Carving without that is refused. Dig leaves any block that would take a roof below half,
  and a drag goes on past it, taking blocks in the order that it meets them. Nor may a chamber reach
  the skyline: all of its roof must be under the hill's first surface.
- A reload keeps the clock, the air and its books, the drafts, warmth, smoke and soot, the families
  and every count of hours. No time passes while the page is closed. It goes back five seconds of
  play at most, and not at all after a pause.
- **A save's word is taken for the hours before it,** so one that's been changed by hand can claim
  hours that weren't earned. A saved room with too little roof opens as a plain cave.
- A save is *damaged* if its books don't balance, or a family's home is short of 24 good hours. So is
  one that play couldn't have made in these ways: a room has good hours that its air or the clock
  denies, a family has two homes or has been hungry for a day, a raid doesn't suit the clock, a room
  that raiders hold has good hours, the record isn't a raid's length, or a figure is too large to
  count on from. A damaged save gives a new village, and its text is set aside as "layout.unread".
- A save from before the air and the families were kept first lives through a day and a night, and
  opens at dawn on day 2.
- A kitchen, a stable and an occupied home each have a flame of their own, which can't be put out.
  Lamp is refused on it and on the four cells beside it. As anywhere, though, a press on or beside a
  lamp of yours takes that out, and one that was there before the flame, or is in a save, stays.
- No time passes while the Guide, or its question about starting over, is open in the tab that runs
  the city. The clock then goes on at the pace that was chosen, which no key changes meanwhile.
- **A pinch builds nothing if its second finger lands before the first has been 30 pixels from where
  it landed.** Until then, or until it's lifted, a finger digs and fills nothing, and then all of its
  path counts. If the second lands later, the work stays, and one Undo takes it back. The second may
  land anywhere on the page, but a first that's on a button or the news isn't counted. A touch that's
  interrupted within the 30 pixels builds nothing. A mouse or a pen doesn't wait.
- Air that's in a cell when it's filled, or when a door is rolled over it, stays trapped there.
- The people that you see follow the tenancies, and not the other way around. A family uses its
  home's air from the minute that it's admitted, wherever its members are walking. Only its home
  matters to raiders, too, and nobody sets out on a visit while they're here.

### The advice
It gives the first of these that applies:
1. From the warning on, raiders have an open way to a family. It says to have doors ready and shut
   them at 18:00, and only says to roll them shut once raiders are here.
2. A family is hungry, and will wait six more hours or fewer.
3. Raiders aren't here, and some families are *shut in*, with no open way from their homes to the sky.
   It says to roll doors open or dig a way out, or from the warning on, to keep doors open until 18:00.
4. A family is short of air, with more than 21% of it stale. In peace it suggests a lamp, but opening
   doors first if any is shut. While raiders are here it says that lamps use air up.
5. Any other hunger. Failing that, in peace it says how the city could grow.

When several families are hungry, it names the one that will leave first, and says that it needs an
open way to a kitchen or a stable. While raiders are here it adds "and no raiders inside".

### Raids
- A lookout warns at 06:00 on any day when the city has six families or more, unless raiders are here
  or left less than 72 hours ago. They arrive at 18:00 that day, whoever is left. The clock pauses at
  exactly the warning, their arrival and their going, and the news says why.
- A raid is *withstood* if no family leaves, for any reason, from the warning until they go. The first
  lasts 6 hours, and each one withstood makes the next longer: 12, 24, 36, and then always 48. The
  *record* is the longest withstood, and the most families brought through one of that length.
- A family that leaves in the very minute that the raiders go loses the raid. One that leaves in the
  minute of the warning has gone before it, and isn't counted. Nor is one that Undo has brought back.
- On arriving they hold all that's above the hill's first surface. At 18:05, and every fifth minute
  before they go, they take each open cell that shares a side with one that they held. They keep it
  all until they go, and never make, use, move or stop any air.
- They've *reached* a chamber once they hold any cell of it. Its family flees in that minute. A home
  that they've reached has no good hours until they've gone, and a kitchen or a stable feeds nobody,
  though it uses air as before. Hunger for it is counted from the next minute, as when a door is shut.
- Nobody moves in while they're here, which includes the minutes that they come and go in.
- While they're here, doors can be rolled and lamps lit or taken out, and all other work is refused.
  A door can't be shut while they hold any of its doorway.
- From the warning on, each family that they have an open way to is marked, even if it's too far for
  them to reach in time.
- A reload keeps all of this. A save from before there were raids has never been raided, and its first
  warning is at the next 06:00 at the soonest. Starting over forgets the raids. A save's word is taken
  for its record and for the ground that raiders hold, but any in rock or a closed door are left out.

### Undo
- A *piece of work* is one press, one whole drag or one keystroke that dug, filled or carved, or that
  added or took out a door or a lamp. Rolling a door isn't work, and nor is anything that changed
  nothing. If a key does other work in the middle of a drag, the rest of the drag is a new piece.
- Undo takes back the last piece, however long ago it was done, and then the one before, up to the
  last 20. There's no redo. A reload, starting over, or another tab's having had its turn forgets them.
- One press of a key takes back one piece at most, however long it's held. Other keys repeat.
- What the work made goes, and a family whose home goes leaves. What it took away comes back as it
  was then: rock, passages, lamps, doors open or shut, and chambers with their families, hours and
  hunger. All else stays as it is now, including the clock, the air and any door that's been rolled.
- While the clock is paused, a piece of work and then Undo leave the city exactly as it was.
- The air in a filled chamber's cells is still judged each minute, trapped or not. A bad minute there,
  or one with raiders in it, limits the hours that come back to those since. So the family is back
  just when the last day and night were good. If they weren't, it's gone for good.
- A family that's back isn't a newcomer, so it needs no way in and no food to spare. It keeps its turn
  at the food, ahead of any that came later.
- While raiders are here, Undo is refused unless the last piece is a lamp's. The piece is kept.

### Proved
The claims are in site/src/rules, and those about a whole minute or a whole city are in city.stet.
- **Air is counted exactly.** Every unit that has come from the sky is still below or has gone back
  out. In each minute, the air that goes stale is just what flames and breath ask for, as far as
  their cells have any that's fresh. No tool, press, drag or Undo changes the air, its books or the
  clock. (air.stet, atmosphere.stet, works.stet, and `obey` in app.stet)
- **None passes through rock or a closed door.** Whatever the wind does, a region of any shape that's
  shut off by those keeps all of its air and gains none. Only its own flames and breath turn any of
  it stale. No minute changes how much air is in a cell of rock or of a closed door. Everywhere else
  too, each move of air is between two open cells that share a side, and what moves is as stale as
  the cell that it leaves. (air.stet, sealed.stet, atmosphere.stet)
- **A door is shut all across its doorway, or wide open.** Rolling it changes it from one to the
  other, and changes no other cell. It stays that way until it's rolled, taken out or buried. A press
  in a doorway is never taken to mean another door. That the press then rolls it is only tested.
  (doors.stet, works.stet)
- **Drafts and ways in follow every change to the rock and doors.** The wind always goes by the caves
  and openings that there are now. A place has a way in just when no rock or closed door cuts it off
  from the sky, and two places are joined just when none parts them. (survey.stet)
- **A room is occupied only after its air has been good for a full day and night.** The air of every
  occupied room was good at the end of each of the last 1,440 minutes. That goes for a room that Undo
  brings back too, counting the air that was trapped in it while it was filled. A room's count starts
  at zero, goes up by one in a good minute, and goes back to zero in a bad one, or one with raiders in
  it. No tool changes a room's count or family, except that Fill and Undo take rooms away, and Undo
  brings them back. (tenancy.stet, chambers.stet, game.stet)
- **A new family comes only to a home with a way in, bread and milk.** A newcomer never takes the city
  past five families for each kitchen that can be reached, or eight for each such stable, though a
  family that Undo brings back may. When empty homes have all that and their 24 good hours, the
  one that was carved first gets a family, unless raiders are here. No family ever has two homes.
- **No family stays hungry past a day and a night, and a fed family in good air stays** unless its
  home is filled, undone or raided. It's hungry just when the kitchens or the stables that it's joined
  to have nothing left after the families that came before it. One that raiders have reached feeds
  nobody. A family leaves in its 1,440th hungry minute on end. (tenancy.stet)
- **Raiders never pass rock or a closed door, or go faster than a cell in five minutes.** They hold
  just the sky when they arrive. Every fifth minute they gain just the open cells beside those that
  they hold, and they lose none until they all go. No tool moves them, or puts rock or a closed door
  where they are. A family that they haven't reached stays or goes by its air and its food alone.
  (raiders.stet, raids.stet)
- **Nobody lives in a home that they've reached until it has had a new day and night of good air
  after they've gone.** Nobody moves in anywhere while they're here.
- **Raiders never make, use, move or stop any air.** Each minute's air follows from the air before it,
  the rock and doors, the hour and what flames and breath ask for.
- **Every lamp, oven, stable and family asks for air,** at all hours and where it stands, and
  nothing else does. Each also has some warmth to give. How much they ask for is only tested, and so
  is that a raided oven or stable asks for the same. (chambers.stet)
- **Raids come and go by the calendar above.** The warning, the arrival, the going, each raid's length
  and the record are as it says. A raid is withstood just when every family that has lived in the
  city since the warning is there at the end. While raiders are here nothing is dug, filled or
  carved, and no door is fitted or taken out, even by Undo. (raids.stet, works.stet)
- **Every chamber always has at least half of its roof,** in a city that's been reloaded too. A press
  of Dig is only refused for a roof's sake if its block would take one below half. (chambers.stet,
  works.stet)
- **A reload never makes or loses air, or gives a home hours that it hadn't earned.** A city that's
  opened from a save has the clock, air, books, drafts, warmth, smoke and soot that were saved, and
  each of its rooms has the family and the counts that it had. If its rock and doors are the same, so
  are its raids and record. That the save's text reads back the same, and that the caves, rooms, doors
  and lamps are all built again, are only tested. (life.stet, layout.stet)
- **While the clock is paused, a piece of work and then Undo leave the city exactly as it was.** That
  goes for any press, keystroke or whole drag, in any city. (`press_and_undo` and `drag_and_undo` in
  game.stet)
- **Undo never turns the clock back,** and only raiders refuse it. (game.stet)
- **However late it is, Undo puts back what stood before the last piece:** the rock, doors, lamps and
  chambers. A door that the piece left alone stays as it's been rolled. A filled room has the family
  and the counts that it had, as far as its air and raiders since then allow. This is proved for a
  press, a keystroke, and a drag that's made while paused. That all of a drag is remembered when the
  clock runs during it is only tested. (game.stet, ruins.stet)
- **The last 20 pieces are kept, however much time passes.** Rolling a door adds none, and nor does a
  press or a drag that changes nothing. (game.stet)
- **The advice never suggests a lamp while a family is shut in,** or a lamp alone while a door is shut.
  While raiders are here, it's only to shut doors, about food, about saving air, or that they have no
  way in. Raiders' way to a family is always told of first, and then hunger in its last six hours,
  and then, unless raiders are here, how many families are shut in. Hunger that's further off never
  hides a family that's short of air. This is proved of which advice is chosen, and its words are
  only tested. (advice.stet)
- **No time passes in the city while the Guide is open.** The page only passes minutes by its clock,
  which then has no pace, and with no pace the city stays just as it is. That leaves out another
  tab's taking its turn, and the first day of a new village or of an old save. That the Guide is
  drawn just when the page takes it to be open is only tested. (app.stet, world.stet)
- **Lamp never lights a lamp on or beside another, or a room's own flame.** A press there takes out
  your own lamp if there is one, and is otherwise refused with the reason, in a raid too. That flames
  are drawn in those same places is only tested. (works.stet)
- **The page only starts over once the player has said yes.** A damaged save is another matter, and
  gives a new village without asking. (app.stet)

Where the proofs stop:
- They don't rule out a panic, which stops what the page was doing. Some indexes and sums are checked
  as the page runs. That Undo has remembered every room that it must put back is checked on every call.
- They're about the city, and not the page around it. That the page passes on the right presses and
  drags, runs the clock at the chosen pace, saves, and shows what's in the city is only tested.
- Earlier minutes aren't saved. So for the time before a reload, the proofs take the save's word that
  each room's hours were earned, with good air and no raiders. (`City.resumed`)
- Wind that never blew would keep all of these rules. That air does move is only tested.

### Only tested
- The wind, the warmth, the smoke and the soot, which are floats: that a lamp or a kitchen draws air
  up its shaft, that drafts reverse between night and day, and that soot settles downwind and stays.
  Unlike air, warmth and smoke aren't conserved.
- That rolling doors in a living city stops a draft, sends it another way and lets it come back, and
  that warmth and smoke wait for a door to open.
- How much air each lamp, oven, stable and family uses, and that its warmth reaches the air.
- That the tools build what they should where they're pointed, and keep lamps, doors and chambers
  out of each other's way.
- Which blocks a drag digs and leaves, and that carving is allowed once there's half a roof.
- That all that's built is saved and built again, that a city goes on the same with reloads or
  without, that damaged saves are refused and that older ones open.
- When the page saves, and that only one tab runs the city and saves it. The browser has no lock for
  that, so if two tabs build in the same instant, one's work may be lost.
- That the page takes each drag for one piece and each keystroke for one, Undo's button and keys, and
  when the pieces are forgotten. That several Undos in a row go back through just the cities that
  there were. That a drag made with the clock running is taken back whole, with each room as it was
  when it was filled.
- That names never repeat, and that the news gives the right reason.
- That the clock pauses for a raid, which families are marked, how many are said to have left, and
  that lamps can still be lit and taken out in one.
- That the keys build what the mouse does, a held key undoes once, a finger's work waits for its 30
  pixels and is dropped in a pinch, and the aim follows the view.
- The rest of the advice's order, and that the clock goes on at its pace after the Guide.
- Which lack a waiting home is said to have, and that no more than one family comes in a minute.
- The people's errands, the words on the page and the picture. app.tests opens the page on a GPU
  that's drawn in software, and looks for each kind of thing where it should be. It hasn't been run
  on a real GPU or a real phone.

## The code
It's all in site/src.

- **rules/** is the city, with no drawing in it. Start with city.stet. wind.stet works out how the air
  would like to move, and air.stet decides what really does. raids.stet has the calendar of raids, and
  raiders.stet their steps. layout.stet and life.stet are what's saved. game.stet has Undo, which
  remembers what stood by fabric.stet and watches filled rooms by ruins.stet. advice.stet chooses
  what to advise.
- **folk/** walks the people about, and band.stet finds places for the raiders that are drawn.
- **scene/** has a module for each kind of thing that's drawn. There are no images, since each shape
  is cut out by its shader. world.stet puts them in order.
- **app.stet** is the page. controls.stet has the pointer, and report.stet the words. keeping.stet
  has the save, and turns.stet settles which tab runs the city.

The page uses Stet's look, icons, dialog, toasts, tooltips, shortcuts, storage and gestures. Of
extra/zoomable it uses the rules but not the view, which takes every drag for panning and enlarges
what's in it. Here a drag digs, and the hill is drawn again at each zoom.
