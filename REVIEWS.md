# Reviews

## 2027-01-09, after Undo (d06528b)
**No bug was found.** Places are (column, row), and "the town" is the one in TICKET.md.

### What was tried
- 9,000 random presses, drags, Undos and waits, over the whole hill and through raids, with a save
  and a reload after every tenth. Nothing panicked, and each reloaded city went on just the same.
- 210 such steps on the page in Chromium, beside the rules run natively. What was built, the air,
  the families and the raids agreed after every step.
- Slips of Fill undone from a minute to two days late, a drag that takes 40 minutes of play, and the
  same slip made and undone twice.
- A shaky click, a drag let go over the toolbar, Shift+Z and Ctrl+Shift+Z, Z with the Guide open,
  phone screens, a window 40 pixels high, a lost GPU, full storage and a save cut short.
- A city of 45 chambers and 32 families, hurried through a lost raid.

Not tried: a real GPU or phone, and two tabs building in the same instant.

### For the owner to decide
Each of these was seen and could hurt a player, but could also be what you want. The worst is first.
1. **Should the page say so when it can't open a save?** The town's save was cut short, and the page
   reloaded. It showed a new village with no notice. The old text is set aside, but nothing on the
   page mentions it. Likewise, a save with the Demirs' roof dug away, as one from before the roof rule
   could be, opened with three families and no news of the fourth.
2. **Should the advice warn of doors that are shut too early?** In the town, shut the doors at (8, 24),
   (24, 16), (52, 12) and (66, 12) at the warning. The advice turns to "Raiders have no open way to any
   family", and from 14:51 to "running out of fresh air. Lamps use it up too". It never says to open
   the doors until 18:00, and five of the six families choke, as in the ticket.
3. **Should holding Z take back more than one piece?** Each repeat of the key does: one press with five
   repeats took back six. So a long press can take all 20, with any homes among them, and there's no
   redo.
4. **Should a slip just before the raiders come be beyond Undo?** This is README.md's second open
   question. In the town, press Fill at (32, 14) on day 4 at 17:30, about a second before the clock
   pauses. Undo is refused at 18:00, and the raid is lost, even with the doors shut.
5. **Should Undo bring back a family that a slip choked?** In the town, press Fill on the flue at
   (62, 22) on day 3 at 12:00. A family leaves 328 minutes later, which is 14 seconds. Undo opens the
   flue, but that family stays gone, since its home wasn't what was filled.
6. **Should a save that failed be tried again?** With storage full and the clock paused, dig a block.
   The page says that it couldn't save. Once there's room again it still doesn't, and a reload ten
   seconds later loses the block. While storage is full, a second tab doesn't make the first wait.
7. **Should presses count while the GPU is away?** While the page said "This page needs WebGPU", Fill
   was pressed on the Demirs' home, and nothing happened. The home was filled when the GPU came back,
   15 seconds later.
8. **Should the news be shorter when many families come or go at once?** Each has its own toast. When
   22 were back, only 15 fitted a screen of 1280 by 720, and they lay over Dig, Home and Kitchen. On a
   phone, a slip through five homes and its Undo hide nearly the whole town until the toasts go.

## 2027-01-09, a second look (4ebf903)
**One bug was found, in the advice.** None was found in the air, the tenancies, Undo or the saves.

### The bug
**When a raid ends, the advice says to light a lamp in a city that's still sealed.**
- **Input:** Play the town until the raiders arrive, on day 4 at 18:00. Shut the doors at (8, 24),
  (24, 16), (52, 12) and (66, 12), as advised. Play until they go, on day 5 at 00:00.
- **Right answer:** The advice should say to roll the doors open. No air passes a closed door
  (SPEC.md), so there's no shaft for it to leave by, and a lamp can draw none in. Opening those four
  doors keeps five of the six families. The Petrous are at the limit, and leave even so.
- **What it did:** Beside "The raid was withstood", it said "The Demir family needs more of a draft.
  Try a lamp in the shaft that its air leaves by." With a lamp lit at (52, 14), all six families had
  left by 09:20, which is 23 seconds of play. It first spoke of a door at 01:26, when three had gone.

### What was tried
- The built site in a plain Chromium, on a real clock: Back to a cached page, also after another tab
  had played, a tab opened in the background, and quitting the browser and starting it again.
- Saves made by three earlier builds (bb526f8, a7bca5e and 68291f8), one of them in a raid. Each
  opened with nothing lost.
- Cyrillic, QWERTZ and AZERTY keys, Caps Lock, both mouse buttons at once, a canceled touch, a long
  press, turning a phone's screen, and changing tools and undoing in the middle of a drag.
- Nearly the whole hill dug out, with 461 lamps. Its save was 368 KB, and reopened in under a second.
- Natively, three cities for 200 days each, with the save read back daily. Also 4,735 different single
  presses in the village and the bare hill, each of which was built again just the same from its save.

Not tried: a real GPU or phone, any browser but Chromium, and two tabs building in the same instant.

### For the owner to decide
Each of these was seen on the page. The worst is first.
1. **Should Lamp on a home's own lamp light a second one?** The Guide says to take out lamps in a raid,
   and a family's looks like any other. Shut the town's four doors at 18:00, and press Lamp on the
   Demirs' at (36, 15). Another is lit exactly over it, with no word. Two families choke, and a raid
   that would have been withstood is lost. In peace, Fill on that lamp does away with the home.
2. **Should the Guide pause the clock?** It's about 660 words, or some three days of play. Opened at
   Play as the raid above ends, and closed 40 seconds later, it left an empty hill, with no news still
   showing. The key for Pause does nothing while it's open.
3. **Should the first press in a waiting tab use the tool?** It lands on a city that the player hasn't
   seen. At 18:00, shut the four doors in a second tab. The first still shows the way as open, and says
   "Roll doors shut". Pressing the door at (52, 12) there opens it to the raiders.
4. **Should any tool roll a door in a raid?** With Home, Kitchen, Stable or Fill chosen, a press on a
   door is refused with "While raiders are here, you can only roll doors and light lamps…". The Guide
   just says "Press a stone door to roll it". Three such toasts cover the door at (8, 24), at 1280 by 720.
5. **Should a pinch take back what its first finger did?** README.md says that a pinch builds nothing.
   With Fill chosen, a finger that slid 12 pixels before the second landed filled a home, though one
   that slid 10 didn't.
6. **Should a drag keep digging when an arrow key moves the view?** Zoomed in, three presses of the
   right arrow in the middle of a drag left a block of rock across the new passage.
