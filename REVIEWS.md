# Reviews

## 2027-01-09, after Undo (d06528b)
**No bug was found.** Places are (column, row), and "the town" is the one in TICKET.md.

### What was tried
- 9,000 random presses, drags, Undos and waits, over the whole hill and through raids, with a save
  and a reload after every tenth. Nothing panicked, and each reloaded city went on just the same.
- 210 such steps on the page in Chromium, beside the rules run natively. What was built, the air,
  the families and the raids agreed after every step.
- Slips of Fill undone from a minute to two days late, a drag that takes 40 minutes of play, and the
  same slip made and undone twice.
- A shaky click, a drag let go over the toolbar, Shift+Z and Ctrl+Shift+Z, Z with the Guide open,
  phone screens, a window 40 pixels high, a lost GPU, full storage and a save cut short.
- A city of 45 chambers and 32 families, hurried through a lost raid.

Not tried: a real GPU or phone, and two tabs building in the same instant.

### For the owner to decide
Each of these was seen and could hurt a player, but could also be what you want. The worst is first.
1. **Should the page say so when it can't open a save?** The town's save was cut short, and the page
   reloaded. It showed a new village with no notice. The old text is set aside, but nothing on the
   page mentions it. Likewise, a save with the Demirs' roof dug away, as one from before the roof rule
   could be, opened with three families and no news of the fourth.
2. **Should the advice warn of doors that are shut too early?** In the town, shut the doors at (8, 24),
   (24, 16), (52, 12) and (66, 12) at the warning. The advice turns to "Raiders have no open way to any
   family", and from 14:51 to "running out of fresh air. Lamps use it up too". It never says to open
   the doors until 18:00, and five of the six families choke, as in the ticket.
3. **Should holding Z take back more than one piece?** Each repeat of the key does: one press with five
   repeats took back six. So a long press can take all 20, with any homes among them, and there's no
   redo.
4. **Should a slip just before the raiders come be beyond Undo?** This is README.md's second open
   question. In the town, press Fill at (32, 14) on day 4 at 17:30, about a second before the clock
   pauses. Undo is refused at 18:00, and the raid is lost, even with the doors shut.
5. **Should Undo bring back a family that a slip choked?** In the town, press Fill on the flue at
   (62, 22) on day 3 at 12:00. A family leaves 328 minutes later, which is 14 seconds. Undo opens the
   flue, but that family stays gone, since its home wasn't what was filled.
6. **Should a save that failed be tried again?** With storage full and the clock paused, dig a block.
   The page says that it couldn't save. Once there's room again it still doesn't, and a reload ten
   seconds later loses the block. While storage is full, a second tab doesn't make the first wait.
7. **Should presses count while the GPU is away?** While the page said "This page needs WebGPU", Fill
   was pressed on the Demirs' home, and nothing happened. The home was filled when the GPU came back,
   15 seconds later.
8. **Should the news be shorter when many families come or go at once?** Each has its own toast. When
   22 were back, only 15 fitted a screen of 1280 by 720, and they lay over Dig, Home and Kitchen. On a
   phone, a slip through five homes and its Undo hide nearly the whole town until the toasts go.
