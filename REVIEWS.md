# Reviews

## 2027-01-09, at a2d6dbd
One small bug, a missing warning. I found no lost data, panic or wrong total.

"The two-field farm" is the one in the ticket on offers. East has 100 acres, with peas in 2026, and West has 60, with wheat in 2026. Wheat earns $200 an acre and gains $45 after peas, which stay away 3 years.

### What I tried
All of it was in the built program, on a terminal.
- Random planting, marking, splits, joins, take-backs, ticks, undo and offers on 48 farms. A separate model agreed with about 13,000 cells' shading, `!` marks and offers, and with the margins on the screen.
- Two copies on one file, with `theirs`, `mine`, undo, redo and quitting in a conflict. Ctrl-C, SIGTERM and a closed terminal just after a change. A file that's cut short, empty, doubled, replaced or removed while open, or reached through a link, and the program piped into itself.
- Keys typed ahead through several dialogs, names with accents, Chinese and emoji, and terminals from 1 by 1 to 300 by 100.
- The search, on 96 farms of 6 to 60 fields. It filled every cell and met every need on the 48 that were built around a full plan. On the 48 with no needs, it earned at least 99.6% of the best margin.
- 300 fields that were joined and split into 1,650 shapes, and 100 into 850. Offers took under 3 seconds, and the other keys under one.

### The bug
**Undo and redo can leave the farm with two sizes, and don't warn.**
- Input: on the two-field farm, split East from 2027 into 40 and 60 acres. Correct East 1 to 50, which warns. Correct East 2 to 50, so that they add up again. Press `u`.
- Right answer: the warning "The farm has 160 acres in 2026 and 170 in 2027." NOTES.md says that any change that leaves them no longer adding up warns, with both sizes, and it counts undo and redo as changes to the farm.
- What it did: it said only "Undone. Ctrl-R redoes it.", and totaled 170 acres from 2027 on. Pressing `u` again and then Ctrl-R goes from 160 acres to 170 with no message at all.

### For the owner to decide
These look deliberate, or are open to either reading. I saw each one, and each could mislead. The likeliest come first.
1. **The list of crops leaves out the offers that the totals count.** On the sample, press `o`, and Enter on Creek in 2027. Wheat "makes 400 acres of 440 needed". Choose it, and the table says "540 ▲". This matters more now that the offers stay on show.
2. **A copy that's only being looked at prints an old plan.** Open a farm twice, plant a crop in one copy, and press `p` and `w` in the other. The sheets say "Nothing planned" for that cell, with no warning.
3. **Redrawing a boundary mixes the two fields' pasts.** On the two-field farm, join both in 2027, and split them again into 100 and 60 acres. Peas are ruled out of the 60 acres until 2030, though they never grew there. Wheat there earns $13,688 in 2027, "+$1,688 after Peas", and not $12,000. The year's total is right.
4. **Unticking a joined field's neighbor doesn't reverse the tick.** Tick a neighbor for a joined field by mistake, and press Space again. Both old fields keep it, and their crops stay shaded before the join. The untick doesn't say so.
5. **Two corrections can hide each other.** Split East into 40 and 60, and West into 20 and 40, both in 2027. Correct East 1 to 50, which warns without naming a field. Correct West 1 to 10. Neither split adds up, but the farm has one size, so there's no warning then or on opening. `--print` doesn't warn even of a farm that has two sizes.
6. **Removing a field erases its sown crops and changes past totals.** Removing East takes 2026's margin from $24,000 to $12,000. It asks first, and undo brings it back, but there's no other way to record land that's given up.
7. **With nine crops at 80 columns, an empty cell reads "7 ok ░░",** and doesn't show which crops are ruled out. The line below the table is cut off after eight of them, so only the list has them all. Neither README.md nor the list of keys explains that form.
8. **A change can withdraw more offers than it has to.** Let wheat run 2 years, and split East from 2029. With wheat offered in 2027 and on both parts in 2029, plant wheat in 2028. Both parts' offers go, where withdrawing 2027's would have done.
9. **The table always rounds acreage to whole acres.** 89.6 acres against a need of 100 reads "90 ▼", though 90 would be close, and 0.4 acres reads "0". README.md speaks of rounding only a total that doesn't fit.
