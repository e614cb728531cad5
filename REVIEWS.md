# Reviews

## 2027-01-09, at a2d6dbd
One small bug, a missing warning. I found no lost data, panic or wrong total.

"The two-field farm" is the one in the ticket on offers. East has 100 acres, with peas in 2026, and West has 60, with wheat in 2026. Wheat earns $200 an acre and gains $45 after peas, which stay away 3 years.

### What I tried
All of it was in the built program, on a terminal.
- Random planting, marking, splits, joins, take-backs, ticks, undo and offers on 48 farms. A separate model agreed with about 13,000 cells' shading, `!` marks and offers, and with the margins on the screen.
- Two copies on one file, with `theirs`, `mine`, undo, redo and quitting in a conflict. Ctrl-C, SIGTERM and a closed terminal just after a change. A file that's cut short, empty, doubled, replaced or removed while open, or reached through a link, and the program piped into itself.
- Keys typed ahead through several dialogs, names with accents, Chinese and emoji, and terminals from 1 by 1 to 300 by 100.
- The search, on 96 farms of 6 to 60 fields. It filled every cell and met every need on the 48 that were built around a full plan. On the 48 with no needs, it earned at least 99.6% of the best margin.
- 300 fields that were joined and split into 1,650 shapes, and 100 into 850. Offers took under 3 seconds, and the other keys under one.

### The bug
**Undo and redo can leave the farm with two sizes, and don't warn.**
- Input: on the two-field farm, split East from 2027 into 40 and 60 acres. Correct East 1 to 50, which warns. Correct East 2 to 50, so that they add up again. Press `u`.
- Right answer: the warning "The farm has 160 acres in 2026 and 170 in 2027." NOTES.md says that any change that leaves them no longer adding up warns, with both sizes, and it counts undo and redo as changes to the farm.
- What it did: it said only "Undone. Ctrl-R redoes it.", and totaled 170 acres from 2027 on. Pressing `u` again and then Ctrl-R goes from 160 acres to 170 with no message at all.

### For the owner to decide
These look deliberate, or are open to either reading. I saw each one, and each could mislead. The likeliest come first.
1. **The list of crops leaves out the offers that the totals count.** On the sample, press `o`, and Enter on Creek in 2027. Wheat "makes 400 acres of 440 needed". Choose it, and the table says "540 ▲". This matters more now that the offers stay on show.
2. **A copy that's only being looked at prints an old plan.** Open a farm twice, plant a crop in one copy, and press `p` and `w` in the other. The sheets say "Nothing planned" for that cell, with no warning.
3. **Redrawing a boundary mixes the two fields' pasts.** On the two-field farm, join both in 2027, and split them again into 100 and 60 acres. Peas are ruled out of the 60 acres until 2030, though they never grew there. Wheat there earns $13,688 in 2027, "+$1,688 after Peas", and not $12,000. The year's total is right.
4. **Unticking a joined field's neighbor doesn't reverse the tick.** Tick a neighbor for a joined field by mistake, and press Space again. Both old fields keep it, and their crops stay shaded before the join. The untick doesn't say so.
5. **Two corrections can hide each other.** Split East into 40 and 60, and West into 20 and 40, both in 2027. Correct East 1 to 50, which warns without naming a field. Correct West 1 to 10. Neither split adds up, but the farm has one size, so there's no warning then or on opening. `--print` doesn't warn even of a farm that has two sizes.
6. **Removing a field erases its sown crops and changes past totals.** Removing East takes 2026's margin from $24,000 to $12,000. It asks first, and undo brings it back, but there's no other way to record land that's given up.
7. **With nine crops at 80 columns, an empty cell reads "7 ok ░░",** and doesn't show which crops are ruled out. The line below the table is cut off after eight of them, so only the list has them all. Neither README.md nor the list of keys explains that form.
8. **A change can withdraw more offers than it has to.** Let wheat run 2 years, and split East from 2029. With wheat offered in 2027 and on both parts in 2029, plant wheat in 2028. Both parts' offers go, where withdrawing 2027's would have done.
9. **The table always rounds acreage to whole acres.** 89.6 acres against a need of 100 reads "90 ▼", though 90 would be close, and 0.4 acres reads "0". README.md speaks of rounding only a total that doesn't fit.

## 2027-01-09, at 4da65a8
One new bug, a wrong margin with no warning. I found no panic, and no crop that's wrongly shaded. The missing warning above is still there.

### What I tried
All of it was in the built program, and where the review above didn't look.
- Corrections to fields that were split or joined more than once in a season.
- 12,600 random actions on 36 farms, with crops added, edited and removed, the smallest and largest numbers, and the terminal resized. Nothing panicked, and every file opened again.
- The printed sheets and the year's page, on those farms and ten others. A separate model agreed with about 4,900 lines, 2,800 harvest weeks and the year's totals. It shares out acres as the program does, so it wouldn't see the bug below.
- The search, against the exact best plan on 120 farms of three fields that have needs. It always filled as many cells as could be. On the 23 where every need could be met, it met them, with at least 99.9% of the best margin. On the rest it missed the needs by at most 5% more than it had to, by its own measure, and earned as little as 94% of an equally close plan.
- Odd numbers and pastes in the forms. Files with a repeated id or year, an unknown name, a byte-order mark or control characters. A missing folder, a plan from an earlier year, and saving while a key is held down.

### The bug
**After three fields are joined in one season, correcting their acres gives a wrong margin.**
- Input: use the two-field farm, but enter East as 10 acres by mistake, and add North, with 40 acres and wheat in 2026. In 2027, join East to West, and then join that to North as "Big". Plant wheat there. Correct East to 100 acres, and then, as the warning asks, correct Big to 200.
- Right answer: "margin $44,500 (+$4,500 after Peas)", since 100 of the 200 acres had peas. NOTES.md says that a joined field counts each old field's crop on that field's acres, and its rule 10 counts every acre once. README.md allows for sharing "in proportion to the old fields' acres" after a correction, but 100, 60 and 40 give $44,500 that way too. So does entering East as 100 from the start, and the same correction comes out right for a join of two.
- What it did: "margin $43,580 (+$3,580 after Peas)", as if about 80 acres had peas. The table and the sheet both have that figure. Every row's acres are right, so there's nothing left to correct, and there's no warning then or on opening.

### For the owner to decide
I saw each one. The likeliest come first.
1. **The crop form's example looks like an answer.** Add peas in the family "legume", and then add lentils. The Family line already reads "legume", as its example. Press Enter there, and lentils go in a family of their own, so they aren't shaded after peas.
2. **A strip that's moved to the next field can't be corrected.** On the two-field farm, split East into 70 and 30 in 2027, join the 30 to West, and plant wheat on both. Correct the two rows to 60 and 100. The year's margin goes from $36,500 to $36,200, though it's the same 160 acres of wheat. README.md allows for this. The sheets also say that East was split into "East 2", which has no row or sheet.
3. **Someone whose save was replaced is never told.** Plant a crop in one copy. Plant another in a second copy, and answer `mine`. The first still shows its crop, and quits without a word, but the file doesn't have it. Rule 6 says that nobody's saved work is overwritten without their knowing, and only the one who overwrote it knows.
4. **Offers pay any price to miss a need by less.** On the two-field farm, let fallow need 35 acres. All of West is offered fallow in every year. That still misses ("60 ▲"), and 2028 earns $17,600, where all wheat earns $32,000.
5. **A shortage can be hidden in "Other crops".** With 12 fields and eight crops that have needs, 80 by 24 has room for six of them. If the last two aren't grown at all, their row reads "·", with no ▼. Only the year's page shows that they're short.
6. **Harvest weeks that are typed backward are accepted.** "32-30" is read as running over the new year, so 100 acres are spread over 51 weeks, at 2 a week. Neither README.md nor NOTES.md says that a harvest can do that.
7. **`w` replaces any field-sheets.txt without asking,** even one that has other text in it.
