# Notes

## Open questions
- **May a join change a year's margin while the acres are still being corrected?** Join East to West, correct East but not the joined field, and join that to North in the same season. Sharing the crops before by the old fields' rows, as the ticket asks, would change the margin at that join, which rule 11 forbids. So the margin stays as it was until the next correction, and goes by the rows from then on. If two such fields' errors cancel out as they're joined, no correction is to come, so there rules 10 and 17 win, and the join does change the margin.

## What must always hold
1. If a crop would break one of our rules, it's shaded, and if it wouldn't, it isn't. Waiting periods count the whole family, and the years before the plan.
2. Splitting or joining fields never makes the land forget what grew on it, and never gains or loses an acre.
3. An offer never changes a season that's sown, or anything else that we entered.
4. Taking an offer never breaks one of our rules.
5. Every acre is counted once in each year's totals.
6. What we enter is still there next time, and nobody's saved work is overwritten without their knowing.
7. A neighbor that we tick for a joined field is checked before the join too, and outlasts taking it back.
8. At 80 columns or more, no two fields with different names read the same in the table, and no total is cut off.
9. A farm with two sizes never opens without a warning.
10. A year's margin counts every acre once, with the crop that was before it on that acre.
11. Splitting a field, or joining two with the same plan, changes no year's margin beyond rounding each field's to the cent.
12. A crop that would make too long a run on any of the land is shaded, and is never offered.
13. Changing a cell never adds an offer, or turns one into another crop.
14. The totals count just what we've entered and the offers that we can see.
15. `p`, `w` and `q` never pass over someone else's save without telling us.
16. The acres that the list promises for a crop are the total that we get by choosing it.
17. Once every row's acres are right, fields that were only joined earn what they would have if we'd entered them right at first.

## Other rules
- A season is named after the year of its harvest, and a field has one crop in a season. Fallow is a crop with no harvest.
- A season is sown when it's before the plan's first year, or when the family has marked that field's crop as sown.
- A year that's over, by UTC, becomes history when the farm is opened, so the plan moves on by itself. `>` moves it on sooner, and `<` moves it back as far as this year.
- A planned crop becomes history with its year, whether or not it was marked as sown.
- When two crops of one family have different waiting periods, that of the crop being planted counts. If canola stays away 3 years and mustard 2, canola needs 3 clear years after either, and mustard needs 2.
- The family may break its own rule, after a question, and the cell stays marked. History is fact, so it's recorded without one.
- An empty season in history counts toward a waiting period as a clear year.
- A choice rules out earlier empty cells as well as later ones. Both crops of a broken rule are marked, unless they're history.
- A crop with no family is put in one that's named after it, and saving its form says so. Other crops can join that family, and it keeps its name if the crop is renamed. A family's name ignores capitals.
- A crop is close to what the farm needs when it's within a tenth of its need, which is the same every year.
- A crop earns its own margin, plus the amount for the crop on that land in the season just before, whether that's history, sown or planned. An empty season adds nothing. Amounts never shade or allow anything, and a removed crop's go with it.
- In its first season, a part counts the old field's last crop, and a joined field counts each old field's on the acres that its row shows now, however many were joined in that season. A part that's joined in the season of its split has no row, and counts with the acres that it had then.
- What the crops before added is shown where it isn't zero, and names the crops that have an amount. It's in whole dollars, or in cents if that would read as $0. The list for choosing a crop does the same for what the selected one would add to the next season, compared with an empty cell.
- Only the totals, the year's page and the acres in the list of crops count the offers that are on show.
- "Most years in a row" counts that crop alone, not its family. Any other crop, or an empty season, ends a run. A run counts history and later seasons, and goes through splits and joins, on any of the field's land, but not from one part of a split to the other.
- Each crop of a run that's too long is marked and counted once, unless it's history. The reason gives the longest run through that cell. Setting a limit changes no crop.
- Offers fill as many cells as they can, and then meet the needs. Within a tenth of a need is close enough, and there margin decides, counting what an offer does to the next season's crop. They don't try to spread the harvest.
- Planting, emptying or marking a cell, in the plan or in history, withdraws only that cell's offer and those that would now break a rule. A message counts the latter. They don't come back if the cell is changed again.
- Where offers would make too long a run with what's entered, the earlier years' stay for as long as they fit.
- Turning an offer down isn't remembered, so the next search may make it again. It leaves undo and redo as they were.
- Undo, redo and any other change to the farm, except taking an offer, withdraw all the offers. A change that's refused or canceled withdraws none.
- A crop's acres are spread evenly over its harvest weeks, which are ISO weeks 1 to 52.
- There's no way to record land that's bought or given up. A field that you add counts in every year, and removing one erases its history.
- When a joined field is split again, each part keeps the restrictions of all of its land. That can rule out too much, but never too little.
- Both parts of a split border each other and all of the old field's neighbors, until those are unticked. A joined field borders all that its sources did.
- A tick reaches every field that either ticked field was made from, through any chain of splits and joins, and every field that was made from the ticked ones. It doesn't reach the other part of a split, and adds no border between two fields that both ticked ones were made from.
- An untick reaches the two fields and those that lie wholly within them, as parts do. So the old fields keep a neighbor that's unticked for a part or a joined field, and a joined field keeps one that's unticked for a source.
- A saved farm opens with just the borders that it has. If only its joined field has a neighbor, untick and tick that again to give it to the old fields.
- A join empties the later seasons in which the two plans differ, and is refused if that would erase a sown crop. The fields needn't be neighbors.
- Taking back a split or a join empties the plan from that year on, and is refused once the new fields have been sown. The old fields carry on with their own acres and neighbors.
- Correcting a field's acres changes all of its years, and no field that it was split or joined with. Any change that leaves them no longer adding up warns, with both sizes.
- An undo or a redo warns too, if it changes any year's size and leaves two sizes, even by taking away a field that was added. It names a year that it put out, or else the earliest that's out. The answer `mine` isn't an undo.
- A farm with two sizes opens unchanged. Each time that it's opened on the screen it has that warning, for the earliest year in which its size changes, until the first key. So does someone else's version when `theirs`, `p`, `w`, `q` or redo brings it in. `--print` doesn't warn.
- A field's name can't be another's, whatever the capitals, unless one was made from the other. That includes fields that have been split or joined.
- A field's name is cut so that it can't be that of any other row, on the screen or not, whatever the capitals. The lists of neighbors and of fields to join do the same. A name that's typed with a "↳" gets its row's number, even if it fits, when it could pass for another field's row.
- A crop's name that's cut short begins with its key, if it would otherwise read like another's.
- A sheet's history gives only the crops, with no margins.
- A sheet names the field's neighbors in the plan's first year, or in the nearest year that the field is farmed.
- A crop that's in any field's history or plan can't be removed.
- If someone else has saved the file first, nothing is saved until you type `theirs` or `mine`. The two aren't merged. After `theirs`, undo asks before it puts yours back. After `mine`, redo brings theirs back until your next change. Undo lasts until the program ends.
- A save by someone else that holds the same farm as this copy's, or as it last read or saved, isn't mentioned. `p`, `w` or `q` isn't carried out after the question that it brings up, so press it again.
- A file is refused, and left alone, if it names a crop or a field that doesn't exist, gives two crops one key, has a number out of range, or has fields whose years or history don't match what they were made from. Parts whose acres don't add up are accepted, and so is a split with a part missing or an extra one.
- A farm that was saved before there were amounts and limits opens with none. A file is refused if it has either out of range, or an amount for a crop that doesn't exist.
- A farm that can't be saved on quitting is printed instead, and the exit code is 1.
- Acres have two decimal places, up to a million for a field or a need. A margin or an amount is whole dollars an acre, up to 100,000 either way. A waiting period is at most 99 years, and a limit on years in a row is from 1 to 99.
