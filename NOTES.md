# Notes

## What must always hold
1. If a crop would break one of our rules, it's shaded, and if it wouldn't, it isn't. Waiting periods count the whole family and the years before the plan, and a run that's too long on any of the land counts.
2. Splitting or joining fields never makes the land forget what grew on it, and never gains or loses an acre.
3. An offer never changes a season that's sown, or anything else that we entered.
4. A crop that would break one of our rules is never offered, and taking an offer never breaks one.
5. Every acre is counted once in each year's totals, and in its margin with the crop that was before it on that acre.
6. What we enter is still there next time, and nobody's saved work is overwritten without their knowing.
7. A neighbor that we tick for a joined field is checked before the join too, and outlasts taking it back.
8. At 80 columns or more, no two fields with different names read the same in the table, and no total is cut off.
9. A farm with two sizes never opens without a warning.
10. Once every row's acres are right, fields that were only joined earn what they would have if we'd entered them right at first.
11. Splitting a field, or joining two with the same plan, changes no year's margin beyond rounding each field's to the cent. That holds even for a field that's joined again in the season that it was joined, while its acres don't add up: the margin stays as it was until the next correction, and goes by the rows from then on. The one exception is a join of two such fields whose errors cancel out. No correction is then to come, so rules 5 and 10 win, and that join does change the margin.
12. Changing a cell never adds an offer, or turns one into another crop.
13. The totals count just what we've entered and the offers that we can see.
14. `p`, `w` and `q` never pass over someone else's save without telling us.
15. The acres that the list promises for a crop are the total that we get by choosing it.

## Other rules
**Seasons**
- A season is named after the year of its harvest, and a field has one crop in a season. Fallow is a crop with no harvest.
- A season is sown when the family has marked that field's crop as sown, or when it's before the plan's first year. So a planned crop becomes history with its year, marked or not.
- A year that's over, by UTC, becomes history when the farm is opened, so the plan moves on by itself. `>` moves it on sooner, and `<` moves it back as far as this year.

**Crops and their rules**
- When two crops of one family have different waiting periods, that of the crop being planted counts. If canola stays away 3 years and mustard 2, canola needs 3 clear years after either, and mustard needs 2.
- A crop with no family is put in one that's named after it, and saving its form says so. Other crops can join that family, and it keeps its name if the crop is renamed. A family's name ignores capitals.
- "Most years in a row" counts that crop alone, not its family. Any other crop, or an empty season, ends a run, and a run doesn't go from one part of a split to the other. The reason that's given names the longest run through that cell.
- A choice rules out earlier empty cells as well as later ones.
- The family may break its own rule, after a question. History is fact, so it's recorded without one. Both crops of a broken rule are marked, and so is each crop of a run that's too long, unless they're history. Setting a rule or a limit changes no crop.
- A crop that's in any field's history or plan can't be removed. A removed crop's rules and amounts go with it.

**Totals and margins**
- A crop's need is the same every year. Its harvest weeks are ISO weeks 1 to 52.
- The amount for the crop before counts whether that crop is history, sown or planned. An empty season adds nothing.
- A part that's joined in the season of its split has no row, and counts in the joined field's margin with the acres that it had then.
- What the crops before added is shown where it isn't zero, and names the crops that have an amount. It's in whole dollars, or in cents if that would read as $0. The list for choosing a crop does the same for what the selected one would add to the next season, compared with an empty cell.

**Offers**
- Within a tenth of a need is close enough, and there margin decides, counting what an offer does to the next season's crop. Offers don't try to spread the harvest.
- An offer that's withdrawn or turned down doesn't come back if the cell is changed again, but the next search may make it again. Where offers would make too long a run with what's entered, the earlier years' stay for as long as they fit. Taking an offer leaves the others, and a change that's refused or canceled withdraws none.

**Fields**
- There's no way to record land that's bought or given up. A field that you add counts in every year, and removing one erases its history.
- Two fields needn't be neighbors to be joined.
- Taking back a split or a join is refused once the new fields have been sown. The old fields carry on with their own acres and neighbors.
- An untick reaches the two fields and those that lie wholly within them, as parts do. So the old fields keep a neighbor that's unticked for a part or a joined field, and a joined field keeps one that's unticked for a source.
- A farm with two sizes is left as it is, with a warning that gives both sizes until the next key. A change warns of a year that it put out. Opening the farm warns of the earliest year that's out, and so does bringing in someone else's version by `theirs`, `p`, `w`, `q` or redo, but the answer `mine` doesn't. Any other undo or redo warns only if it changes some year's size, even by taking away a field that was added, and names a year that it put out, or else the earliest.

**Names and sheets**
- A field's name can't be another's, whatever the capitals, unless one was made from the other. That includes fields that have been split or joined.
- A field's name is cut so that it can't be that of any other row, on the screen or not, whatever the capitals. The lists of neighbors and of fields to join do the same. A name that's typed with a "↳" gets its row's number, even if it fits, when it could pass for another field's row.
- A crop's name that's cut short begins with its key, if it would otherwise read like another's.
- A sheet names the field's neighbors in the plan's first year, or in the nearest year that the field is farmed.

**Saving**
- If someone else has saved the file first, nothing is saved until you type `theirs` or `mine`, and a `p`, `w` or `q` that brought up the question has to be pressed again. After `theirs`, undo asks before it puts yours back. After `mine`, redo brings theirs back until your next change.
- Undo lasts until the program ends.
- A file is refused, and left alone, if it names a crop or a field that doesn't exist, gives two crops one key, has a number out of range, or has fields whose years or history don't match what they were made from. It's accepted with no amounts or limits, with parts whose acres don't add up, or with a split that has a part missing or an extra one.
- Acres have two decimal places, up to a million for a field or a need. A margin or an amount is whole dollars an acre, up to 100,000 either way. A waiting period is at most 99 years, and a limit on years in a row is from 1 to 99.
