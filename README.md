# Fields Through the Years

A six-year crop rotation table for the terminal. You enter your crops, fields and rules. It shades what each choice rules out, totals each year's acreage, margin and harvest weeks, offers crops for the empty cells, and prints a history and plan for each field.

    Field      acres  2026     2027     2028     2029     2030     2031     2032
    Home         160  Wheat   •Canola   WB░░░░F  WB░░PLF  WB░░PLF  WBCMPLF  WBCMPLF
    Windmill     140  Peas    •Wheat    WBCM░░F  WBCM░░F  WBCMPLF  WBCMPLF  WBCMPLF

An empty cell has a letter for each crop, or `░` where that crop is ruled out. `•` is sown, `?` is an offer and `!` breaks a rule.

A field's name that doesn't fit is cut, with `…` for what's left out. If its start could be another field's, the part that tells them apart is kept, as in `Section…NE` or `And…north…`. Where there's no room for that, it ends in `#` and its row's number, as in `Anderso…#3`, or a higher number if another field's name ends that way. The line below the table names the cursor's field.

A total that doesn't fit is rounded to whole thousands (`k`), or if need be to millions (`M`), billions (`B`), trillions (`T`) or quadrillions (`Q`), with ties to even. `y` shows the full figures.

## What one crop does to the next
The third grid of the rules (`r`, then Tab twice) has the dollars an acre that a crop gains or loses after another, or after itself. Every margin counts the amount for the crop on that land in the season just before, as in `margin $24,500 (+$4,500 after Peas)`. The list for choosing a crop says what the selected one would add to the next season.

In its first season, a part counts the old field's last crop, and a joined field counts each old field's on the acres that its row shows now, however many were joined in that season. **The program has no map, so it can't always trace the acres,** as while a correction leaves them not adding up, or after a join and a split in one season. It then shares them in proportion to the old fields' acres, which may not be how they lie. If you join a field again in the season that it was joined, while its acres don't add up, the margin stays as it was until your next correction to those fields. Each field's margin is rounded to the cent, with ties to even, so a split or a join can change that year's margin by a cent.

A crop's form (`c`) has "Most years in a row". A crop that would make a longer run on any of a field's land is ruled out, like one that breaks any other rule.

## Going through the offers
`o` offers a crop for the plan's empty cells. The other offers stay on show while you plant a crop, empty a cell or mark a crop as sown or not, in the plan or in history. What you plant takes the place of that cell's offer. **An offer that would now break a rule is withdrawn,** and a message says how many were. There's no new search, so a cell that you empty gets no offer. To get fresh ones, press `o` twice.

Delete or Backspace on a cell that has only an offer turns it down. That changes nothing in the farm, so there's nothing to save or undo.

The totals and the year's page count what you've entered and the offers that are still on show, and `a` and `e` take those. In the list for choosing a crop, each crop's acres are what its total for that year will be once you've chosen it, with the offers that would stay. The list's margins, and what it rules out, go by what you've entered. Undo, redo and every other change to the farm withdraw all the offers. Offers aren't saved.

## Running it
Build it with `stet build`, which writes tmp/main. It's laid out for a terminal of 80 by 24 or larger.

    tmp/main trial.json --sample    # try it on a made-up farm
    tmp/main trial.json --print     # print every field's history and plan
    tmp/main farm.json              # start your own farm, or carry on with it

Each change is saved as you make it. `?` lists all the keys, and these are the main ones:

| Key | What it does |
|-|-|
| `c`, `r`, `f`, `n` | Enter the crops, the rules, a field and its neighbors |
| Arrows | Move. Go left of the plan to enter history |
| Enter, or a crop's letter | Choose a crop. The list says why one is ruled out |
| `s`, Delete, `u` | Mark a crop as sown, empty a cell or turn its offer down, undo |
| `o`, `a`, `e` | Show offers, take this one, take every one |
| `/`, `+` | Split or join the field from this year on |
| `y` | The year's totals, with a chart of its harvest weeks |
| `p` | The field's history and plan. `w` there writes every field's to field-sheets.txt |
| `q` | Quit |

The program has no map. So a neighbor that you tick for a joined field goes to all the old fields that it was made from, and **that can rule out too much** in the years before the join. A message names them. Go to one of those years, and untick it for any old field that doesn't touch it.

## When two people have the farm open
If someone else has saved a different farm since your copy last read or saved it, `p`, `w` and `q` don't show, write or quit. They return to the table, bring in that version and say so, and `u` can put yours back, after a question. Pressed again, they work as usual (`w` is on the sheet, so press `p` first). If you have a change that isn't saved yet, you're asked to type `theirs` or `mine` instead. The two are never merged.

**Only those three keys and a save look at the file,** so the table, the year's page and a sheet that's already open can be out of date. Ctrl-C and a closed terminal end the program without telling you of someone else's save. If the saved farm is missing or can't be read, `p`, `w` and `q` go ahead with the farm on your screen. However the program ends, it tries to save a change that isn't saved yet. If it can't, or someone else has saved first, it prints your farm instead, and exits with 1.

## What's proved
**The rules**
- A crop is ruled out of a cell exactly when it would break a waiting period, a rule about following, a rule about neighbors or its limit on years in a row. What it would earn plays no part.
- That counts the crops that you've entered, in every year, and the fields that this one was split or joined from or into. A waiting period counts the crop's whole family. A year that you left empty counts as clear.
- A crop that would complete too long a run is ruled out, even where the run goes through splits and joins.
- Each crop that breaks a rule is counted once, unless it's history, and no other crop is counted. `!` goes to such a crop if there is one, and to a different one if there's another.
- Planting is refused in a season of the plan that's marked as sown, and never adds or removes that mark.
- Showing offers changes nothing in the farm. Taking them never changes a season that's sown or a crop that you entered, and never breaks a rule. That `a` and `e` plant the very offers that you see is only tested.
- No offer on show breaks a rule, with what you've entered or with the other offers.
- Changing a cell never adds an offer, or turns one into another crop. Another cell's offer goes only if it no longer fits with what you've entered and the offers that stay.

**The land**
- A field that's made by a split or a join gets all the history and neighbors of the fields that it was made from, and no others, except that the parts of a split border each other. Every other field and border stays as it was.
- **That can rule out too much, since each part gets those of the whole old field.** If you join two fields and split them again, each part is restricted by what grew on both.
- Each part of a split has the acres that you asked for, and the old field's crops from that year on. A join keeps a season's crop, with its sown mark, if both fields had it, and otherwise empties that season. It's refused if that would erase a sown crop.
- A split or a join leaves the farm's size as it was in every year. **That stops at a correction.** Correcting a field's acres changes only that field's years, so if you split 160 acres into 60 and 100 and correct the 60 to 70, the farm is 10 acres larger from the split on.
- A farm opens with a warning exactly when its size changes from one year to the next, and the earliest such year is found. The warning's words, and that they reach the screen, are only tested. `--print` doesn't warn.
- Taking back a split or a join loses no history and no sown crop, but empties that land's plan from that year on. If nothing has changed since, the old fields get back the acres, history and neighbors that they had.
- Adding or removing a field leaves the others alone, and a new field has no history and no neighbors.
- Ticking two fields as neighbors does the same for the fields that each was made from or into, through any chain of splits and joins, and for no others. If both were made from the same old fields, those don't become each other's neighbors.
- Unticking two fields does the same for their parts. Which other fields it reaches, through a chain of splits and joins, is only tested.
- Taking back a split or a join leaves the borders between the other fields alone.
- A field's neighbors in a season are the ones that it borders, while both are farmed.
- No change leaves a planting, a rule or a border that names something missing, a field that's made from itself, or one that ends with nothing made from it.

**The totals**
- The totals are worked out from just what you've entered and the offers that are on show. That the table and the year's page show those totals is only tested.
- A year's acreage counts every acre once, under the crop that's on it. A crop is close to its need exactly when it's within a tenth.
- A year's margin is the sum of its fields' margins. Each acre earns its crop's own margin, plus what that crop gains or loses after the field's crop of the season before. In the first season after a split or a join, that gain or loss is only tested.
- Each acre that has a harvest is counted in its crop's weeks, spread evenly to a hundredth of an acre. No week has more than the one that's called busiest.

**Saving**
- The check before a save passes exactly when the file is missing, holds the farm that was last seen there, or already holds yours. That each save gives that check the file and what was last seen is only tested. So is that you're asked before someone else's save is replaced.
- `p` opens a sheet, `w` writes the sheets and `q` quits only just after a look at the file has found no farm but yours or the one that was last seen there, or none that it could read. That the look is given the right file and farms is only tested. So is that their version is then brought in, and that you're told.

The proofs stop at the farm and its numbers. They don't cover which cell or field a key acts on, or how an answer is rounded and drawn. None says that the program can't panic.

## What's checked as it runs
- Each offer is checked against the rules before it's shown, after each change to a cell and as it's taken, since the search isn't trusted.
- A crop's key is checked against the other crops' when it's added or edited.
- A file is checked as it's read, against the rules that the proofs rely on. NOTES.md says what's refused.

## What's only tested
- That the search for offers fills the plan and comes close to your needs, and then earns a good margin. It finds a good plan, which may not be the best one, so it can earn less, miss a need, or rarely leave a cell empty, where another plan wouldn't. On 300 fields it takes a second or two.
- That a field's first season counts each acre once, with the crop that was before it, and that a split, or a join of two fields with one plan, changes no year's margin by more than a cent. NOTES.md has the one exception, for two corrections that cancel out. Also only tested is what the list says that a crop would add to the next season.
- That once every row's acres are right, fields that were only joined earn what they would have if they'd been entered right at first.
- That the acres that the list gives for a crop are the total that choosing it makes.
- That the table shows what was proved. Its shading, marks, totals and count of broken rules, and the order in which `!` visits them, are compared with a slow model on generated farms.
- That turning an offer down leaves nothing to save or undo, and that undo, redo and other changes withdraw every offer. The offers that stay after a change to a cell, and their totals, are compared with the slow model too.
- That no two fields with different names read the same in the table, and that no total is cut off, on generated farms at 80 to 160 columns.
- That the farm is one size in every year after any run of splits, joins and take-backs, and the warning when a correction, or a take-back after one, changes that. So is the warning for someone else's version, and for an undo or a redo that changes a year's size and leaves two.
- Which old fields are named when a tick reaches back through a join.
- The dialogs, the keys, undo and the printed sheets.
- That a saved farm reads back the same, also after a crash, a power cut or a full disk, or with two people at once.
