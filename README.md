# Fields Through the Years

This program helps a farming family plan six years of crops, on a table of fields and seasons in the terminal. You enter your crops, your fields and your own rotation rules. It shades what each choice rules out, totals each year's acreage, margin and harvest weeks, offers crops for the empty cells, and prints a history and plan for each field.

## Try it on the sample
Build the program, and start it on a made-up farm. Use a terminal of 80 by 24 or larger. The plan begins in the current year, which is 2027 here.

    stet build
    tmp/main trial.json --sample

The table has a row for each field, and each year's totals are below those. It begins like this:

    Field      acres  2026     2027     2028     2029     2030     2031     2032
    Home         160  Wheat   •Canola   WB░░░░F  WB░░PLF  WB░░PLF  WBCMPLF  WBCMPLF
    Windmill     140  Peas    •Wheat    WBCM░░F  WBCM░░F  WBCMPLF  WBCMPLF  WBCMPLF

An empty cell has a letter for each crop, or `░` where that crop is ruled out. A crop that's sown is marked `•`, and one that breaks a rule is marked `!`. In the totals, `▼` and `▲` mark a crop that's more than a tenth below or above what the farm needs.

Press `o`, and the program offers a crop for each empty cell. An offer is marked `?`.

    Home         160  Wheat   •Canola  ?Wheat   ?Peas    ?Wheat   ?Canola  ?Wheat
    Windmill     140  Peas    •Wheat   ?Canola  ?Wheat   ?Wheat   ?Peas    ?Wheat

Press `e` to take every offer, and it says "Took 45 offers." Press `p` to see Home's sheet, `w` to write every field's sheet to field-sheets.txt, and `q` to quit. That file is ready to print, and it begins like this:

    Home, 160 acres
    ===============
    Next to Windmill and Creek.

    History
      2024  Wheat
      2025  Peas
      2026  Wheat

    Plan
      2027  Canola, sown · margin $38,400 · harvest in weeks 32–34
      2028  Wheat, planned · margin $37,600 (+$4,000 after Canola) · harvest in weeks 29–32
      2029  Peas, planned · margin $19,200 · harvest in weeks 30–31

The plan is now saved in trial.json, so leave out `--sample` next time. This prints the same sheets without opening the table:

    tmp/main trial.json --print

## Plan your own farm
Run `tmp/main farm.json` to start your own farm, or to carry on with it. Enter your crops first, then the rules, and then each field with its neighbors and its history. Each change is saved as you make it. These are the main keys, and `?` lists more.

| Key | What it does |
|-|-|
| `c`, `r`, `f`, `n` | These enter the crops, the rules, a field and its neighbors. |
| Arrows | They move the cursor. Go left of the plan to enter history. |
| Page Up, Page Down | They move the cursor ten rows. |
| Home, End | They move the cursor to the plan's first year and its last. |
| Enter, or a crop's letter | This chooses a crop. Enter opens a list, which says why a crop is ruled out. |
| `s`, Delete, `u` | These mark a crop as sown, empty a cell or turn its offer down, and undo. |
| `o`, `a`, `e` | These show the offers, take this one and take every one. |
| `/`, `+` | These split or join the field from this year on. |
| `y` | This shows the year's page, with its totals and a chart of its harvest weeks. |
| `p` | This shows the field's sheet. `w` there writes every field's to field-sheets.txt. |
| `q` | This quits. |

**`w` replaces any field-sheets.txt in the working folder without asking,** unless that's the farm's own file.

## Crops and their rules
A crop's form (`c`) has its family, its waiting period, the acres that the farm needs, its margin and its harvest weeks. Harvest weeks such as 32-30 run over the new year, so check their order. The form also has "Most years in a row". A crop that would make a longer run on any of a field's land is ruled out, like one that breaks any other rule.

The rules (`r`) are three grids, and Tab goes to the next. The first says what may follow what, and the second says which crops may be neighbors. The third has the dollars an acre that a crop gains or loses after another, or after itself. Every margin counts that amount for the crop on that land in the season just before, as in `margin $24,500 (+$4,500 after Peas)`. The list for choosing a crop says what the selected one would add to the next season.

## Going through the offers
The offers fill as many of the plan's empty cells as they can, then come as close as they can to your needs, and only then look for margin. So **they give up any margin to come closer to a need that's missed.**

The other offers stay on show while you plant a crop, empty a cell or mark a crop as sown or not, in the plan or in history. What you plant takes the place of that cell's offer. **An offer that would now break a rule is withdrawn,** and a message says how many were. There's no new search, so a cell that you empty gets no offer. To get fresh ones, press `o` twice. Undo, redo and every other change to the farm withdraw all the offers. Offers aren't saved.

Delete or Backspace on a cell that has only an offer turns it down. That changes nothing in the farm, so there's nothing to save, and undo and redo are as they were.

The totals and the year's page count what you've entered and the offers that are still on show, and `a` and `e` take those. In the list for choosing a crop, each crop's acres are what its total for that year will be once you've chosen it, with the offers that would stay. Everything else goes by what you've entered, including the list's margins and what it rules out.

## Splitting and joining fields
A field that's split or joined keeps the restrictions of all the land in it. The program has no map, so a neighbor that you tick for a joined field goes to all the old fields that it was made from, and **that can rule out too much** in the years before the join. A message names them. Go to one of those years, and untick it for any old field that doesn't touch it.

In its first season, a part's margin counts the old field's last crop. A joined field's counts each old field's last crop, on the acres that its row shows now, however many were joined in that season. **The program can't always trace the acres,** as while a correction leaves them not adding up, or after a join and a split in one season. It then shares them in proportion to the old fields' acres, which may not be how they lie. If you join a field again in the season that it was joined, while its acres don't add up, the margin stays as it was until your next correction to those fields. Each field's margin is rounded to the cent, with ties to even, so a split or a join can change that year's margin by a cent.

## What the table leaves out
- With nine crops or more at 80 columns, an empty cell only counts its choices. So `8 ok ░░` means that eight crops are allowed and some are ruled out. Press Enter to see which.
- If there isn't a row for every crop's total, the rest share the row "Other crops". That never has `▼` or `▲`, so look at the year's page.
- The table rounds acreage to whole acres, but `▼` and `▲` go by the exact figure. So 89.6 acres against a need of 100 reads `90 ▼`.
- A total that doesn't fit is rounded to whole thousands (`k`), or if need be to millions (`M`), billions (`B`), trillions (`T`) or quadrillions (`Q`), with ties to even. The year's page has the full figures.
- A field's name that doesn't fit is cut, with `…` for what's left out. If its start could be another field's, the part that tells them apart is kept, as in `Section…NE` or `And…north…`. Where there's no room for that, it ends in `#` and its row's number, as in `Anderso…#3`, or a higher number if another field's name ends that way. The line below the table names the cursor's field.

## When two people have the farm open
If someone else has saved a different farm since your copy last read or saved it, `p`, `w` and `q` don't show, write or quit. They return to the table, bring in that version and say so, and `u` can put yours back, after a question. Pressed again, they work as usual (`w` is on the sheet, so press `p` first). If you have a change that isn't saved yet, you're asked to type `theirs` or `mine` instead. The two are never merged.

**Only those three keys and a save look at the file,** so the table, the year's page and a sheet that's already open can be out of date. Ctrl-C and a closed terminal end the program without telling you of someone else's save. If the saved farm is missing or can't be read, `p`, `w` and `q` go ahead with the farm on your screen. However the program ends, it tries to save a change that isn't saved yet. If it can't, or someone else has saved first, it prints your farm instead, and exits with 1.

## What's proved
Stet's prover has checked these for every farm, except where a sentence says that something is only tested. Run `stet prove` to check them again, and `stet test --scripts` to run the tests.

**The rules**
- A crop is ruled out of a cell exactly when it would break a waiting period, a rule about following, a rule about neighbors or its limit on years in a row. What it would earn plays no part.
- That counts the crops that you've entered, in every year, and the fields that this one was split or joined from or into. A waiting period counts the crop's whole family. A year that you left empty counts as clear.
- A crop that would complete too long a run is ruled out, even where the run goes through splits and joins.
- Each crop that breaks a rule is counted once, unless it's history, and no other crop is counted. `!` goes to such a crop if there is one, and to a different one if there's another.
- Planting is refused in a season of the plan that's marked as sown, and never adds or removes that mark.
- Showing offers changes nothing in the farm. Taking them never changes a season that's sown or a crop that you entered, and never breaks a rule. That `a` and `e` plant the very offers that you see is only tested.
- No offer on show breaks a rule, with what you've entered or with the other offers.
- Changing a cell never adds an offer, or turns one into another crop. Another cell's offer goes only if it no longer fits with what you've entered and the offers that stay.

**The land**
- A field that's made by a split or a join gets all the history and neighbors of the fields that it was made from, and no others, except that the parts of a split border each other. Every other field and border stays as it was.
- **That can rule out too much, since each part gets those of the whole old field.** If you join two fields and split them again, each part is restricted by what grew on both.
- Each part of a split has the acres that you asked for, and the old field's crops from that year on. A join keeps a season's crop, with its sown mark, if both fields had it, and otherwise empties that season. It's refused if that would erase a sown crop.
- A split or a join leaves the farm's size as it was in every year. **That stops at a correction.** Correcting a field's acres changes only that field's years, so if you split 160 acres into 60 and 100 and correct the 60 to 70, the farm is 10 acres larger from the split on.
- A farm opens with a warning exactly when its size changes from one year to the next, and the earliest such year is found. The warning's words, and that they reach the screen, are only tested. `--print` doesn't warn.
- Taking back a split or a join loses no history and no sown crop, but empties that land's plan from that year on. If nothing has changed since, the old fields get back the acres, history and neighbors that they had.
- Adding or removing a field leaves the others alone, and a new field has no history and no neighbors.
- Ticking two fields as neighbors does the same for the fields that each was made from or into, through any chain of splits and joins, and for no others. If both were made from the same old fields, those don't become each other's neighbors.
- Unticking two fields does the same for their parts. Which other fields it reaches, through a chain of splits and joins, is only tested.
- Taking back a split or a join leaves the borders between the other fields alone.
- A field's neighbors in a season are the ones that it borders, while both are farmed.
- No change leaves a planting, a rule or a border that names something missing, a field that's made from itself, or one that ends with nothing made from it.

**The totals**
- The totals are worked out from just what you've entered and the offers that are on show. That the table and the year's page show those totals is only tested.
- A year's acreage counts every acre once, under the crop that's on it. A crop is close to its need exactly when it's within a tenth.
- A year's margin is the sum of its fields' margins. Each acre earns its crop's own margin, plus what that crop gains or loses after the field's crop of the season before. In the first season after a split or a join, that gain or loss is only tested.
- Each acre that has a harvest is counted in its crop's weeks, spread evenly to a hundredth of an acre. No week has more than the one that's called busiest.

**Saving**
- The check before a save passes exactly when the file is missing, holds the farm that was last seen there, or already holds yours. That each save gives that check the file and what was last seen is only tested. So is that you're asked before someone else's save is replaced.
- `p` opens a sheet, `w` writes the sheets and `q` quits only just after a look at the file has found no farm but yours or the one that was last seen there, or none that it could read. That the look is given the right file and farms is only tested. So is that their version is then brought in, and that you're told.

The proofs stop at the farm and its numbers. They don't cover which cell or field a key acts on, or how an answer is rounded and drawn. None says that the program can't panic.

## What's checked as it runs
- Each offer is checked against the rules before it's shown, after each change to a cell and as it's taken, since the search isn't trusted.
- A crop's key is checked against the other crops' when it's added or edited.
- A file is checked as it's read, against the rules that the proofs rely on. NOTES.md says what's refused.

## What's only tested
Tests check each of these, but nothing proves them.
- The search for offers fills the plan and comes close to your needs, and then earns a good margin. It finds a good plan, which may not be the best one, so it can earn less, miss a need, or rarely leave a cell empty, where another plan wouldn't. On 300 fields it takes a second or two.
- A field's first season counts each acre once, with the crop that was before it. A split, or a join of two fields with one plan, changes no year's margin by more than a cent. NOTES.md has the one exception, for two errors that cancel out.
- Once every row's acres are right, fields that were only joined earn what they would have if they'd been entered right at first.
- The acres that the list gives for a crop are the total that choosing it makes, and the list is right about what the crop would add to the next season.
- The table shows what was proved. Its shading, marks, totals and count of broken rules, and the order in which `!` visits them, are compared with a slow model on generated farms.
- Turning an offer down leaves nothing to save or undo. Undo, redo and other changes withdraw every offer. The offers that stay after a change to a cell, and their totals, are compared with the slow model too.
- No two fields with different names read the same in the table, and no total is cut off, on generated farms at 80 to 160 columns.
- The farm is one size in every year after any run of splits, joins and take-backs. There's a warning when a correction, or a take-back after one, changes that. There's also one for someone else's version with two sizes, and for an undo or a redo that changes a year's size and leaves two.
- The right old fields are named when a tick reaches back through a join.
- The dialogs, the keys, undo and the printed sheets work as this page says, and so does the example on the sample.
- A saved farm reads back the same, also after a crash, a power cut or a full disk, or with two people at once.
