# Fields Through the Years

A six-year crop rotation table for the terminal. You enter your crops, fields and rules. It shades what each choice rules out, totals each year's acreage, margin and harvest weeks, offers crops for the empty cells, and prints a history and plan for each field.

    Field      acres  2026     2027     2028     2029     2030     2031     2032
    Home         160  Wheat   •Canola   WB░░░░F  WB░░PLF  WB░░PLF  WBCMPLF  WBCMPLF
    Windmill     140  Peas    •Wheat    WBCM░░F  WBCM░░F  WBCMPLF  WBCMPLF  WBCMPLF

An empty cell has a letter for each crop, or `░` where that crop is ruled out. `•` is sown, `?` is an offer and `!` breaks a rule.

## Running it
Build it with `stet build`, which writes tmp/main. It's laid out for a terminal of 80 by 24 or larger.

    tmp/main trial.json --sample    # try it on a made-up farm
    tmp/main trial.json --print     # print every field's history and plan
    tmp/main farm.json              # start your own farm, or carry on with it

Each change is saved as you make it. `?` lists all the keys, and these are the main ones:

| Key | What it does |
|-|-|
| `c`, `r`, `f`, `n` | Enter the crops, the rules, a field and its neighbors |
| Arrows | Move. Go left of the plan to enter history |
| Enter, or a crop's letter | Choose a crop. The list says why one is ruled out |
| `s`, Delete, `u` | Mark a crop as sown, empty a cell, undo |
| `o`, `a`, `e` | Show offers, take this one, take every one |
| `/`, `+` | Split or join the field from this year on |
| `y` | The year's totals, with a chart of its harvest weeks |
| `p` | The field's history and plan. `w` there writes every field's to field-sheets.txt |
| `q` | Quit |

## What's proved
- A crop is ruled out of a cell exactly when it would break a waiting period, a rule about following or a rule about neighbors. That counts its whole family, every recorded year, and the fields that this one was split or joined from.
- A field that's split or joined keeps the history and the neighbors of all the land in it, and the farm's size stays the same in every year. Both parts of a split keep the later crops, and a join keeps the sown ones.
- Taking offers never changes a season that's sown or a crop that you entered, and never breaks a rule. Each offer is checked against the rules as it's taken.
- A year's acreage counts every acre once, under the crop that's on it.

## What's only tested
- That the search for offers fills the plan and comes close to your needs. It finds a good plan, which may not be the best one. On 300 fields it takes about a second.
- Margins and harvest weeks, when a join is allowed, and taking back a split or a join.
- The screens, the keys and the printed sheets, including that they show what was proved.
- Saving, also with a full disk or two people at once. A file is checked as it's read, and is refused if it has an unknown crop, a number out of range or a gap in a field's ancestors.
