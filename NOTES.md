# Notes

## Open questions
SPEC.md is a short brief. These are the readings that were chosen, for the owner to confirm.

- **Whose waiting period counts when two crops of one family differ?** That of the crop being planted. If canola stays away 3 years and mustard 2, canola needs 3 clear years after either, and mustard needs 2.
- **May the family break its own rule?** Yes, after a question, and the cell stays marked. History is fact, so it's recorded without one. Offers never break a rule.
- **Which land goes where when a joined field is split again?** The program has no map, so each part keeps the restrictions of all of it. That can rule out too much, but never too little.
- **When is a season sown?** When it's before the plan's first year, or when the family has marked that field's crop as sown.
- **How close is "close to what the farm needs"?** Within a tenth of a crop's need, which is the same every year.

## What must always hold
1. If a crop would break one of our rules, it's shaded, and if it wouldn't, it isn't. Waiting periods count the whole family, and the years before the plan.
2. Splitting or joining fields never makes the land forget what grew on it, and never gains or loses an acre.
3. An offer never changes a season that's sown, or anything else that we entered.
4. Taking an offer never breaks one of our rules.
5. Every acre is counted once in each year's totals.
6. What we enter is still there next time, and nobody's saved work is overwritten without their knowing.

## Other rules
- A season is named after the year of its harvest, and a field has one crop in a season. Fallow is a crop with no harvest.
