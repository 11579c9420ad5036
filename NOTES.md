# Notes

## Open questions
None.

## Rules that must always hold
1. Every carton recipe totals exactly the carton size.
2. There are never more mixes than the packer allows.
3. No store gets less than its minimum or more than its shelf limit without being listed as unserved.
4. A store is unserved only if no order of the printed mixes fits its limits, and otherwise no order comes closer than the one it gets.
5. A switch is advised only if it serves more stores, or as many and saves more units than its retooling costs.
6. When a divisibility reason says that an exact fit is impossible, it is.
7. The reason given for an unserved store is true of that store.
8. Names, including the columns', match whatever their case, character width or invisible (default-ignorable) characters, so none of those parts a store from its limits.
9. Where unmixed cartons, together with the pinned mixes, keep to `--mixes`, `--changes` and `--sleeve`, they never beat the advised set, once their retooling is counted. The exception is a set whose orders can't be found within the limit on work. Those of unmixed cartons alone, current or not, are always found unless a store limits its total.
10. Something too hard for the search never costs the merchandiser the report.
11. The advised set has every pinned mix unchanged, and no more added mixes than `--changes` allows, even if that leaves a store unserved.
12. A saved file, given as `--current` with the same stores, size and number of mixes, reads back as the same names and recipes.
13. A run that's refused writes nothing, and an earlier file is replaced whole or left as it was.
14. Every added mix that's advised or saved is made of whole sleeves, even if that leaves a store unserved. A current mix needn't be.
15. `total` or `合計`, however it's spaced, is never packed as a flavor or served as a store.
16. A switch never retires a mix and leaves a place empty, if keeping that mix as well would beat the advice, unless that set's orders can't be found within the limit on work.

## Other rules
- An unserved store is short of all that it wants. A winning set can drop a store that's served today, and the report then names that store.
- A flavor that a store has no row for is wanted 0 times, with no limit. A shelf limit of 0 keeps it out.
- A store may want more or less than its limits allow, and the limits win. A row whose minimum is above its own shelf limit is refused, and a store whose rows contradict each other is unserved.
- A name is printed in its first spelling. A name with nothing visible is blank, and a full row of blank cells is skipped.
- Repeated rows and unknown columns are refused. So is a name with a control character or a mark that changes the text's direction, and a quantity with any invisible character.
- The current mixes are refused if one isn't the carton size, or there are more than the packer allows.
- A new set leaves out mixes that nobody orders, unless they're pinned, so it may have fewer than are allowed. It always has one, and keeps a spare mix if a store would take too long to solve without it. A spare that repeats a kept recipe counts as kept, and is numbered as an added mix is.
- If current mixes share a recipe, a switch keeps those that are pinned, or else the first. Each that's pinned counts toward `--mixes`, and pinning one mix twice is the same as once.
- Of two equally close orders, a store may get either. Of two new sets that tie, either may be advised, even if one adds more mixes.
- `--save` writes before the report is printed, so the file is saved even if the report is then lost.
- A store is given every reason about the carton size or a single flavor that applies to it. Only if there's none is it given one about several flavors.
