# Notes

## Open questions
None.

## Rules that must always hold
1. Every carton recipe totals exactly the carton size.
2. There are never more mixes than the packer allows.
3. No store gets less than its minimum or more than its shelf limit without being listed as unserved.
4. A store is unserved only if no order of the printed mixes fits its limits, and otherwise no order comes closer than the one it gets.
5. A new set of mixes is recommended only if it beats the current one.
6. When a divisibility reason says that an exact fit is impossible, it is.
7. The reason given for an unserved store is true of that store.
8. A store's limits apply to it, whatever invisible characters its rows hold.
9. Where a mix for every flavor is allowed, unmixed cartons never beat the advised set, unless their orders can't be found within the limit on work.
10. Something too hard for the search never costs the merchandiser the report.

## Other rules
- A limit that's left out doesn't apply, so a store with no minimum may get less than it wants, or nothing.
- An unserved store is short of all that it wants. A winning set can drop a store that's served today, and the report then names that store.
- Rows are taken as written. A misspelled name is another store or flavor, and takes that row's limits with it.
- A flavor that a store has no row for is wanted 0 times, with no limit. A shelf limit of 0 keeps it out.
- A store may want more or less than its limits allow, and the limits win. A row whose minimum is above its own shelf limit is refused, and a store whose rows contradict each other is unserved.
- Names, including the columns', match whatever their case, character width or invisible (default-ignorable) characters, and the first spelling is printed. A name with nothing visible is blank, and a full row of blank cells is skipped.
- Repeated rows and unknown columns are refused. So is a name with a control character or a mark that changes the text's direction, and a quantity with any invisible character.
- The current mixes are refused if one isn't the carton size, there are more than the packer allows, or they have a flavor that no store lists.
- Of two equally close orders, a store may get either.
- A new set leaves out mixes that nobody orders, so it may have fewer than are allowed. It always has one, and keeps a spare mix if a store would take too long to solve without it.
- A store is given every reason about the carton size or a single flavor that applies to it. Only if there's none is it given one about several flavors.
