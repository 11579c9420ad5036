# Notes

## Open questions
- **Are a store's minimum and shelf limit for each flavor, or for all flavors together?** SPEC.md doesn't say, so both can be given. A limit that's left out doesn't apply, so a store with no minimum may get less than it wants, or nothing.
- **When does one set of mixes beat another?** Here, when it leaves fewer stores unserved, or as many and is fewer units off. A unit of surplus counts the same as a unit short, and an unserved store is short of all that it wants. So a winning set can drop a store that's served today, and the report then names that store.

## Rules that must always hold
1. Every carton recipe totals exactly the carton size.
2. There are never more mixes than the packer allows.
3. No store gets less than its minimum or more than its shelf limit without being listed as unserved.
4. A store is unserved only if no order of the printed mixes fits its limits, and otherwise no order comes closer than the one it gets.
5. A new set of mixes is recommended only if it beats the current one.
6. When a divisibility reason says that an exact fit is impossible, it is.
