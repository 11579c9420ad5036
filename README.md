# cartons

A convenience chain ships snacks in sealed cartons, and each carton holds a fixed mix of flavors. The packer makes only a few different mixes, and a store can only order whole cartons.

This command is for the merchandiser who chooses those mixes. You give it what each store wants, and it designs mixes whose whole cartons come close to that. It prints the recipes, every store's order and surplus, and why any store can't be served or fitted exactly.

## Designing mixes
List what the stores want in a CSV file, with a row for each store and flavor. This is [example/stores.csv](example/stores.csv):

```
store,flavor,wanted,minimum,shelf
Shibuya,matcha,30,24,36
Shibuya,sakura,22,,
Shibuya,yuzu,20,,
Ueno,matcha,18,,
Ueno,sakura,12,,
Ueno,yuzu,18,12,
Sapporo,matcha,23,,
Sapporo,sakura,15,,18
Sapporo,yuzu,35,30,
Nara,matcha,26,,
Nara,sakura,18,,
Nara,yuzu,4,,
Nara,total,,24,48
Kiosk,matcha,8,,
Kiosk,yuzu,6,,
Kiosk,total,,10,20
```

Shibuya wants 30 units of matcha. It must get at least 24, and has shelf room for 36. A `total` row limits all of a store's flavors together, so Nara takes 24 to 48 units in all.

If the chain already has mixes, list them in a second file, and a new set is advised only if it beats them. This is [example/current.csv](example/current.csv):

```
mix,flavor,units
Even,matcha,8
Even,sakura,8
Even,yuzu,8
Green,matcha,16
Green,sakura,4
Green,yuzu,4
```

From the project's top folder, build the command and ask for two mixes in cartons of 24. For a first design, leave out `--current`.

    stet build
    tmp/main example/stores.csv --size 24 --mixes 2 --current example/current.csv

```
Switch to the new mixes: they beat the current ones.
Mixes    Unserved stores  Units off  Exact fits
Current                2        115      0 of 5
New                    1         17      2 of 5
Added: Mix 1, Mix 2
Retired: Even, Green

Recipes, for cartons of 24
Mix    matcha  sakura  yuzu  Cartons to pack
Mix 1      13       9     2                6
Mix 2       5       3    16                4

Orders: cartons of each mix, then units of each flavor (over or under what's wanted)
Store       Mix 1  Mix 2   matcha   sakura     yuzu  Surplus  Short
Shibuya         2      1  (+1) 31  (-1) 21       20        1      1
Ueno            1      1       18       12       18        0      0
Sapporo         1      2       23       15  (-1) 34        0      1
Nara            2      0       26       18        4        0      0
Kiosk    unserved

Unserved
  Kiosk: it takes 10 to 20 units, and no multiple of 24 is in that range.

Why an exact fit is impossible
  Every order totals a multiple of the carton size, 24.
    Sapporo would need 73, which leaves 1
    Kiosk would need 14, which leaves 14
  In every mix, and so in every order, sakura is a multiple of 3.
    Shibuya would need 22, which leaves 1
  In every mix, and so in every order, yuzu is a multiple of 2.
    Sapporo would need 35, which leaves 1
```

The report advises two new mixes. Shibuya should order two cartons of Mix 1 and one of Mix 2, which brings it one matcha too many and one sakura too few. The kiosk is *unserved*, which means that no order fits its limits, so it gets nothing.

"Units off" is surplus plus shortage. One set beats another if it leaves fewer stores unserved, or as many with a smaller sum of units off and any charge for retooling. A tie keeps the current mixes.

A mix is *kept* if its recipe is a current one, and otherwise *added*. Kept mixes come first, with their names and in their file's order. Added mixes are numbered by their units of the first flavor, most first, and ties go by the next flavor. They skip any name that matches a current mix's, whether that's kept or retired.

## The files
Both files are CSV in UTF-8, and names can be Japanese. Names match whatever their case, character width or invisible characters. Quantities are whole numbers up to 1,000,000.

In the stores' file, `minimum` and `shelf` may be blank or left out. Such a limit doesn't apply, so a store with no minimum may get less than it wants, or nothing. A store may have one row whose flavor is `total` or `合計`, with `wanted` left blank.

A row whose *store* is `total` or `合計` is a sheet's sum, and the file is refused. Spaces of either width inside those two words make no difference, as a store or as a flavor, so `合　計` is `合計`. Every other name is taken as written, with any spaces inside it.

`--save` writes a file of mixes, with a byte-order mark for Excel. It doesn't save pins, so give them each week. Saving over the stores' file is a bad option, since that would lose the week's demand.

## Options and exit codes
| Option | Meaning |
|-|-|
| `--size N` | A carton holds N units. This is required. |
| `--mixes N` | The packer allows N different mixes. This is required. |
| `--sleeve N` | Make each added mix of whole sleeves of N units, from 1 to 1,000,000. It's 1 if left out. |
| `--current FILE` | Compare with today's mixes, and keep those unless they're beaten. |
| `--pin NAME` | Keep this current mix in the set, even if nobody orders it. It counts toward `--mixes`. May be repeated. |
| `--changes N` | Add at most N mixes. |
| `--retool N` | Charge N units for each added mix. Keeping or retiring one is free. |
| `--save FILE` | Write the advised mixes for next week's `--current`, which may be the same file. |
| `--effort N` | Search N times as long. At 1, most runs take from a few seconds to a minute, as [measured below](#how-long-it-takes). |
| `--seed N` | Search differently. The same input and seed give the same report. |

`--pin`, `--changes` and `--retool` need `--current`, and N is from 0 to 1,000,000. Pins and `--changes` hold even if that leaves a store unserved. The search ends early at an exact fit, but with `--retool` it goes on while fewer changes might cost less.

The command exits with 0 after a report, even one with unserved stores, with 1 for a bad file, 2 for a bad option and 3 if output was lost or `--save` failed. A failed save prints no report, and leaves an earlier file whole.

## One week and the next
This week the packer allows a third mix. Even has to stay, one mix may be added, and it has to save more than 10 units or serve another store.

    tmp/main example/stores.csv --size 24 --mixes 3 --current example/current.csv \
      --pin Even --changes 1 --retool 10 --save tmp/mixes.csv

```
Switch to the new mixes: they beat the current ones.
Mixes    Unserved stores  Units off  Retooling  Exact fits
Current                2        115          0      0 of 5
New                    1         41         10      0 of 5
Kept: Even, Green
Added: Mix 1

Recipes, for cartons of 24
Mix    matcha  sakura  yuzu  Cartons to pack
Even        8       8     8                3
Green      16       4     4                4
Mix 1       3       6    15                3
…
```

Next week's run reads the saved mixes, and saves its own advice over them. Demand has moved a little. Replacing Green would save 6 units, which doesn't pay for the retooling.

    tmp/main example/next_week.csv --size 24 --mixes 3 --current tmp/mixes.csv \
      --pin Even --changes 1 --retool 10 --save tmp/mixes.csv

```
Keep the current mixes: no set that was tried beats them.
Mixes    Unserved stores  Units off  Retooling  Exact fits
Current                1         38          0      0 of 5

Recipes, for cartons of 24
Mix    matcha  sakura  yuzu  Cartons to pack
Even        8       8     8                2
Green      16       4     4                5
Mix 1       3       6    15                3
…
```

## Whole sleeves
Snacks reach the packer in sleeves of one flavor. With `--sleeve N`, each flavor's units in an added mix are a multiple of N, which may be 0.

    tmp/main example/stores.csv --size 24 --mixes 3 --current example/current.csv --sleeve 3

```
…
Recipes, for cartons of 24
Mix    matcha  sakura  yuzu  Cartons to pack
Mix 1      15       9     0                4
Mix 2      12       9     3                2
Mix 3       3       3    18                4
…
```

- Current mixes may be kept or pinned as they are, in whole sleeves or not. Without `--current`, every mix is an added one.
- Every quantity is still in units, and a store may want any number of them. One whose limits no order meets is unserved.
- If N doesn't divide `--size`, no mix can be added. The current mixes are then kept, and without `--current` it's a bad option.

## What's proved and what's only tested
What's *proved* holds for every run that gives advice. The proofs begin once the files and options are read, and stop where numbers are put into a report or a saved file. They don't say how long a run takes, or that it can't panic. What's *checked on every run* makes the program panic if it's false, and then it prints no report and saves nothing. What's *only tested* has been tried on chosen and random inputs.

### Each store's order
It's proved that:
- Every store that was read is either marked unserved, or gets cartons whose contents are within all of its minimums and shelf limits.
- A store is unserved only if no order of the advised mixes fits its limits. Otherwise no order that fits them comes closer than the one it gets.
- The program never gives up on the orders of a set whose cartons are all unmixed, with one flavor each, unless a store limits its total.

Those proofs rely on one fact that's checked on every run: cartons that are treated as interchangeable have the same contents.

When it gives up on other sets is only tested. Random stores of ordinary size are solved in a moment, with up to 8 mixes, and it gives up on one that takes more work than `--effort` allows. Tests also compare its orders with a plain search's, for 6 to 12 flavors, up to 6 mixes, and cartons of 24 or 48.

### The packer's rules
It's proved that every recipe totals exactly `--size`, and that no set has more mixes than `--mixes`.

It's checked on every run that each set that's tried, and so the advised one, has every pinned recipe, has no more added mixes than `--changes` allows, and has its added mixes in whole sleeves.

### Whether to switch
It's proved that:
- The counts of unserved stores, units off and retooling are right, for the current mixes and for the new ones.
- A switch is advised exactly when the new set serves more stores, or as many and saves more units than its retooling costs.

### How good the mixes are
They aren't proved to be the best possible. It's proved that, unless the program gives up on finding the other set's orders:
- Unmixed cartons never beat the advised set. They're judged together with any pinned mixes, with their retooling, and only where that set keeps to `--mixes`, `--changes` and `--sleeve`.
- A switch never retires a mix and leaves a place empty, if keeping that mix as well would beat the advice.

Those proofs rely on one fact that's checked on every run: dropping a mix that nobody orders leaves the unserved stores and units off as they were.

It's only tested that:
- Small chains get the best set that their pins, `--changes`, `--retool` and `--sleeve` allow. Chains of 5 stores and 3 flavors, in cartons of 4 or 6, are compared with every set.
- Chains with tight limits are fitted exactly, if they were drawn from whole cartons of 3 to 5 mixes.
- A large chain with a few strict kiosks has every store served, if there's a place for each kiosk's mix. It's at most twice as far off as with those mixes and the ones that the rest were drawn from.
- The search finishes at real sizes. It passes over a set or a store that's too hard, and the report is still printed.
- Tight limits take at most six times as long as loose ones, for the runs in the table of times.
- `--sleeve 1` gives the same report as leaving it out.

### The reasons
It's proved that:
- The reason found for an unserved store is true of that store, and rules out every order by itself.
- No divisibility reason is found against a demand that some order of the advised mixes meets exactly. This relies on each divisibility rule holding for every recipe, which is checked on every run.

It's only tested that a reason is found whenever there is one, and so that "it would take a negative number of cartons" is true. Divisibility is compared with Cramer's rule for 3 flavors, and with plain elimination for 6 to 12.

### The report
It's proved that the report's recipes, orders and reasons are made from the advised set. It's also proved that a new set has its kept mixes first, and its added ones in the order that's given above.

The printed text is only tested. An audit works out each number again from the input, including the units of each flavor, the cartons to pack and the warnings. It checks the mixes' names and order, the lines on what's kept, added and retired, and each sentence under "Unserved" and "Why an exact fit is impossible". It runs on random chains of up to 12 flavors in cartons of up to 48. It also runs on the built program, with and without `--current`, for up to 20,000 stores.

### Reading and saving
It's proved that nothing is saved until there's advice, and that the recipes which are passed on to be saved are the advised ones.

It's checked on every run that the text to be saved reads back as the same names and recipes.

It's only tested that:
- The files and the options are read rightly, a pin finds the mix that it names, and a sum row is never a store or a flavor.
- A saved file holds the advised recipes, under the right names for their mixes and flavors, even awkward ones.
- A saved file is replaced whole or left as it was, through a full or failing disk, a kill or a power loss.

## Known limits
### In the files
- A misspelled name is another store or flavor, and takes its row's limits with it. The row `Shibya,total,,,30` doesn't limit Shibuya.
- `店①` and `店1` are one name. Two stores with those names are merged, or refused if they list the same flavor.
- Labels for a sum other than `total` and `合計`, such as `小計`, would be served or packed, so leave those rows out.
- A file that's cut short just after a row's last comma reads as whole. If `Shibuya,total,,,30` loses its `30`, Shibuya loses that limit.
- Empty columns at the end of a sheet are refused, so delete them.
- Current mixes with a discontinued flavor are refused, until a store lists that flavor as 0 wanted.
- Names are saved exactly as they're printed, even one such as `=A1` that Excel would take for a formula.

### In the advice
- The mixes may not be the best possible, even for a small chain. With many mixes or tight limits, more `--effort` or another `--seed` may do better.
- Tight limits can leave out stores that other mixes would serve, as [measured below](#where-tight-limits-still-leave-stores-out).
- With six or more mixes and thousands of units of each flavor, the search can end far from the best, though no worse than unmixed cartons where those are allowed.
- One very large buyer can worsen the design for the rest.
- Retooling is weighed for a switch as a whole, and not for each added mix. So one of the added mixes may save less than it costs.
- Apart from those about the carton size or a store's own limits, the reasons are about the printed mixes. Other mixes might fit that store.

### In the time that it takes
- If the closest orders of the current mixes take too long to find, there's no report. The command names a store and exits with 1, and a higher `--effort` allows longer.
- Any other set that takes too long is passed over, and the report doesn't say so. Even unmixed cartons may take too long, if a store limits its total or they're beside a pinned mix of several flavors.
- Hundreds of flavors make it slow.

## Measurements
### How long it takes
These runs had four cores, cartons of 24 and the usual effort. Tight limits allow 2 units over or under what's wanted of each flavor, and every store was served. A busy machine can take twice as long.

| Stores | Flavors | Mixes | Loose limits | Tight limits |
|-:|-:|-:|-:|-:|
| 50 | 12 | 6 | 6 s | 13 s |
| 60 | 12 | 6 | 7 s | 15 s |
| 300 | 12 | 6 | 7 s | 19 s |
| 2,000 | 8 | 4 | 14 s | 28 s |
| 2,000 | 12 | 6, in sleeves of 3 | 15 s | 39 s |
| 20,000 | 8 | 4 | 19 s | 28 s |

Other chains of 20,000 stores took 19 to 36 s when limits left most of them out, and 25 to 43 s with a few kiosks that need mixes of their own. With 40 flavors and 40 mixes they took 13 to 58 s and 650 MB.

A run in sleeves takes about as long as one without, unless they rule out an exact fit that would have ended the search early, or leave many more stores unserved. Two such chains of 20,000 stores took 22 and 24 s.

In trials of 20,000 stores and up to 8 mixes, the current mixes never took too long to get a report at 300 units of a flavor. At 1,000 units, 1 set in 50 did.

### How often small chains miss the best set in sleeves
With sleeves of 2 or more, a chain of up to 300 stores has every set tried if there are few enough: under 30,000, and fewer for more stores. Of 900 random small chains, 3 missed the best set in sleeves, and all of those had far more sets than that.

### Where tight limits still leave stores out
Each chain here was drawn from hidden mixes that serve all of its stores, with 1 to 6 cartons of 24 of each mix for each store. Every store takes at most one unit over or under what it wants of a flavor. It wants either exactly what's in its cartons, or up to one unit more or less of each flavor. Each row is 20 chains of each sort, at the usual effort.

| Flavors | Mixes | Stores | Exact: chains with a store left out | A unit off: chains with a store left out | A unit off: stores left out |
|-:|-:|-:|-:|-:|-:|
| 5 | 3 | 4 | 0 | 9 | 10 of 80 |
| 5 | 3 | 8 | 0 | 0 | 0 of 160 |
| 5 | 3 | 30 | 0 | 0 | 0 of 600 |
| 6 | 4 | 4 | 0 | 14 | 21 of 80 |
| 6 | 4 | 8 | 0 | 18 | 80 of 160 |
| 6 | 4 | 30 | 0 | 0 | 0 of 600 |
| 8 | 5 | 4 | 13 | 19 | 36 of 80 |
| 8 | 5 | 8 | 0 | 20 | 126 of 160 |
| 8 | 5 | 30 | 0 | 3 | 69 of 600 |

So stores are still left out when no mixes fit them exactly, above all with few stores or many mixes, and when there are fewer stores than mixes. Exact chains with nearly a mix for every flavor can be missed too: 1 of 20 was, with 7 flavors, 6 mixes and 8 stores.
