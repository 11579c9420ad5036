# Reviews

## 2027-01-08, at c966409
One bug, about speed. I saw no wrong order, panic or lost file.

### Bug: tight limits take minutes on a chain of ordinary size
Save this as draw.py. Each store wants 1 to 4 cartons of each of a few hidden mixes, give or take a unit of each flavor, and accepts `slack` units over or under.

```python
import random, sys
stores, flavors, mixes, sleeve, slack = map(int, sys.argv[1:])
r = random.Random(1)
hidden = [[r.randrange(flavors) for _ in range(24 // sleeve)] for _ in range(mixes)]
print("store,flavor,wanted,minimum,shelf")
for s in range(stores):
    sent = sum((mix * r.randint(1, 4) for mix in hidden), [])
    for f in range(flavors):
        w = max(0, sleeve * sent.count(f) + r.randint(-1, 1))
        print(f"S{s},F{f},{w},{max(0, w - slack)},{w + slack}")
```

    python3 draw.py 300 12 6 3 2 > tmp/stores.csv
    tmp/main tmp/stores.csv --size 24 --mixes 6

**Right answer:** a report in seconds. README.md says that at the usual effort "50 stores take a few seconds, and 20,000 take 10 to 45, or two minutes if tight limits leave most of them out".

**What it did:** it printed nothing for up to five minutes. Each report below serves every store, so that exception doesn't apply. Each run had four cores to itself.

| draw.py's arguments | Options, after `--size 24` | Time | With a slack of 999 |
|-|-|-:|-:|
| `50 12 6 3 2` | `--mixes 6` | 33 s | |
| `60 12 6 3 2` | `--mixes 6` | 94 s | |
| `300 12 6 3 2` | `--mixes 6` | 164 s | 7 s |
| `2000 8 4 3 2` | `--mixes 4` | 148 s | |
| `2000 12 6 3 2` | `--mixes 6 --sleeve 3` | 294 s | 12 s |
| `20000 8 4 3 2` | `--mixes 4` | 128 s | |

It's older than `--sleeve`: at af6990a the 60 stores took 87 s.

### Gaps for the owner to decide
These aren't counted as bugs, but each could hurt a user. README.md or NOTES.md names all but the last two.
1. **Stores that could be served are left out.** `draw.py 2000 12 6 3 2` with `--size 24 --mixes 6` leaves 1,252 of 2,000 unserved. Adding `--sleeve 3`, which only narrows the choice, serves them all. It also happened with 3 stores that took 4 units over or under (7 flavors, `--size 48 --mixes 4 --sleeve 4`, with current mixes): one was unserved, and `--seed 2` fitted all three exactly. The report doesn't suggest another seed or more effort.
2. **A misspelled name loses a shelf limit.** The rows `Shibuya,matcha,48,,` and `Shibya,total,,,30` send Shibuya 48. Shibya, which lists no flavor, counts as an exact fit. Likewise a sheet's sum row, `合計,matcha,72,,`, is a store, and doubles the cartons to pack.
3. **Unmixed cartons can win from about 25 flavors, with no warning.** With 100 stores that want 0 to 100 of each of 25 flavors, no limits and `--size 24 --mixes 25`, the advice is 31,951 units off. Unmixed cartons are 14,423 off. Given as `--current`, they're refused as taking too long. 22 flavors were fine.
4. **A small chain can miss the best set in sleeves,** which the ticket asks for, even with no limits. Six stores want (24, 82, 50, 14), (19, 77, 50, 23), (14, 32, 94, 47), (43, 109, 80, 33), (71, 129, 55, 31) and (34, 99, 89, 42). `--size 24 --mixes 4 --sleeve 4` is 37 units off. The mixes (4, 20, 0, 0), (12, 12, 0, 0), (0, 4, 16, 4) and (4, 4, 8, 8) are 29 off, and so is `--seed 2`.
5. **Sleeves can slow a large chain.** One of 20,000 stores and 8 flavors, two thirds unserved either way, took 75 s with `--sleeve 3` and 50 s without.
6. **A discontinued flavor stops next week's run.** The saved mixes are refused until some store lists it as 0 wanted. The message does say so.
7. **A stores' file that's cut short can read as whole.** If its last row, `Shibuya,total,,,30`, loses the `30`, Shibuya gets 48. A row that loses a comma is refused.
8. **Names match more widely than README.md says.** `店①` and `店1` are one store, and their rows are merged if they list different flavors.

### What else was tried
- 500 drawn chains of 2 to 8 stores, with sleeves, pins, `--changes`, `--retool` and repeated current recipes, against a separate search of every set. All got the best score, and kept to their pins, changes and sleeves.
- About 400 chains of 2 to 400 stores, built from hidden mixes. Six did worse than those mixes, all with 6 stores or fewer, and two of them left a store out.
- 400 chains of odd sizes: cartons of 1 to 100,000, up to 20 mixes, and up to 600,000 units of a flavor. None failed, and the 398 saved files that were given back had the same recipes and score.
- 40 chains against the build from before `--sleeve`. Every report was the same, without the option and with `--sleeve 1`.
- The edges of `--sleeve`, `--size`, `--mixes` and `--seed`, and a sleeve that doesn't divide the carton.
- Repeated columns, a doubled file, CR line ends, a cut-short file of mixes, half-width kana, and names with quotes, commas or `=`.
- Saving through a link, over `--current`, and over the stores' file by other names; reading a pipe; and piping the program into itself.

### What's called proved
README.md now says these things:
- Pins, `--changes` and `--sleeve` hold because each set is checked as the program runs. It isn't proved that the search only proposes sets that pass.
- The claims on saving end where the recipes are handed to `save`. None says that the file gets that text, or the right names for its flavors and mixes.
- No claim says when solving may give up. Code that always gave up on the current mixes, or on unmixed cartons, would meet them all.
- The tests against every set use only 5 stores, 3 flavors and cartons of 4 or 6.

## 2027-01-08, second review, at 8afffc9
One bug, in the advice. The code hasn't changed since the review above, so its bug stands too. I saw no panic.

### Bug: to serve a few kiosks, a large chain is told to retire mixes that it needs and has room for
Save this as kiosks.py. Most stores have no limits, and want 0 to 3 cartons of each current mix, give or take a unit of each flavor. Each kiosk wants one carton of a mix of its own, and accepts `slack` units over or under.

```python
import random, sys
stores, flavors, mixes, kiosks, slack = map(int, sys.argv[1:])
r = random.Random(1)
def mix(): return r.choices(range(flavors), [r.random() ** 2 for _ in range(flavors)], k=24)
today = [mix() for _ in range(mixes)]
with open("tmp/current.csv", "w") as out:
    print("mix,flavor,units", file=out)
    for c, m in enumerate(today):
        for f in range(flavors): print(f"C{c},F{f},{m.count(f)}", file=out)
print("store,flavor,wanted,minimum,shelf")
for s in range(stores):
    sent = sum((m * r.randint(0, 3) for m in today), [])
    for f in range(flavors): print(f"S{s},F{f},{max(0, sent.count(f) + r.randint(-1, 1))},,")
for k in range(kiosks):
    for f, w in enumerate(map(mix().count, range(flavors))):
        print(f"K{k},F{f},{w},{max(0, w - slack)},{w + slack}")
```

    python3 kiosks.py 5000 4 4 3 0 > tmp/stores.csv
    tmp/main tmp/stores.csv --size 24 --mixes 8 --current tmp/current.csv

**Right answer:** every store served, and at most 12,989 units off. That's the program's own score for the four current mixes together with the three that it adds. Those are 7 of the 8 allowed, and keeping a mix is free. README.md doesn't promise the best set, but no owner would retire these mixes to leave their places empty.

**What it did:** it advised only the three kiosks' mixes, for all 5,003 stores, and is 38 times as far off.

    Switch to the new mixes: they beat the current ones.
    Mixes    Unserved stores  Units off  Exact fits
    Current                3      13297  75 of 5003
    New                    0     494219   8 of 5003
    Added: Mix 1, Mix 2, Mix 3
    Retired: C0, C1, C2, C3

`--seed 2`, `--seed 3` and `--effort 3` are all over 494,000 off as well. With `--save` over the current mixes, the four good recipes are gone, and the next run says to keep the three.

It also happens with some slack, and with one kiosk. Pins only narrow the choice, yet they give far better sets. Every run here has `--size 24 --current tmp/current.csv`, and serves every store.

| kiosks.py's arguments | Options | Mixes advised | Units off | With the retired mixes pinned |
|-|-|-:|-:|-:|
| `5000 4 4 3 0` | `--mixes 8` | 3 | 494,219 | 11,921 |
| `5000 8 3 3 2` | `--mixes 6` | 6 | 119,768 | 25,836 |
| `20000 8 3 3 2` | `--mixes 6` | 3 | 963,426 | 103,112 |
| `20000 6 4 2 1` | `--mixes 6` | 3 | 1,759,773 | 79,257 |
| `20000 6 3 1 1` | `--mixes 4 --retool 50` | 3 | 525,177 | 78,809 |

Without `--current`, `20000 4 4 3 0` with `--mixes 8` gets 4 mixes and is 2,176,760 off, where 46,038 is possible. With 500 or 2,000 stores in the first row, all 8 places were used, and the advice was at most 1.6 times as far off as with pins.

### More gaps for the owner to decide
1. **Unmixed cartons are too hard from 16 flavors when stores order by the dozen,** and not only from 25, as gap 3 above has it. Each store here wants 0 to 5 dozen of each flavor, with no limits, in cartons of 24, and there's a mix for each flavor. Its closest order of unmixed cartons is then plain rounding.
   - With 10,000 stores and 16 flavors, they're refused as `--current`. Without it, the advice is 1,283,480 units off, with no warning that unmixed cartons are 962,160 off.
   - With 500 stores and 20 flavors, one week's run advised and saved unmixed cartons, and the next week's refused that file as taking too long. `--effort 2` got past it.
2. **An added mix may not pay for its own retooling,** though the switch as a whole does. With 5,000 stores and `--retool 30000`, one of three added mixes saved only 19,094 units over keeping a current mix in its place. Of 40 chains, 2 had a better set among their advised and current mixes.
3. **One big buyer can spoil the design for the rest.** With 50 stores, 12 flavors, 6 mixes and a buyer of thousands of cartons, the advice was 1,321 units off, where the hidden mixes are 421 off. Without that buyer it was 532, against 400.
4. **A sum row spelled `合　計`, with a wide space, is packed as a flavor** if its `wanted` is filled in. A store that wants 24 each of two flavors, with the row `A,合　計,48,,50`, is sent 96 units and called an exact fit.
5. **Empty columns at the end of a sheet are refused.** The header `store,flavor,wanted,,` gets "the header has an unknown column, ''".

### What else was tried
- A regional flavor that only 1 to 20 of up to 20,000 stores need, with and without the rest refusing it. All 12 chains served every store.
- 28 chains whose stores each want whole cartons of one mix, with up to 12 mixes or 40 flavors. All were fitted exactly.
- 14 chains of odd shapes, with up to 200 flavors or `--mixes 1000000`. Each took under 30 s, and its saved file was accepted for the same stores and for a week of slightly different demand.
- Quantities such as `+24`, `24.0`, `1e1` and `1,000`, quantities of 1,000,000, a quote that spans two rows, and a chain that wants nothing.
- Saving to a named pipe, a folder, a missing folder, a dangling link and a link to itself.
