#!/usr/bin/env python3
"""Checks that tight limits don't make a run slow. It compares times, so run it alone.

Each chain is run with limits of 2 units over or under, and with limits too wide to matter. The
tight run has to serve every store, in at most six times as long. A shape is (stores, flavors,
hidden mixes, their sleeve). README.md's table of times comes from this script.
"""

from chains import run, tight_chain

for shape, options in [
    ((60, 12, 6, 3), "--mixes 6"),
    ((50, 12, 6, 3), "--mixes 6"),
    ((300, 12, 6, 3), "--mixes 6"),
    ((2000, 8, 4, 3), "--mixes 4"),
    ((2000, 12, 6, 3), "--mixes 6 --sleeve 3"),
    ((20000, 8, 4, 3), "--mixes 4"),
]:
    _, _, loose = run(tight_chain(*shape, slack=999), options)
    unserved, _, tight = run(tight_chain(*shape, slack=2), options)
    print(f"{shape} {options}: {unserved} unserved in {tight:.0f} s, or {loose:.0f} s if loose")
    assert unserved == 0 and tight <= 6 * loose
