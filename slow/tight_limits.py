#!/usr/bin/env python3
"""Times each run in the first review's table against the same with loose limits. Run it alone."""

from reviews import run, tight_chain

for shape, options in [
    ((60, 12, 6, 3), "--mixes 6"),
    ((50, 12, 6, 3), "--mixes 6"),
    ((300, 12, 6, 3), "--mixes 6"),
    ((2000, 8, 4, 3), "--mixes 4"),
    ((2000, 12, 6, 3), "--mixes 6 --sleeve 3"),
    ((20000, 8, 4, 3), "--mixes 4"),
]:
    _, _, loose = run(tight_chain(*shape, slack=999), options)
    unserved, _, tight = run(tight_chain(*shape, slack=2), options)
    print(f"{shape} {options}: {unserved} unserved in {tight:.0f} s, or {loose:.0f} s if loose")
    assert unserved == 0 and tight <= 6 * loose
