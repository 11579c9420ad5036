#!/usr/bin/env python3
"""Checks that a few strict kiosks don't cost a large chain the mixes that it needs.

Each run has to serve every store, and be at most twice as far off as is known to be `possible`.
That figure is the units off of a set that keeps the mixes which the stores were drawn from, and
adds others for the kiosks. A shape is (stores, flavors, current mixes, kiosks, slack).
"""

from chains import kiosk_chain, run

for shape, options, possible in [
    ((5000, 4, 4, 3, 0), "--mixes 8 --current current.csv", 11_921),
    ((5000, 8, 3, 3, 2), "--mixes 6 --current current.csv", 25_836),
    ((20000, 8, 3, 3, 2), "--mixes 6 --current current.csv", 103_112),
    ((20000, 6, 4, 2, 1), "--mixes 6 --current current.csv", 79_257),
    ((20000, 6, 3, 1, 1), "--mixes 4 --current current.csv --retool 50", 78_809),
    ((20000, 4, 4, 3, 0), "--mixes 8", 46_038),
]:
    unserved, units_off, seconds = run(kiosk_chain(*shape), options)
    print(f"{shape} {options}: {unserved} unserved and {units_off} units off in {seconds:.0f} s")
    assert unserved == 0 and units_off <= 2 * possible
