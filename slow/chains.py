"""Draws chains for the scripts beside this one, and runs the built program on them.

Cartons hold 24. The figures in kiosks.py and README.md were measured on exactly these chains, so
keep the seed and the order in which numbers are drawn.
"""

import os, random, subprocess, tempfile, time

HEADER = "store,flavor,wanted,minimum,shelf\n"


def row(store, flavor, wanted, slack=None):
    limits = "," if slack is None else f"{max(0, wanted - slack)},{wanted + slack}"
    return f"{store},F{flavor},{wanted},{limits}\n"


def tight_chain(stores, flavors, mixes, sleeve, slack):
    """Returns the file of a chain that some hidden mixes, in whole sleeves, would serve.

    Each store wants 1 to 4 cartons of every hidden mix, give or take a unit of each flavor, and
    accepts `slack` units over or under.
    """
    r = random.Random(1)
    hidden = [[r.randrange(flavors) for _ in range(24 // sleeve)] for _ in range(mixes)]
    rows = [HEADER]
    for s in range(stores):
        sent = sum((mix * r.randint(1, 4) for mix in hidden), [])
        for f in range(flavors):
            rows.append(row(f"S{s}", f, max(0, sleeve * sent.count(f) + r.randint(-1, 1)), slack))
    return {"stores.csv": rows}


def kiosk_chain(stores, flavors, mixes, kiosks, slack):
    """Returns the files of a chain whose current mixes suit all but a few kiosks.

    Each store has no limits, and wants 0 to 3 cartons of every current mix, give or take a unit of
    each flavor. Each kiosk wants one carton of a mix of its own, and accepts `slack` units over or
    under.
    """
    r = random.Random(1)

    def mix():
        return r.choices(range(flavors), [r.random() ** 2 for _ in range(flavors)], k=24)

    today = [mix() for _ in range(mixes)]
    rows = [HEADER]
    for s in range(stores):
        sent = sum((m * r.randint(0, 3) for m in today), [])
        rows += [row(f"S{s}", f, max(0, sent.count(f) + r.randint(-1, 1))) for f in range(flavors)]
    for k in range(kiosks):
        own = mix()
        rows += [row(f"K{k}", f, own.count(f), slack) for f in range(flavors)]
    current = [f"C{c},F{f},{m.count(f)}\n" for c, m in enumerate(today) for f in range(flavors)]
    return {"stores.csv": rows, "current.csv": ["mix,flavor,units\n"] + current}


def run(files, options):
    """Returns the new mixes' unserved stores and units off, and the seconds that the run took."""
    program = os.path.abspath(os.environ.get("PROGRAM", "tmp/main"))
    with tempfile.TemporaryDirectory() as folder:
        for name, rows in files.items():
            with open(os.path.join(folder, name), "w") as file:
                file.writelines(rows)
        started = time.monotonic()
        command = [program, "stores.csv", "--size", "24", *options.split()]
        report = subprocess.check_output(command, cwd=folder, text=True)
        seconds = time.monotonic() - started
    score = next(line.split() for line in report.splitlines() if line.startswith("New "))
    return int(score[1]), int(score[2]), seconds
