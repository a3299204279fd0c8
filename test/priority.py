#!/usr/bin/env python3
"""Plans crowded networks of 40 sites with the built program, adding 120 circuits one at a time.

No circuit's printed status may ever get worse, and in the end none may do better beside just the
paths of those above it. To try more networks: priority.py COUNT, with the program's path in
$PROGRAM.
"""
import random
import sys

from harness import output_for, read_report

SITES, HAZARDS, CIRCUITS = 40, 20, 120
WORST_FIRST = ["unrouted", "exposed", "protected"]


def draw_layout(rng):
    """A ring with as many chords, on links that are too small for all the circuits."""
    lines = [f"hazard h{i}" for i in range(HAZARDS)] + [f"site s{i}" for i in range(SITES)]
    ring = [(i, (i + 1) % SITES) for i in range(SITES)]
    chords = [rng.sample(range(SITES), 2) for _ in range(SITES)]
    for i, (a, b) in enumerate(ring + chords):
        through = f"through h{rng.randrange(HAZARDS)}" if rng.random() < 0.5 else ""
        capacity, delay = rng.randint(20, 60), rng.randint(1, 4)
        lines.append(f"link l{i} s{a} s{b} capacity {capacity} delay {delay}ms {through}")
    return lines


def draw_circuit(rng, name):
    a, b = rng.sample(range(SITES), 2)
    return f"circuit {name} s{a} s{b} demand {rng.randint(1, 10)} max-delay {rng.randint(10, 30)}ms"


def entries_for(lines):
    return read_report(output_for("\n".join(lines), exit_codes=(0, 1))).entries


def statuses_for(lines):
    return {entry.name: entry.status for entry in entries_for(lines)}


def check_none_passed_over(lines):
    """Ends the file at each unprotected circuit, and keeps the paths of those above it."""
    layout, circuits = lines[:-CIRCUITS], lines[-CIRCUITS:]
    paths = output_for("\n".join(lines), "--paths").splitlines()[1:]
    above = []
    for circuit, (name, status, details) in zip(circuits, entries_for(lines)):
        if status != "protected" and "gave up" not in details["because"]:
            alone = statuses_for(layout + above + [circuit])[name]
            assert WORST_FIRST.index(alone) <= WORST_FIRST.index(status), (name, status, alone)
        if status != "unrouted":
            above += [circuit] + [line for line in paths if line.split()[1] == name]


for seed in range(int(sys.argv[1]) if sys.argv[1:] else 3):
    rng = random.Random(seed)
    lines, before = draw_layout(rng), {}
    for i in range(CIRCUITS):
        lines.append(draw_circuit(rng, f"c{i}"))
        after = statuses_for(lines)
        assert len(after) == i + 1
        for name, status in before.items():
            assert WORST_FIRST.index(after[name]) >= WORST_FIRST.index(status), (
                f"network {seed}: adding c{i} took {name} from {status} to {after[name]}"
            )
        before = after

    check_none_passed_over(lines)

    # A network with room for all, or a plan that protected none, would pass the above.
    protected = list(before.values()).count("protected")
    assert CIRCUITS / 2 < protected < CIRCUITS, (seed, protected)
