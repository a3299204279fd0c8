#!/usr/bin/env python3
"""Plans 1,000 circuits on 484 sites with the built program, where each link is leased from one of 8
carriers, and there's ample capacity.

Hazards that widespread make most branches of a search meet the same conflicts. The time limit fails
a search that works them out again for each branch, and the counts fail one that saves time by
settling for less safe pairs.
"""
import random

from harness import count, output_for, read_report, shared_hazards

SIDE, CARRIERS, CIRCUITS = 22, 8, 1000
rng = random.Random(1)

# A grid of streets, with some diagonals and shared ducts.
places = [(x, y) for x in range(SIDE) for y in range(SIDE)]
sites = [f"s{x}.{y}" for x, y in places]
lines = [f"hazard k{i}" for i in range(CARRIERS)] + [f"hazard d{x}.{y}" for x, y in places]
lines += [f"site {name}" for name in sites]
for x, y in places:
    for x2, y2 in (x + 1, y), (x, y + 1), (x + 1, y + 1):
        if max(x2, y2) == SIDE or (x2 > x and y2 > y and rng.random() > 0.3):
            continue
        hazards = f"k{rng.randrange(CARRIERS)}" + (f" d{x}.{y}" if rng.random() < 0.3 else "")
        delay = rng.randint(100, 500) / 1000
        lines.append(f"link l{len(lines)} s{x}.{y} s{x2}.{y2} capacity 1000000 delay {delay}ms through {hazards}")
for i in range(CIRCUITS):
    a, b = rng.sample(sites, 2)
    demand, max_delay = rng.choice([1, 1, 4, 10]), SIDE * rng.choice([5, 8, 20]) / 10
    lines.append(f"circuit c{i} {a} {b} demand {demand} max-delay {max_delay}ms")

report = read_report(output_for("\n".join(lines), timeout=100))
protected = count(report, "protected")
shared = sum(len(shared_hazards(entry)) for entry in report.entries)
print(protected, "protected, with", shared, "hazards shared")
assert len(report.entries) == CIRCUITS and count(report, "unrouted") == 0
assert protected >= 916 and shared <= 87
