#!/usr/bin/env python3
"""Runs the built program several times on one network, and compares the reports byte for byte.

Each run is a new process, so this would show a tie that's broken by a hash's seed or an address.
"""
import random

from harness import read_report, run

SIDE, HAZARDS, CIRCUITS = 6, 8, 150
rng = random.Random(1)

# A crowded grid whose links are all alike, so that nearly every choice is a tie.
sites = [f"s{x}.{y}" for x in range(SIDE) for y in range(SIDE)]
lines = [f"hazard h{i}" for i in range(HAZARDS)] + [f"site {name}" for name in sites]
for x in range(SIDE):
    for y in range(SIDE - 1):
        for a, b in (f"s{x}.{y}", f"s{x}.{y + 1}"), (f"s{y}.{x}", f"s{y + 1}.{x}"):
            through = f"through h{rng.randrange(HAZARDS)}" if rng.random() < 0.4 else ""
            lines.append(f"link {a}-{b} {a} {b} capacity 14 delay 1ms {through}")
for i in range(CIRCUITS):
    a, b = rng.sample(sites, 2)
    lines.append(f"circuit c{i} {a} {b} demand 1 max-delay 12ms")

network = "\n".join(lines)
with open("network", "w") as file:
    file.write(network)

for effort in "1", "200":
    first = run("", "--effort", effort, file="network")
    assert first.exit_code == 1
    assert {entry.status for entry in read_report(first.stdout).entries} == {"protected", "exposed", "unrouted"}
    for _ in range(3):
        assert run("", "--effort", effort, file="network") == first
    assert run(network, "--effort", effort) == first
    abroad = {"LC_ALL": "de_DE.UTF-8", "TZ": "Asia/Tokyo", "COLUMNS": "20"}
    assert run("", "--effort", effort, file="network", env=abroad) == first
