#!/usr/bin/env python3
"""Plans a large, crowded network with the built program, and checks the report as it's printed.

It reads the paths back from the text, strikes every hazard in turn, and adds the traffic up again.
To try another size: large.py SIDE CIRCUITS CAPACITY, with the program's path in $PROGRAM.
"""
import os
import random
import re
import subprocess
import sys
from collections import Counter, defaultdict, namedtuple
from decimal import Decimal

Link = namedtuple("Link", "ends delay hazards")
Circuit = namedtuple("Circuit", "ends demand max_delay")
Path = namedtuple("Path", "links between anywhere")

side, circuit_count, capacity = map(int, sys.argv[1:] or (16, 1000, 220))
rng = random.Random(1)

# A grid of streets with rivers, shared ducts, flood zones and a few gaps.
sites = {
    f"s{x}.{y}": {f"zone{x // 4}.{y // 4}"} if rng.random() < 0.05 else set()
    for x in range(side)
    for y in range(side)
}
links = {}
for x in range(side):
    for y in range(side):
        for x2, y2 in (x + 1, y), (x, y + 1):
            if max(x2, y2) == side or rng.random() < 0.08:
                continue
            chances = {f"duct{x}.{y}": 0.2, f"duct{x2}.{y2}": 0.2, f"zone{x // 4}.{y // 4}": 0.1}
            hazards = {name for name, chance in chances.items() if rng.random() < chance}
            if x2 > x and x % 7 == 3:
                hazards.add(f"bridge{x}.{y // 4}")
            delay = Decimal(rng.randint(100, 500)) / 1000
            links[f"l{len(links)}"] = Link((f"s{x}.{y}", f"s{x2}.{y2}"), delay, hazards)

circuits = {}
for i in range(circuit_count):
    max_delay = Decimal(side * rng.choice([3, 5, 8, 20])) / 10
    circuits[f"c{i}"] = Circuit(rng.sample(list(sites), 2), rng.choice([1, 1, 4, 10]), max_delay)


def listing(word, hazards):
    return " ".join([word, *sorted(hazards)]) if hazards else ""


listed = set().union(*sites.values(), *(link.hazards for link in links.values()))
lines = [f"hazard {name}" for name in sorted(listed)]
lines += [f"site {name} {listing('in', hazards)}" for name, hazards in sites.items()]
for name, ((a, b), delay, hazards) in links.items():
    lines.append(f"link {name} {a} {b} capacity {capacity} delay {delay}ms {listing('through', hazards)}")
for name, ((a, b), demand, max_delay) in circuits.items():
    lines.append(f"circuit {name} {a} {b} demand {demand} max-delay {max_delay}ms")

run = subprocess.run(
    [os.environ["PROGRAM"], "-"], input="\n".join(lines), capture_output=True, text=True, timeout=300
)
assert (run.returncode, run.stderr) == (1, ""), (run.returncode, run.stderr)
summary, *sections, link_table, hazard_table = run.stdout.split("\n\n")


def read_path(text, circuit):
    hops, delay = re.fullmatch(r"(.*)  \((.*)ms\)", text).groups()
    words = re.split(r" -\[|\]- ", hops)
    stops, used = words[::2], words[1::2]
    assert [stops[0], stops[-1]] == circuit.ends, text
    assert all(set(links[name].ends) == set(stops[i : i + 2]) for i, name in enumerate(used)), text
    assert sum(links[name].delay for name in used) == Decimal(delay) <= circuit.max_delay, text

    def met(at):
        return set().union(
            *({f"link {name}"} | links[name].hazards for name in used),
            *({f"site {name}"} | sites[name] for name in at),
        )

    return Path(set(used), met(stops[1:-1]), met(stops))


statuses, working_units, unpooled = Counter(), Counter(), 0
moved, exposed = defaultdict(Counter), defaultdict(list)
assert len(sections) == len(circuits)
for section, (name, circuit) in zip(sections, circuits.items()):
    heading, *rest = section.splitlines()
    details = {line[:9].strip(): line[11:] for line in rest}
    status = "unrouted"
    if "working" in details:
        working = read_path(details["working"], circuit)
        backup = working if details["backup"] == "none" else read_path(details["backup"], circuit)
        shared = working.between & backup.between
        assert shared == set(details["shares"].split(", ") if "shares" in details else []), section
        status = "exposed" if shared else "protected"
        for hazard in shared:
            exposed[hazard].append(name)
        for link in working.links:
            working_units[link] += circuit.demand
        for link in backup.links - working.links:
            unpooled += circuit.demand
            for hazard in working.anywhere - backup.anywhere:
                moved[link][hazard] += circuit.demand
    assert heading == f"circuit {name}: {status}", section
    assert ("because" in details) == (status != "protected"), section
    statuses[status] += 1

spare_units = {name: max(moved[name].values(), default=0) for name in links}
rows = [row.split(maxsplit=5) for row in link_table.splitlines()[1:]]
assert [row[0] for row in rows] == list(links)
for name, *cells in rows:
    free = capacity - working_units[name] - spare_units[name]
    assert free >= 0, name
    assert list(map(int, cells[:4])) == [capacity, working_units[name], spare_units[name], free], name
    assert spare_units[name] == (moved[name][cells[4]] if cells[4:] else 0), name

rows = [re.split(r"  +", row) for row in hazard_table.splitlines()[1:]]
assert {hazard: names.split(", ") for hazard, names in rows} == exposed

spare = sum(spare_units.values())
assert summary.splitlines() == [
    "Circuits: {protected} protected, {exposed} exposed, {unrouted} unrouted".format_map(statuses),
    f"Units reserved: {sum(working_units.values())} working, {spare} spare ({unpooled} without pooling)",
]
print(summary)

# A plan that routed nothing, or pooled nothing, would pass all of the above.
if not sys.argv[1:]:
    assert statuses["protected"] >= 750 and spare < unpooled / 2, summary
