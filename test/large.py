#!/usr/bin/env python3
"""Plans a large, crowded network with the built program, and checks the report as it's printed.

It reads the paths back from the text, strikes every hazard in turn, and adds the traffic up again.
Then it records the plan, changes the file around it, and checks that no kept path has moved.
To try another size: large.py SIDE CIRCUITS CAPACITY, with the program's path in $PROGRAM.
"""
import os
import random
import re
import subprocess
import sys
from collections import Counter, defaultdict, namedtuple
from decimal import Decimal

Link = namedtuple("Link", "ends delay hazards")
Circuit = namedtuple("Circuit", "ends demand max_delay")
Path = namedtuple("Path", "links between anywhere in_order")

side, circuit_count, capacity = map(int, sys.argv[1:] or (16, 1000, 220))
rng = random.Random(1)

# A grid of streets with rivers, shared ducts, flood zones and a few gaps.
sites = {
    f"s{x}.{y}": {f"zone{x // 4}.{y // 4}"} if rng.random() < 0.05 else set()
    for x in range(side)
    for y in range(side)
}
links = {}
for x in range(side):
    for y in range(side):
        for x2, y2 in (x + 1, y), (x, y + 1):
            if max(x2, y2) == side or rng.random() < 0.08:
                continue
            chances = {f"duct{x}.{y}": 0.2, f"duct{x2}.{y2}": 0.2, f"zone{x // 4}.{y // 4}": 0.1}
            hazards = {name for name, chance in chances.items() if rng.random() < chance}
            if x2 > x and x % 7 == 3:
                hazards.add(f"bridge{x}.{y // 4}")
            delay = Decimal(rng.randint(100, 500)) / 1000
            links[f"l{len(links)}"] = Link((f"s{x}.{y}", f"s{x2}.{y2}"), delay, hazards)

circuits = {}
for i in range(circuit_count):
    max_delay = Decimal(side * rng.choice([3, 5, 8, 20])) / 10
    circuits[f"c{i}"] = Circuit(rng.sample(list(sites), 2), rng.choice([1, 1, 4, 10]), max_delay)


def listing(word, hazards):
    return " ".join([word, *sorted(hazards)]) if hazards else ""


def run(capacity, kept_lines="", *options):
    listed = set().union(*sites.values(), *(link.hazards for link in links.values()))
    lines = [f"hazard {name}" for name in sorted(listed)]
    lines += [f"site {name} {listing('in', hazards)}" for name, hazards in sites.items()]
    for name, ((a, b), delay, hazards) in links.items():
        lines.append(f"link {name} {a} {b} capacity {capacity} delay {delay}ms {listing('through', hazards)}")
    for name, ((a, b), demand, max_delay) in circuits.items():
        lines.append(f"circuit {name} {a} {b} demand {demand} max-delay {max_delay}ms")
    command, text = [os.environ["PROGRAM"], "-", *options], "\n".join(lines) + kept_lines
    return subprocess.run(command, input=text, capture_output=True, text=True, timeout=600)


def read_path(text, circuit):
    hops, delay = re.fullmatch(r"(.*)  \((.*)ms\)", text).groups()
    words = re.split(r" -\[|\]- ", hops)
    stops, used = words[::2], words[1::2]
    assert [stops[0], stops[-1]] == circuit.ends, text
    assert all(set(links[name].ends) == set(stops[i : i + 2]) for i, name in enumerate(used)), text
    assert sum(links[name].delay for name in used) == Decimal(delay) <= circuit.max_delay, text

    def met(at):
        return set().union(
            *({f"link {name}"} | links[name].hazards for name in used),
            *({f"site {name}"} | sites[name] for name in at),
        )

    return Path(set(used), met(stops[1:-1]), met(stops), used)


def check_report(capacity, kept_lines=""):
    """Returns the number protected, the share of spare that pooling leaves, and each path's line."""
    result = run(capacity, kept_lines)
    assert (result.returncode, result.stderr) == (1, ""), (result.returncode, result.stderr)
    summary, *sections, link_table, hazard_table = result.stdout.split("\n\n")

    shown = []
    statuses, working_units, unpooled = Counter(), Counter(), 0
    moved, exposed = defaultdict(Counter), defaultdict(list)
    assert len(sections) == len(circuits)
    for section, (name, circuit) in zip(sections, circuits.items()):
        heading, *rest = section.splitlines()
        details = {line[:9].strip(): line[11:] for line in rest}
        status = "unrouted"
        if "working" in details:
            working = read_path(details["working"], circuit)
            backup = working if details["backup"] == "none" else read_path(details["backup"], circuit)
            shown.append(" ".join(["working", name, *working.in_order]))
            if backup != working:
                shown.append(" ".join(["backup", name, *backup.in_order]))
            shared = working.between & backup.between
            assert shared == set(details["shares"].split(", ") if "shares" in details else []), section
            status = "exposed" if shared else "protected"
            for hazard in shared:
                exposed[hazard].append(name)
            for link in working.links:
                working_units[link] += circuit.demand
            for link in backup.links - working.links:
                unpooled += circuit.demand
                for hazard in working.anywhere - backup.anywhere:
                    moved[link][hazard] += circuit.demand
        assert heading == f"circuit {name}: {status}", section
        assert ("because" in details) == (status != "protected"), section
        statuses[status] += 1

    spare_units = {name: max(moved[name].values(), default=0) for name in links}
    rows = [row.split(maxsplit=5) for row in link_table.splitlines()[1:]]
    assert [row[0] for row in rows] == list(links)
    for name, *cells in rows:
        free = capacity - working_units[name] - spare_units[name]
        assert free >= 0, name
        assert list(map(int, cells[:4])) == [capacity, working_units[name], spare_units[name], free], name
        assert spare_units[name] == (moved[name][cells[4]] if cells[4:] else 0), name

    rows = [re.split(r"  +", row) for row in hazard_table.splitlines()[1:]]
    assert {hazard: names.split(", ") for hazard, names in rows} == exposed

    spare = sum(spare_units.values())
    assert summary.splitlines() == [
        "Circuits: {protected} protected, {exposed} exposed, {unrouted} unrouted".format_map(statuses),
        f"Units reserved: {sum(working_units.values())} working, {spare} spare ({unpooled} without pooling)",
    ]
    print(summary)
    return statuses["protected"], spare / unpooled, shown


protected, pooled_share, shown = check_report(capacity)

# A plan that routed nothing, or pooled nothing, would pass all of the above.
if not sys.argv[1:]:
    assert protected >= 750 and pooled_share < 1 / 2

recorded = run(capacity, "", "--paths")
assert (recorded.returncode, recorded.stdout) == (1, "\n" + "".join(f"{line}\n" for line in shown))
assert set(check_report(capacity, recorded.stdout)[2]) >= set(shown)

# With no capacity, each link is overfull, and its line is whole however many circuits it names.
refused = run(0, recorded.stdout)
assert (refused.returncode, refused.stdout) == (2, "")
messages = {line.split()[2]: line for line in refused.stderr.splitlines()}
for keyword, name, *used in map(str.split, shown):
    if keyword == "working":
        for link in used:
            assert name in re.search(r"working \((.*?)\)", messages[link])[1].split(", "), messages[link]

# Trying every one of them at its old capacity gives the old file's report, and says so.
trials = [word for name in reversed(links) for word in ("--capacity", f"{name}={capacity}")]
expected = run(capacity, recorded.stdout).stdout.splitlines()
expected[2:2] = [f"Trying link {name} at capacity {capacity}, where the file has 0" for name in links]
tried = run(0, recorded.stdout, *trials)
assert (tried.returncode, tried.stdout.splitlines()) == (1, expected)

# A duct is found under some links, and all are made larger. New orders go in above the circuits
# that are in service, and a tenth of those lose their backup lines.
for name in rng.sample(list(links), 20):
    links[name].hazards.add("new-duct")
circuits = {f"new-{name}": circuits[name] for name in list(circuits)[:50]} | circuits
kept = [line for line in shown if line.startswith("working") or rng.random() < 0.9]
protected_now, _, shown_now = check_report(capacity * 10, "\n" + "\n".join(kept))
assert set(shown_now) >= set(kept)
if not sys.argv[1:]:
    assert protected_now < protected, "the duct exposes circuits, since they can't move"
