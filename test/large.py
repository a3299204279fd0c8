#!/usr/bin/env python3
"""Plans a large, crowded network with the built program, and checks the report as it's printed.

It reads the paths back from the text, strikes every hazard in turn, and adds the traffic up again.
Then it records the plan, changes the file around it, and checks that no kept path has moved.
To try another size: large.py SIDE CIRCUITS CAPACITY, with the program's path in $PROGRAM.
"""
import random
import re
import sys
from collections import Counter, defaultdict, namedtuple
from decimal import Decimal

from harness import count, output_for, read_report, run, shared_hazards

TIMEOUT = 600

# Every link has the same capacity. `kept_lines` is text that goes at the end of the file.
Network = namedtuple("Network", "sites links circuits capacity kept_lines")
Link = namedtuple("Link", "ends delay hazards")
Circuit = namedtuple("Circuit", "ends demand max_delay")
Path = namedtuple("Path", "links between anywhere in_order")

# `pooled_share` is the share of spare that pooling leaves, and `path_lines` would keep each path.
Plan = namedtuple("Plan", "protected pooled_share path_lines")


def draw_network(rng, side, circuit_count, capacity):
    """A grid of streets with rivers, shared ducts, flood zones and a few gaps."""
    sites = {
        f"s{x}.{y}": {f"zone{x // 4}.{y // 4}"} if rng.random() < 0.05 else set()
        for x in range(side)
        for y in range(side)
    }
    links = {}
    for x in range(side):
        for y in range(side):
            for x2, y2 in (x + 1, y), (x, y + 1):
                if max(x2, y2) == side or rng.random() < 0.08:
                    continue
                chances = {f"duct{x}.{y}": 0.2, f"duct{x2}.{y2}": 0.2, f"zone{x // 4}.{y // 4}": 0.1}
                hazards = {name for name, chance in chances.items() if rng.random() < chance}
                if x2 > x and x % 7 == 3:
                    hazards.add(f"bridge{x}.{y // 4}")
                delay = Decimal(rng.randint(100, 500)) / 1000
                links[f"l{len(links)}"] = Link((f"s{x}.{y}", f"s{x2}.{y2}"), delay, hazards)

    circuits = {}
    for i in range(circuit_count):
        max_delay = Decimal(side * rng.choice([3, 5, 8, 20])) / 10
        circuits[f"c{i}"] = Circuit(rng.sample(list(sites), 2), rng.choice([1, 1, 4, 10]), max_delay)
    return Network(sites, links, circuits, capacity, kept_lines="")


def listing(word, hazards):
    return " ".join([word, *sorted(hazards)]) if hazards else ""


def file_for(network):
    sites, links, circuits, capacity, kept_lines = network
    listed = set().union(*sites.values(), *(link.hazards for link in links.values()))
    lines = [f"hazard {name}" for name in sorted(listed)]
    lines += [f"site {name} {listing('in', hazards)}" for name, hazards in sites.items()]
    for name, ((a, b), delay, hazards) in links.items():
        lines.append(f"link {name} {a} {b} capacity {capacity} delay {delay}ms {listing('through', hazards)}")
    for name, ((a, b), demand, max_delay) in circuits.items():
        lines.append(f"circuit {name} {a} {b} demand {demand} max-delay {max_delay}ms")
    return "\n".join(lines) + kept_lines


def printed(network, *options):
    return output_for(file_for(network), *options, timeout=TIMEOUT)


def read_path(network, circuit, text):
    sites, links = network.sites, network.links
    hops, delay = re.fullmatch(r"(.*)  \((.*)ms\)", text).groups()
    words = re.split(r" -\[|\]- ", hops)
    stops, used = words[::2], words[1::2]
    assert [stops[0], stops[-1]] == circuit.ends, text
    assert all(set(links[name].ends) == set(stops[i : i + 2]) for i, name in enumerate(used)), text
    assert sum(links[name].delay for name in used) == Decimal(delay) <= circuit.max_delay, text

    def met(at):
        return set().union(
            *({f"link {name}"} | links[name].hazards for name in used),
            *({f"site {name}"} | sites[name] for name in at),
        )

    return Path(set(used), met(stops[1:-1]), met(stops), used)


def check_report(network):
    """Plans the network, checks all that the report says, and returns the plan."""
    report, capacity = read_report(printed(network)), network.capacity
    assert [entry.name for entry in report.entries] == list(network.circuits)

    path_lines, working_units, unpooled = [], Counter(), 0
    moved, exposed = defaultdict(Counter), defaultdict(list)
    for entry in report.entries:
        circuit, details, status = network.circuits[entry.name], entry.details, "unrouted"
        if "working" in details:
            working = read_path(network, circuit, details["working"])
            backup = working if details["backup"] == "none" else read_path(network, circuit, details["backup"])
            path_lines.append(" ".join(["working", entry.name, *working.in_order]))
            if backup != working:
                path_lines.append(" ".join(["backup", entry.name, *backup.in_order]))
            shared = working.between & backup.between
            assert shared == set(shared_hazards(entry)), entry
            status = "exposed" if shared else "protected"
            for hazard in shared:
                exposed[hazard].append(entry.name)
            for link in working.links:
                working_units[link] += circuit.demand
            for link in backup.links - working.links:
                unpooled += circuit.demand
                for hazard in working.anywhere - backup.anywhere:
                    moved[link][hazard] += circuit.demand
        assert entry.status == status, entry
        assert ("because" in details) == (status != "protected"), entry

    spare_units = {name: max(moved[name].values(), default=0) for name in network.links}
    assert [row[0] for row in report.link_rows] == list(network.links)
    for name, *cells in report.link_rows:
        free = capacity - working_units[name] - spare_units[name]
        assert free >= 0, name
        assert list(map(int, cells[:4])) == [capacity, working_units[name], spare_units[name], free], name
        assert spare_units[name] == (moved[name][cells[4]] if cells[4:] else 0), name

    assert {hazard: names.split(", ") for hazard, names in report.hazard_rows} == exposed

    spare = sum(spare_units.values())
    counts = [f"{count(report, status)} {status}" for status in ("protected", "exposed", "unrouted")]
    assert report.summary == [
        f"Circuits: {', '.join(counts)}",
        f"Units reserved: {sum(working_units.values())} working, {spare} spare ({unpooled} without pooling)",
    ]
    print(*report.summary, sep="\n")
    return Plan(count(report, "protected"), spare / unpooled, path_lines)


def check_recording(network, plan):
    """Returns the network with its plan recorded."""
    recorded = network._replace(kept_lines=printed(network, "--paths"))
    assert recorded.kept_lines == "\n" + "".join(f"{line}\n" for line in plan.path_lines)
    assert set(check_report(recorded).path_lines) >= set(plan.path_lines)
    return recorded


def check_overfull_links(recorded, plan):
    """With no capacity, each link is overfull, and its line is whole however many circuits it names."""
    refused = run(file_for(recorded._replace(capacity=0)), timeout=TIMEOUT)
    assert (refused.exit_code, refused.stdout) == (2, "")
    messages = {line.split()[2]: line for line in refused.stderr.splitlines()}
    for keyword, name, *used in map(str.split, plan.path_lines):
        if keyword == "working":
            for link in used:
                assert name in re.search(r"working \((.*?)\)", messages[link])[1].split(", "), messages[link]


def check_trying_every_link(recorded):
    """Trying each link of an overfull file at its old capacity gives the old report, and says so."""
    links, capacity = recorded.links, recorded.capacity
    trials = [word for name in reversed(links) for word in ("--capacity", f"{name}={capacity}")]
    expected = printed(recorded).splitlines()
    expected[2:2] = [f"Trying link {name} at capacity {capacity}, where the file has 0" for name in links]
    assert printed(recorded._replace(capacity=0), *trials).splitlines() == expected


def check_later_changes(rng, network, plan):
    """Returns the plan after a duct is found under some links, and all are made larger.

    New orders go in above the circuits that are in service, and a tenth of those lose their backup lines.
    """
    links = dict(network.links)
    for name in rng.sample(list(links), 20):
        links[name] = links[name]._replace(hazards=links[name].hazards | {"new-duct"})
    orders = {f"new-{name}": circuit for name, circuit in list(network.circuits.items())[:50]}
    kept = [line for line in plan.path_lines if line.startswith("working") or rng.random() < 0.9]
    changed = Network(network.sites, links, orders | network.circuits, network.capacity * 10, "\n" + "\n".join(kept))
    later = check_report(changed)
    assert set(later.path_lines) >= set(kept)
    return later


def main(size):
    rng = random.Random(1)
    network = draw_network(rng, *map(int, size or (16, 1000, 220)))
    plan = check_report(network)
    recorded = check_recording(network, plan)
    check_overfull_links(recorded, plan)
    check_trying_every_link(recorded)
    later = check_later_changes(rng, network, plan)

    if not size:
        # A plan that routed nothing, or pooled nothing, would pass all of the above.
        assert plan.protected >= 750 and plan.pooled_share < 1 / 2
        assert later.protected < plan.protected, "the duct exposes circuits, since they can't move"


main(sys.argv[1:])
