// A slow and obvious version of the spec, for the tests to compare with. It calls nothing of the
// planner's or the audit's.
import ./network { Circuit, HazardId, LinkId, Network, Path }

pub fn delay_of(network: Network, path: Path) -> Int {
  path.links.sum(id => network.links[id].delay.units)
}

// Every path with no loop that joins the circuit's ends within its delay limit.
pub fn all_paths(network: Network, circuit: Circuit) -> List<Path> {
  var found = List<Path>(), unfinished: List<Path> = [Path { sites: [circuit.from], links: [] }]
  while unfinished.pop() is some(path) {
    here = path.sites[path.links.size]
    if here == circuit.to {
      found.push(path)
      continue
    }

    for id: LinkId, link in network.links {
      next = if link.from == here {
        link.to
      } else if link.to == here {
        link.from
      } else {
        continue
      }

      if not path.sites.has(next) {
        unfinished.push(Path { sites: path.sites + [next], links: path.links + [id] })
      }
    }
  }

  found.filter(path => delay_of(network, path) <= circuit.max_delay.units)
}

pub data Pair { demand: Int, working: Path, backup: Path }

// A circuit that keeps no backup needs only its working path.
pub fn kept_pairs(network: Network) -> List<Pair> {
  network.circuits.filter_map(circuit => {
    kept = try circuit.kept
    Pair { demand: circuit.demand, working: kept.working, backup: kept.backup else kept.working }
  })
}

fn is_struck(network: Network, path: Path, hazard: HazardId, margin: Int) -> Bool {
  path.links.any(id => network.links[id].hazards.has(hazard))
    or path.sites[margin..path.sites.size - margin].any(id => network.sites[id].hazards.has(hazard))
}

pub fn shared_count(network: Network, one: Path, other: Path) -> Int {
  var count = 0
  for hazard: HazardId, _ in network.hazards {
    if is_struck(network, one, hazard, margin: 1) and is_struck(network, other, hazard, margin: 1) {
      count += 1
    }
  }

  count
}

// Strikes each hazard in turn, and returns the most that each link has to hold.
pub fn peak_loads(network: Network, pairs: [Pair]) -> List<Int> {
  var peaks = List.filled(network.links.size, 0)
  for hazard: HazardId, _ in network.hazards {
    var loads = List.filled(network.links.size, 0)
    for pair in pairs {
      var used = Set.of(pair.working.links)
      if is_struck(network, pair.working, hazard, margin: 0)
          and not is_struck(network, pair.backup, hazard, margin: 0) {
        used.extend(pair.backup.links)
      }

      for link in used { loads[Int(link)] += pair.demand }
    }

    for i, load in loads { peaks[i] = max(peaks[i], load) }
  }

  peaks
}

pub fn fits(network: Network, pairs: [Pair]) -> Bool {
  for i, peak in peak_loads(network, pairs) {
    if peak > network.links[i].capacity { return false }
  }

  true
}

// The fewest hazards that any two paths share, if they have to fit beside the other pairs. It's
// none if not even one path fits. Paths that the circuit keeps are the only ones that it may use.
pub fn fewest_shared(network: Network, circuit: Circuit, others: [Pair]) -> Int? {
  var fewest: Int? = none
  paths = all_paths(network, circuit)
  for working in paths {
    if circuit.kept is some(kept) and kept.working != working { continue }
    for backup in paths {
      if circuit.kept?.backup is some(kept) and kept != backup { continue }
      count = shared_count(network, working, backup)
      if fewest is some(known) and known <= count { continue }
      if fits(network, others + [Pair { demand: circuit.demand, working, backup }]) {
        fewest = count
      }
    }
  }

  fewest
}
