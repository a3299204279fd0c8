// A slow and obvious version of the spec, for the tests to compare with. It calls nothing of the
// planner's or the audit's.
import ./network { Circuit, LinkId, Network }
import ./plan { Path }

pub fn delay_of(network: Network, path: Path) -> Int {
  path.links.sum(id => network.links[id].delay.units)
}

// Every path with no loop that joins the circuit's ends within its delay limit.
pub fn all_paths(network: Network, circuit: Circuit) -> List<Path> {
  var found = List<Path>(), unfinished: List<Path> = [Path { sites: [circuit.from], links: [] }]
  while unfinished.pop() is some(path) {
    here = path.sites[path.links.size]
    if here == circuit.to {
      found.push(path)
      continue
    }

    for id: LinkId, link in network.links {
      next = if link.from == here {
        link.to
      } else if link.to == here {
        link.from
      } else {
        continue
      }

      if not path.sites.has(next) {
        unfinished.push(Path { sites: path.sites + [next], links: path.links + [id] })
      }
    }
  }

  found.filter(path => delay_of(network, path) <= circuit.max_delay.units)
}
