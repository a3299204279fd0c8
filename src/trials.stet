// Tries links at other capacities than the file's, as `--capacity LINK=UNITS` asks.
import ./network { Network, Units }
import ./parse
import ./wording

// The units to try, by the name of the link.
pub type Capacities = Map<Text, Units>

pub data Trial { link: Text, capacity: Units, in_file: Units }

pub type Problem =
  | wrong_form(option: Text)
  | bad_units(link: Text, parse.Problem)
  | tried_twice(link: Text)
  | undeclared(link: Text)

pub fn Problem.message(self) -> Text {
  match self {
    :wrong_form(option) => "expected LINK=UNITS, but found '{option}'"
    :bad_units(link, problem) => "for link '{link}', {problem.message()}"
    :tried_twice(link) => "link '{link}' is given twice"
    :undeclared(link) => "no link named '{link}' is declared in the file"
  }
}

pub fn read_capacities(options: [Text]) -> Capacities {
  // Each option is there, and nothing else is.
  claim if succeeds { wording.asks_for(options, result) }

  var capacities = Capacities()
  for option in options {
    (link, units) = read_option(option)
    if capacities.has(link) { fail Problem.tried_twice(link) }
    capacities[link] = units
  }

  capacities
}

fn read_option(option: Str) -> (Text, Units) {
  claim if succeeds { wording.is_capacity(option, result.0, result.1) }

  (link, some(word)) = option.cut_last('=') else fail Problem.wrong_form(option)
  units = parse.read_units(word, least: 0) catch problem { fail Problem.bad_units(link, problem) }
  (link, units)
}

// The network as it would be if its links' lines had these capacities.
pub fn apply(network: Network, capacities: Capacities) -> Network {
  claim fails == any name, _ in capacities { not network.links.any(link => link.name == name) }
  claim if succeeds { wording.has_capacities(network, capacities, result) }

  declared = Set.of(network.links.map(link => link.name))
  for name, _ in capacities {
    if not declared.has(name) { fail Problem.undeclared(name) }
  }

  var tried = copy network
  for edit link in tried.links {
    if capacities.get(link.name) is some(units) { link.capacity = units }
  }

  tried
}

pub fn list(network: Network, capacities: Capacities) -> List<Trial> {
  // There's one for each link that's named, in the file's order.
  spec named = network.links.filter(link => capacities.has(link.name))
  claim result.size == named.size
  claim every i, link in named {
    result[i] == Trial { link: link.name, capacity: capacities[link.name], in_file: link.capacity }
  }

  network.links.filter_map(link => {
    Trial { link: link.name, capacity: try capacities.get(link.name), in_file: link.capacity }
  })
}
