// Helpers that make networks for the tests, and let them write paths by name.
import random
import ./model
import ./network { HazardId, Kept, LinkId, Network, Path, SiteId }
import ./parse

pub fn network_of(text: Str) -> Network {
  parse.read_network(text) catch bad { panic("line {bad.number}: {bad.problem.message()}") }
}

pub fn site_id(network: Network, name: Str) -> SiteId {
  SiteId(network.sites.find_where(site => site.name == name) else panic("no such site"))
}

pub fn link_id(network: Network, name: Str) -> LinkId {
  LinkId(network.links.find_where(link => link.name == name) else panic("no such link"))
}

// Finds a listed hazard, or else a site's or a link's own.
pub fn hazard_id(network: Network, name: Str) -> HazardId {
  position = network.hazards.find(:listed(name))
    else network.hazards.find(:site(name))
    else network.hazards.find(:link(name))
    else panic("no such hazard")
  HazardId(position)
}

// Reads sites and links in turn, as in "a ab b bc c".
pub fn path_of(network: Network, text: Str) -> Path {
  var path = Path { sites: [], links: [] }
  for i, name in text.words().list() {
    if i % 2 == 0 {
      path.sites.push(site_id(network, name))
    } else {
      path.links.push(link_id(network, name))
    }
  }

  path
}

// Enough that no search on a drawn network gives up.
pub const ample = 10_000

// The quickest link shares a hazard with each of the other two, so one try can't protect a circuit.
pub fn trap_layout(quick_capacity: Int = 1, under_delay: Str = "2ms") -> Text {
  """
    hazard bridge
    hazard tunnel
    site a
    site b
    link quick a b capacity {quick_capacity} delay 1ms through bridge tunnel
    link over a b capacity 1 delay 2ms through bridge
    link under a b capacity 1 delay {under_delay} through tunnel
    """
}

pub fn trap_file(under_delay: Str = "2ms") -> Text {
  "{trap_layout(under_delay: under_delay)}\ncircuit bank a b demand 1 max-delay 2ms"
}

// A small and crowded network, where hazards, delay limits and capacity each often get in the way.
pub fn random_file(seed: Int) -> Text { draw_file(seed, max_capacity: 9, max_circuits: 6) }

// The same with more room and many more circuits, so that they often have to move for each other.
pub fn busy_file(seed: Int) -> Text { draw_file(seed, max_capacity: 16, max_circuits: 30) }

pub fn random_network(seed: Int) -> Network { network_of(random_file(seed)) }

pub fn busy_network(seed: Int) -> Network { network_of(busy_file(seed)) }

// Each hazard runs through half of the links, so most circuits have to choose which ones to share.
pub fn tangled_network(seed: Int) -> Network {
  network_of(draw_file(seed, max_capacity: 16, max_circuits: 15, spread: 0.5))
}

// A few links between the same two sites, so that every move frees room that others want.
pub fn bundle_network(seed: Int) -> Network {
  var rng = random.new(seed), text = "site a\nsite b\n"
  for i in 0..rng.between(3, 5) {
    text.add("link l{i} a b capacity {rng.between(2, 12)} delay {rng.between(1, 4)}ms\n")
  }

  for i in 0..rng.between(4, 12) {
    text.add("circuit c{i} a b demand {rng.between(1, 5)} max-delay {rng.between(2, 9)}ms\n")
  }

  network_of(text)
}

// Gives about half of the circuits a kept working path, and half of those a backup. They may be
// any paths that are in time, whether or not they fit.
pub fn with_any_paths_kept(take network: Network, seed: Int) -> Network {
  var rng = random.new(seed)
  for i in 0..network.circuits.size {
    if rng.chance(0.5) { continue }
    var paths = model.all_paths(network, network.circuits[i])
    rng.shuffle(edit paths)
    working = paths.pop() else continue
    network.circuits[i].kept = Kept {
      working,
      backup: if rng.chance(0.5) { paths.pop() } else { none },
    }
  }

  network
}

// The same, less the kept paths that don't fit beside those of the circuits above.
pub fn with_paths_kept(network: Network, seed: Int) -> Network {
  var fitting = copy network
  for i, circuit in with_any_paths_kept(network, seed).circuits {
    fitting.circuits[i] = circuit
    if not model.fits(fitting, model.kept_pairs(fitting)) { fitting.circuits[i].kept = none }
  }

  fitting
}

pub fn busy_with_kept(seed: Int) -> Network { with_paths_kept(busy_network(seed), seed) }

fn draw_file(seed: Int, max_capacity: Int, max_circuits: Int, spread: F64 = 0.2) -> Text {
  var rng = random.new(seed), text = ""
  site_count = rng.between(2, 6)
  hazard_count = rng.between(0, 5)
  for i in 0..hazard_count { text.add("hazard h{i}\n") }
  for i in 0..site_count {
    text.add("site s{i} {some_hazards(edit rng, "in", hazard_count, 0.08)}\n")
  }

  for i in 0..rng.between(site_count, 2 * site_count + 1) {
    text.add("link l{i} {two_sites(edit rng, site_count)} capacity {rng.between(0, max_capacity)}")
    text.add(
      " delay {rng.between(0, 4)}ms {some_hazards(edit rng, "through", hazard_count, spread)}\n"
    )
  }

  for i in 0..rng.between(1, max_circuits) {
    text.add("circuit c{i} {two_sites(edit rng, site_count)} demand {rng.between(1, 3)}")
    text.add(" max-delay {rng.between(2, 12)}ms\n")
  }

  text
}

fn two_sites(edit rng: random.Rng, count: Int) -> Text {
  one = rng.below(count)
  "s{one} s{(one + rng.between(1, count - 1)) % count}"
}

fn some_hazards(edit rng: random.Rng, word: Str, count: Int, chance: F64) -> Text {
  var names = ""
  for i in 0..count {
    if rng.chance(chance) { names.add(" h{i}") }
  }

  if names.is_empty() { "" } else { "{word}{names}" }
}
