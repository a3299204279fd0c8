// What the words of a file and of `--capacity` mean, in the plainest terms. None of this is built
// into the program: parse.stet and trials.stet are proved against these definitions.
import unicode
import ./names
import ./network {
  Circuit, Hazard, HazardId, Link, LinkId, Milliseconds, Network, Path, Site, SiteId, Units,
}

// ## Lines and words

// Cutting text at its spaces is left to the library.
fn split_at_spaces(line: [u8]) -> List<Str>? { unicode.words(try line.trim_end().utf8()) }

// All but the comment. That's the whole line if its first word begins with #, and otherwise it
// starts at a word that's nothing but # signs.
pub spec fn words_on(line: [u8]) -> [Str] {
  if line.size > Size.max_items() { return [] }  // No file has such a line.
  words = split_at_spaces(line) else return []
  if words.size > 0 and words[0].starts_with("#") { return [] }
  words[..words.find_where(word => word.bytes.all(byte => byte == '#')) else words.size]
}

pub spec fn raw_lines(input: [u8]) -> [[u8]] {
  (input.strip_prefix("\u{feff}") else input).parts('\n')
}

pub spec fn lines_of(input: [u8]) -> [[Str]] { raw_lines(input).map(line => words_on(line)) }

// Any other line might hide words, or a second line, from `words_on`.
pub spec fn is_plain_text(line: [u8]) -> Bool {
  line.trim_end().utf8() is some(text)
    and (every c in text.chars { c == '\t' or not c.is_unsafe_to_print() })
}

pub spec fn has_no_stray_hash(words: [Str]) -> Bool {
  every word in words { not word.starts_with("#") }
}

pub spec fn begins_with(words: [Str], keyword: Str) -> Bool {
  words.size > 0 and words[0] == keyword
}

// What follows the keyword on each line of one kind, in the order that they're written.
pub spec fn lines_for(lines: [[Str]], keyword: Str) -> [[Str]] {
  lines.filter(words => begins_with(words, keyword)).map(words => words_from(words, 1))
}

pub spec fn words_from(words: [Str], start: Size) -> [Str] { words[min(start, words.size)..] }

// ## One line

pub spec fn is_time(word: Str, time: Milliseconds) -> Bool {
  word.strip_suffix("ms") is some(number)
    and number.size <= Size.max_items()
    and Milliseconds.read(number) == time
}

pub spec fn is_site_named(network: Network, id: SiteId, name: Str) -> Bool {
  network.sites.get(Int(id)) is some(site) and site.name == name
}

pub spec fn is_link_named(network: Network, id: LinkId, name: Str) -> Bool {
  network.links.get(Int(id)) is some(link) and link.name == name
}

pub spec fn is_hazard_named(network: Network, id: HazardId, name: Str) -> Bool {
  network.hazards.get(Int(id)) is some(:listed(listed)) and listed == name
}

// The ids are those of the named hazards, all of them and no others, and then the site's or the
// link's own.
pub spec fn is_exposure(network: Network, ids: [HazardId], names: [Str], own: Hazard) -> Bool {
  ids.size > 0
    and network.hazards.get(Int(ids[ids.size - 1])) == own
    and (every name in names {
      any id in ids { is_hazard_named(network, id, name) }
    })
    and (every i in 0..ids.size - 1 {
      any name in names { is_hazard_named(network, ids[i], name) }
    })
}

pub spec fn is_hazard(hazard: Hazard, words: [Str]) -> Bool {
  words.size == 1 and hazard is :listed(name) and name == words[0]
}

pub spec fn is_site(network: Network, site: Site, words: [Str]) -> Bool {
  (words.size == 1 or (words.size > 2 and words[1] == "in"))
    and site.name == words[0]
    and is_exposure(network, site.hazards, words_from(words, 2), :site(site.name))
}

pub spec fn is_link(network: Network, link: Link, words: [Str]) -> Bool {
  (words.size == 7 or (words.size > 8 and words[7] == "through"))
    and link.name == words[0]
    and is_site_named(network, link.from, words[1])
    and is_site_named(network, link.to, words[2])
    and link.from != link.to
    and words[3] == "capacity"
    and parsed_int(words[4]) == link.capacity
    and words[5] == "delay"
    and is_time(words[6], link.delay)
    and is_exposure(network, link.hazards, words_from(words, 8), :link(link.name))
}

pub spec fn is_circuit(network: Network, circuit: Circuit, words: [Str]) -> Bool {
  words.size == 7
    and circuit.name == words[0]
    and is_site_named(network, circuit.from, words[1])
    and is_site_named(network, circuit.to, words[2])
    and circuit.from != circuit.to
    and words[3] == "demand"
    and parsed_int(words[4]) == circuit.demand
    and words[5] == "max-delay"
    and is_time(words[6], circuit.max_delay)
}

// The words are the circuit's name, and then those of the path's links, in order.
pub spec fn is_path(network: Network, circuit: Str, path: Path, words: [Str]) -> Bool {
  words.size == path.links.size + 1
    and words[0] == circuit
    and (every i in 0..path.links.size { is_link_named(network, path.links[i], words[i + 1]) })
}

pub spec fn is_working(network: Network, circuit: Circuit, words: [Str]) -> Bool {
  circuit.kept is some(kept) and is_path(network, circuit.name, kept.working, words)
}

pub spec fn is_backup(network: Network, circuit: Circuit, words: [Str]) -> Bool {
  circuit.kept is some(kept)
    and kept.backup is some(backup)
    and is_path(network, circuit.name, backup, words)
    and backup != kept.working
}

// ## The whole file

pub spec fn has_hazards(network: Network, lines: [[Str]]) -> Bool {
  listed = network.hazards.filter(hazard => hazard is :listed(_))
  listed.size == lines.size and (every i in 0..lines.size { is_hazard(listed[i], lines[i]) })
}

pub spec fn has_sites(network: Network, lines: [[Str]]) -> Bool {
  network.sites.size == lines.size
    and (every i in 0..lines.size { is_site(network, network.sites[i], lines[i]) })
}

pub spec fn has_links(network: Network, lines: [[Str]]) -> Bool {
  network.links.size == lines.size
    and (every i in 0..lines.size { is_link(network, network.links[i], lines[i]) })
}

pub spec fn has_circuits(network: Network, lines: [[Str]]) -> Bool {
  network.circuits.size == lines.size
    and (every i in 0..lines.size { is_circuit(network, network.circuits[i], lines[i]) })
}

// Each line's path is kept, and no path is kept without a line.
pub spec fn has_working_paths(network: Network, lines: [[Str]]) -> Bool {
  (every words in lines {
    any circuit in network.circuits { is_working(network, circuit, words) }
  })
    and (every circuit in network.circuits {
      if circuit.kept is not none {
        any words in lines { is_working(network, circuit, words) }
      }
    })
}

pub spec fn has_backups(network: Network, lines: [[Str]]) -> Bool {
  (every words in lines {
    any circuit in network.circuits { is_backup(network, circuit, words) }
  })
    and (every circuit in network.circuits {
      if circuit.kept is some(kept) and kept.backup is not none {
        any words in lines { is_backup(network, circuit, words) }
      }
    })
}

spec fn look_alike(one: Text, other: Text) -> Bool { names.key(one) == names.key(other) }

// No two names of one kind look alike. Otherwise two links could name the same hazard, and still
// not share it.
pub spec fn has_unique_names(network: Network) -> Bool {
  Network { hazards, sites, links, circuits } = network
  (every j in 0..hazards.size {
    every i in 0..j {
      if hazards[i] is :listed(one) and hazards[j] is :listed(other) { not look_alike(one, other) }
    }
  })
    and (every j in 0..sites.size {
      every i in 0..j { not look_alike(sites[i].name, sites[j].name) }
    })
    and (every j in 0..links.size {
      every i in 0..j { not look_alike(links[i].name, links[j].name) }
    })
    and (every j in 0..circuits.size {
      every i in 0..j { not look_alike(circuits[i].name, circuits[j].name) }
    })
}

// Each line is blank or has a keyword, and the network has just what those lines say, in order.
pub spec fn describes(lines: [[Str]], network: Network) -> Bool {
  (every words in lines {
    words.size == 0 or words[0] is "hazard" | "site" | "link" | "circuit" | "working" | "backup"
  })
    and has_hazards(network, lines_for(lines, "hazard"))
    and has_sites(network, lines_for(lines, "site"))
    and has_links(network, lines_for(lines, "link"))
    and has_circuits(network, lines_for(lines, "circuit"))
    and has_working_paths(network, lines_for(lines, "working"))
    and has_backups(network, lines_for(lines, "backup"))
}

// ## Tried capacities

// The option is the link's name, its last = and the units.
pub spec fn is_capacity(option: [u8], link: Str, units: Int) -> Bool {
  option.starts_with(link.bytes + "=")
    and not option[link.size + 1..].has('=')
    and parsed_int(option[link.size + 1..]) == units
}

// There's one capacity for each option, so no two name the same link.
pub spec fn asks_for(options: [Text], capacities: Map<Text, Units>) -> Bool {
  capacities.size == options.size
    and (every option in options {
      any link, units in capacities { is_capacity(option, link, units) }
    })
    and (every link, units in capacities {
      any option in options { is_capacity(option, link, units) }
    })
}

// Nothing differs from the file's network but the capacities of the links that are named.
pub spec fn has_capacities(filed: Network, capacities: Map<Text, Units>, tried: Network) -> Bool {
  tried == Network { ..filed, links: tried.links }
    and tried.links.size == filed.links.size
    and (every i, link in filed.links {
      tried.links[i] == Link { ..link, capacity: capacities.get(link.name) else link.capacity }
    })
}
