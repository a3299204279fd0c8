// What each line does to a Reader, and why those steps add up to the whole file.
part of parse

// Looking a name up gives whatever has it, and no name has been missed.
spec fn Reader.finds_names(self) -> Bool {
  @finds_hazards()
    and @finds_sites()
    and @finds_links()
    and @finds_circuits()
    and @has_every_name()
    and @has_every_spelling()
}

// Each name is the one spelling for its key, so no two have the same key.
spec fn Reader.has_every_spelling(self) -> Bool {
  every (keyword, name), _ in @positions { @spellings.get((keyword, names.key(name))) == name }
}

spec fn Reader.has_every_name(self) -> Bool {
  (every at, hazard in @network.hazards {
    if hazard is :listed(name) { @positions.get((:hazard, name)) == at }
  })
    and (every at, site in @network.sites { @positions.get((:site, site.name)) == at })
    and (every at, link in @network.links { @positions.get((:link, link.name)) == at })
    and (every at, circuit in @network.circuits { @positions.get((:circuit, circuit.name)) == at })
}

spec fn Reader.finds_hazards(self) -> Bool {
  every name: Text {
    if @positions.get((:hazard, name)) is some(at) {
      @network.hazards.get(at) == Hazard.listed(name)
    }
  }
}

spec fn Reader.finds_sites(self) -> Bool {
  every name: Text {
    if @positions.get((:site, name)) is some(at) { @network.sites.get(at)?.name == name }
  }
}

spec fn Reader.finds_links(self) -> Bool {
  every name: Text {
    if @positions.get((:link, name)) is some(at) { @network.links.get(at)?.name == name }
  }
}

spec fn Reader.finds_circuits(self) -> Bool {
  every name: Text {
    if @positions.get((:circuit, name)) is some(at) { @network.circuits.get(at)?.name == name }
  }
}

spec fn adds_hazard(before: Network, after: Network, words: [Str]) -> Bool {
  after.hazards.last() is some(hazard)
    and wording.is_hazard(hazard, words)
    and after.hazards == before.hazards + [hazard]
    and after.sites == before.sites
    and after.links == before.links
    and after.circuits == before.circuits
}

spec fn adds_site(before: Network, after: Network, words: [Str]) -> Bool {
  after.sites.last() is some(site)
    and wording.is_site(after, site, words)
    and after.hazards == before.hazards + [Hazard.site(site.name)]
    and after.sites == before.sites + [site]
    and after.links == before.links
    and after.circuits == before.circuits
}

spec fn adds_link(before: Network, after: Network, words: [Str]) -> Bool {
  after.links.last() is some(link)
    and wording.is_link(after, link, words)
    and after.hazards == before.hazards + [Hazard.link(link.name)]
    and after.sites == before.sites
    and after.links == before.links + [link]
    and after.circuits == before.circuits
}

spec fn adds_circuit(before: Network, after: Network, words: [Str]) -> Bool {
  after.circuits.last() is some(circuit)
    and wording.is_circuit(after, circuit, words)
    and circuit.kept is none
    and after.hazards == before.hazards
    and after.sites == before.sites
    and after.links == before.links
    and after.circuits == before.circuits + [circuit]
}

// Nothing differs but the paths that one circuit keeps.
spec fn keeps_more(before: Network, after: Network, at: Int) -> Bool {
  before.circuits.get(at) is some(was)
    and after.circuits.get(at) is some(now)
    and after.hazards == before.hazards
    and after.sites == before.sites
    and after.links == before.links
    and after.circuits == before.circuits.with_item_at(at, Circuit { ..was, kept: now.kept })
}

spec fn adds_working(before: Network, after: Network, words: [Str]) -> Bool {
  any at in 0..after.circuits.size {
    keeps_more(before, after, at)
      and wording.is_working(after, after.circuits[at], words)
      and before.circuits[at].kept is none
      and after.circuits[at].kept is some(Kept { backup: none, .. })
  }
}

spec fn adds_backup(before: Network, after: Network, words: [Str]) -> Bool {
  any at in 0..after.circuits.size {
    keeps_more(before, after, at)
      and wording.is_backup(after, after.circuits[at], words)
      and before.circuits[at].kept is some(Kept { working, backup: none })
      and after.circuits[at].kept?.working == working
  }
}

spec fn adds_line(before: Network, after: Network, words: [Str]) -> Bool {
  if words.size == 0 { return after == before }
  (words[0] == "hazard" and adds_hazard(before, after, words[1..]))
    or (words[0] == "site" and adds_site(before, after, words[1..]))
    or (words[0] == "link" and adds_link(before, after, words[1..]))
    or (words[0] == "circuit" and adds_circuit(before, after, words[1..]))
    or (words[0] == "working" and adds_working(before, after, words[1..]))
    or (words[0] == "backup" and adds_backup(before, after, words[1..]))
}

proof fn one_more_line(lines: [[Str]], words: [Str], before: Network, after: Network) {
  require wording.describes(lines, before), adds_line(before, after, words)
  claim wording.describes(lines + [words], after)
}
