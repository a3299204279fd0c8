// Reads a network from its text. Every name has to be declared above the lines that use it, so a
// misspelled hazard is an error, and not a new hazard that nothing else shares.
part proofs/parse

import unicode
import ./names
import ./network {
  Circuit, Delay, Demand, Exposure, Hazard, HazardId, Kept, Link, LinkId, Milliseconds, Network,
  Path, Site, SiteId, Units,
}
import ./rules
import ./wording

pub table Keyword | form: Str {
  hazard          | "hazard NAME"
  site            | "site NAME [in HAZARD...]"
  link            | "link NAME SITE SITE capacity UNITS delay TIME [through HAZARD...]"
  circuit         | "circuit NAME SITE SITE demand UNITS max-delay TIME"
  working         | "working CIRCUIT LINK..."
  backup          | "backup CIRCUIT LINK..."
}

pub type Problem =
  | not_utf8
  | control_character
  | unknown_keyword(Text)
  | stray_hash(Text)
  | wrong_form(Keyword)
  | declared_twice(Keyword, Text)
  | looks_alike(keyword: Keyword, name: Text, earlier: Text)
  | undeclared(Keyword, Text)
  | same_ends(Keyword)
  | bad_units(word: Text, least: Int)
  | bad_delay(Text)
  | kept_twice(keyword: Keyword, circuit: Text)
  | no_working(circuit: Text)
  | same_path(circuit: Text)
  | no_links
  | broken_path(link: Text, site: Text)
  | visited_twice(site: Text)
  | wrong_ends(from: Text, to: Text)
  | too_slow(limit: Delay)

pub data BadLine { number: Int, problem: Problem }

pub fn Problem.message(self) -> Text {
  match self {
    :not_utf8 => "this line isn't UTF-8"
    :control_character => "this line has a control character"
    :unknown_keyword(word) =>
      "expected hazard, site, link, circuit, working or backup, but found '{word}'"
    :stray_hash(word) => "'{word}' can't be a name, and a comment needs a space after its #"
    :wrong_form(keyword) => "expected: {keyword.form}"
    :declared_twice(keyword, name) => "there's already a {keyword.name} named '{name}'"
    :looks_alike(keyword, name, earlier) =>
      "'{name}' looks like the {keyword.name} '{earlier}' above, and differs only in case, "
        + "in invisible characters or in how an accent is typed"
    :undeclared(keyword, name) => "no {keyword.name} named '{name}' is declared above this line"
    :same_ends(keyword) => "a {keyword.name} has to join two different sites"
    :bad_units(word, least) =>
      "expected a whole number of units from {least} to 2^63 - 1, but found '{word}'"
    :bad_delay(word) => "expected a time such as 2.5ms, with up to 6 decimals, but found '{word}'"
    :kept_twice(keyword, circuit) => "there's already a {keyword.name} line for '{circuit}'"
    :no_working(circuit) => "a backup needs a working line for '{circuit}' above it"
    :same_path(circuit) => "this backup is the same as the working path of '{circuit}'"
    :no_links => "this path has no links"
    :broken_path(link, site) => "this path is broken, since '{link}' doesn't go on from '{site}'"
    :visited_twice(site) => "this path visits '{site}' twice"
    :wrong_ends(from, to) => "this path doesn't join the circuit's ends, from '{from}' to '{to}'"
    :too_slow(limit) =>
      "this path is over the circuit's delay limit of {limit.text().without_trailing_zeros()}ms"
  }
}

pub fn read_network(input: [u8]) -> Network {
  // The network has all that the file says, and nothing else.
  claim if succeeds { wording.describes(wording.lines_of(input), result) }
  claim if succeeds { wording.has_unique_names(result) }
  claim if succeeds {
    every line in wording.raw_lines(input) { wording.is_plain_text(line) }
  }

  // A word such as #7 may have been meant as a name or as a comment, so it's taken for neither.
  claim if succeeds {
    every words in wording.lines_of(input) { wording.has_no_stray_hash(words) }
  }

  spec lines = wording.lines_of(input)
  var reader = Reader {}, number = 0
  for line in (input.strip_prefix("\u{feff}") else input).split('\n') {
    // `number` counts the lines that have been read, so `lines[number]` is this one.
    invariant _rest.remaining() == wording.raw_lines(input)[number..]
    invariant every i in 0..number { wording.has_no_stray_hash(lines[i]) }
    invariant reader.finds_names() and wording.describes(lines[..number], reader.network)

    spec before = reader.network
    number += 1
    reader.add(words_of(line)) catch problem { fail BadLine { number, problem } }
    proof one_more_line(lines[..number - 1], lines[number - 1], before, reader.network)
  }

  reader.network
}

// Leaves out the comment. After a line's first word, only # signs that stand alone start one.
fn words_of(line: [u8]) -> List<Str> {
  claim if succeeds {
    wording.is_plain_text(line) and result == wording.words_on(line)
  }

  text = line.trim_end().utf8() else fail Problem.not_utf8

  // This covers comments too, where a lone carriage return would hide the line that follows it.
  if text.chars.any(c => c != '\t' and c.is_unsafe_to_print()) { fail Problem.control_character }

  var words = unicode.words(text)
  if words.first() is some(first) and first.starts_with("#") { return [] }
  if words.find_where(word => word.bytes.all(byte => byte == '#')) is some(comment) {
    words.truncate(comment)
  }

  words
}

type Reader {
  network: Network = Network { hazards: [], sites: [], links: [], circuits: [] },
  // Where each name is in the list for its keyword.
  positions: Map<(Keyword, Text), Size> = Map(),
  // Each of those names as it was typed, by its `names.key`.
  spellings: Map<(Keyword, Text), Text> = Map(),
}

fn Reader.add(edit self, words: [Str]) {
  proved require @finds_names()
  claim if succeeds { @finds_names() and adds_line(old @network, @network, words) }
  claim if succeeds { wording.has_no_stray_hash(words) }

  first = words.first() else return
  keyword = Keyword.from_name(first) else fail Problem.unknown_keyword(first)
  if words.first_where(word => word.starts_with("#")) is some(word) {
    fail Problem.stray_hash(word)
  }

  match keyword {
    :hazard => @add_hazard(words[1..])
    :site => @add_site(words[1..])
    :link => @add_link(words[1..])
    :circuit => @add_circuit(words[1..])
    :working => @add_working(words[1..])
    :backup => @add_backup(words[1..])
  }
}

fn Reader.add_hazard(edit self, words: [Str]) {
  proved require @finds_names()
  claim if succeeds {
    @finds_names() and adds_hazard(old @network, @network, words)
  }

  [name] = words else fail Problem.wrong_form(:hazard)
  @declare(:hazard, name, @network.hazards.size)
  @network.hazards.push(:listed(name))
}

fn Reader.add_site(edit self, words: [Str]) {
  proved require @finds_names()
  claim if succeeds { @finds_names() and adds_site(old @network, @network, words) }

  ([name] | [name, "in", _, ..]) = words else fail Problem.wrong_form(:site)
  @declare(:site, name, @network.sites.size)
  hazards = @add_exposure(:site(name), words_after(words, 2))
  @network.sites.push(Site { name, hazards })
}

fn Reader.add_link(edit self, words: [Str]) {
  proved require @finds_names()
  claim if succeeds { @finds_names() and adds_link(old @network, @network, words) }

  [name, one, other, "capacity", units, "delay", time, ..] =
    words else fail Problem.wrong_form(:link)
  if words[7..] is not ([] | ["through", _, ..]) { fail Problem.wrong_form(:link) }

  @declare(:link, name, @network.links.size)
  (from, to) = @ends(:link, one, other)
  capacity = read_units(units, least: 0)
  delay = read_delay(time)
  hazards = @add_exposure(:link(name), words_after(words, 8))
  @network.links.push(Link { name, from, to, capacity, delay, hazards })
}

fn Reader.add_circuit(edit self, words: [Str]) {
  proved require @finds_names()
  claim if succeeds {
    @finds_names() and adds_circuit(old @network, @network, words)
  }

  [name, one, other, "demand", units, "max-delay", time] =
    words else fail Problem.wrong_form(:circuit)

  @declare(:circuit, name, @network.circuits.size)
  (from, to) = @ends(:circuit, one, other)
  demand: Demand = read_units(units, least: 1)
  @network.circuits.push(Circuit { name, from, to, demand, max_delay: read_delay(time) })
}

fn Reader.add_working(edit self, words: [Str]) {
  proved require @finds_names()
  claim if succeeds {
    @finds_names() and adds_working(old @network, @network, words)
  }

  (at, working) = @read_path(:working, words)
  edit circuit = @network.circuits[at]
  if circuit.kept is not none { fail Problem.kept_twice(:working, circuit.name) }
  circuit.kept = Kept { working }
}

fn Reader.add_backup(edit self, words: [Str]) {
  proved require @finds_names()
  claim if succeeds {
    @finds_names() and adds_backup(old @network, @network, words)
  }

  (at, backup) = @read_path(:backup, words)
  edit circuit = @network.circuits[at]
  edit kept = circuit.kept else fail Problem.no_working(circuit.name)
  if kept.backup is not none { fail Problem.kept_twice(:backup, circuit.name) }
  if backup == kept.working { fail Problem.same_path(circuit.name) }
  kept.backup = backup
}

// Returns the position of the circuit that a line names, and the path that it gives.
fn Reader.read_path(self, keyword: Keyword, words: [Str]) -> (Size, Path) {
  proved require @finds_names()
  claim if succeeds {
    @network.circuits.get(result.0) is some(circuit)
      and wording.is_path(@network, circuit.name, result.1, words)
  }

  name = words.first() else fail Problem.wrong_form(keyword)
  at = @position(:circuit, name)
  var links = List<LinkId>()
  for word in words[1..] { links.push(LinkId(@position(:link, word))) }

  (at, follow(@network, @network.circuits[at], links))
}

// Follows the links from the circuit's first site.
fn follow(network: Network, circuit: Circuit, take links: List<LinkId>) -> Path {
  claim if succeeds {
    result.links == old links and rules.serves(network, circuit, result)
  }

  if links.is_empty() { fail Problem.no_links }

  wrong_ends = Problem.wrong_ends(network.sites[circuit.from].name, network.sites[circuit.to].name)
  var sites: List<SiteId> = [circuit.from], delay: i128 = 0
  for i, id in links {
    link = network.links[id]
    here = sites[i]
    if here != link.from and here != link.to {
      if i == 0 { fail wrong_ends }
      fail Problem.broken_path(link.name, network.sites[here].name)
    }

    next = if here == link.from { link.to } else { link.from }
    if sites.has(next) { fail Problem.visited_twice(network.sites[next].name) }
    sites.push(next)
    delay += link.delay.units
  }

  if sites.last() != circuit.to { fail wrong_ends }
  if delay > circuit.max_delay.units { fail Problem.too_slow(circuit.max_delay) }
  Path { sites, links }
}

fn Reader.declare(edit self, keyword: Keyword, name: Str, position: Size) {
  if @positions.has((keyword, name)) { fail Problem.declared_twice(keyword, name) }

  key = names.key(name)
  if @spellings.get((keyword, key)) is some(earlier) {
    fail Problem.looks_alike(keyword, name, earlier)
  }

  @spellings[(keyword, key)] = name
  @positions[(keyword, name)] = position
}

fn Reader.position(self, keyword: Keyword, name: Str) -> Size {
  @positions.get((keyword, name)) else fail Problem.undeclared(keyword, name)
}

fn Reader.ends(self, keyword: Keyword, one: Str, other: Str) -> (SiteId, SiteId) {
  if one == other { fail Problem.same_ends(keyword) }
  (SiteId(@position(:site, one)), SiteId(@position(:site, other)))
}

// Adds a site's or a link's own hazard, and returns it after those that are listed on its line.
fn Reader.add_exposure(edit self, take own: Hazard, listed: [Str]) -> Exposure {
  proved require @finds_hazards()
  claim if succeeds {
    wording.is_exposure(@network, result, listed, old own)
      and @network.hazards == old @network.hazards + [old own]
  }

  var exposure = List<HazardId>()
  for name in listed { exposure.push_unique(HazardId(@position(:hazard, name))) }

  exposure.push(HazardId(@network.hazards.size))
  @network.hazards.push(own)
  exposure
}

fn words_after(words: [Str], count: Size) -> [Str] { words[min(count, words.size)..] }

pub fn read_units(word: Str, least: Units) -> Units {
  if word.to_int() is some(units) and units >= least { return units }
  fail Problem.bad_units(word, least)
}

fn read_delay(word: Str) -> Delay {
  if word.strip_suffix("ms") is some(number)
      and Milliseconds.read(number) is some(time)
      and time >= 0 {
    return time
  }

  fail Problem.bad_delay(word)
}
