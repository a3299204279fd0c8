import random
import ./fixtures { path_of }
import ./model

const declarations = "hazard bridge\nsite a\nsite b\n"

// The problem with a line that follows the declarations above.
fn problem_in(line: Str) -> Problem? {
  _ = read_network("{declarations}{line}") catch bad { return bad.problem }
  none
}

test "reads each kind of line" {
  network = read_network("""
    # Two ways over the river.
    hazard duct#7
    hazard tower

    site a in tower  # the head office
    site b
    link ab a b capacity 40 delay 1.25ms through duct#7 tower duct#7
    circuit bank b a demand 10 max-delay 8ms
    """)
  expect network.hazards
    == [:listed("duct#7"), :listed("tower"), :site("a"), :site("b"), :link("ab")]
  expect network.sites == [
    Site { name: "a", hazards: [HazardId(1), HazardId(2)] },
    Site { name: "b", hazards: [HazardId(3)] },
  ]
  expect network.links == [
    Link {
      name: "ab",
      from: SiteId(0),
      to: SiteId(1),
      capacity: 40,
      delay: 1.25,
      hazards: [HazardId(0), HazardId(1), HazardId(4)],
    },
  ]
  expect network.circuits
    == [Circuit { name: "bank", from: SiteId(1), to: SiteId(0), demand: 10, max_delay: 8 }]
}

test "reads a file from Windows, with tabs and no-break spaces" {
  expect read_network("\u{feff}site\ta\r\nsite\u{a0}b\r\n") == read_network("site a\nsite b")
}

test "a hazard, a site and a link that have the same name stay apart" {
  network = read_network("hazard a\nsite a\nsite b\nlink a a b capacity 1 delay 1ms through a")
  expect network.links[LinkId(0)].hazards.map(id => network.hazards[id])
    == [:listed("a"), :link("a")]
}

test "a misspelled name is refused, with its line" {
  expect read_network(
    "{declarations}\nlink ab a b capacity 1 delay 1ms through brigde"
  ) fails BadLine { number: 5, problem: :undeclared(:hazard, "brigde") }
  expect problem_in("site c in Bridge") == :undeclared(:hazard, "Bridge")
  expect problem_in("site c in a") == :undeclared(:hazard, "a")
  expect problem_in("circuit x a c demand 1 max-delay 1ms") == :undeclared(:site, "c")
}

test "a name is declared only once" {
  link = "link x a b capacity 1 delay 1ms\n"
  circuit = "circuit x a b demand 1 max-delay 1ms\n"
  expect problem_in("hazard bridge") == :declared_twice(:hazard, "bridge")
  expect problem_in("site a") == :declared_twice(:site, "a")
  expect problem_in(link.repeat(2)) == :declared_twice(:link, "x")
  expect problem_in(circuit.repeat(2)) == :declared_twice(:circuit, "x")
}

test "a name is used exactly as it was declared" {
  name = each("Bridge", "bri\u{200b}dge")
  expect problem_in("site c in {name}") == :undeclared(:hazard, name)
  expect problem_in("link x a A capacity 1 delay 1ms") == :undeclared(:site, "A")
}

test "no word is skipped" {
  expect problem_in("lnik x a b") == :unknown_keyword("lnik")
  expect problem_in("hazard old bridge") == :wrong_form(:hazard)
  expect problem_in(each("site", "site c in", "site c bridge")) == :wrong_form(:site)
  expect problem_in("link x a b capacity 1 delay 1ms {each("bridge", "through", "in bridge")}")
    == :wrong_form(:link)
  expect problem_in("circuit x a b demand 1 max-delay 1ms twice") == :wrong_form(:circuit)
  expect problem_in("# a comment\rsite c") == :control_character
  expect read_network([0xff]) fails BadLine { number: 1, problem: :not_utf8 }
}

test "a # that stands alone starts a comment, even before a number" {
  expect read_network("hazard duct # 7 #8") == read_network("hazard duct")
  expect problem_in("hazard duct #7 # 8") == :stray_hash("#7")
}

test "a link or a circuit joins two sites" {
  expect problem_in("link x a a capacity 1 delay 1ms") == :same_ends(:link)
  expect problem_in("circuit x b b demand 1 max-delay 1ms") == :same_ends(:circuit)
}

test "capacity is in whole units" {
  word = each("-1", "2.5", "ten", "9223372036854775808")
  expect problem_in("link x a b capacity {word} delay 1ms") == :bad_units(word, 0)
  expect problem_in("link x a b capacity 0 delay 0ms") is none
  expect problem_in("circuit x a b demand 0 max-delay 1ms") == :bad_units("0", 1)
}

test "a delay has its unit, and is never rounded" {
  word = each("1", "1s", "ms", "-1ms", "0.0000001ms", "1e30ms")
  expect problem_in("link x a b capacity 1 delay {word}") == :bad_delay(word)
}

test "each mistake has its own message" {
  (line, message) = each(
    ("lnik x", "expected hazard, site, link, circuit, working or backup, but found 'lnik'"),
    ("site c\u{2028}site d", "this line has a control character"),
    ("site a", "there's already a site named 'a'"),
    ("link x a a capacity 1 delay 1ms", "a link has to join two different sites"),
    (
      "circuit x a b demand 0 max-delay 1ms",
      "expected a whole number of units from 1 to 2^63 - 1, but found '0'",
    ),
    (
      "circuit x a b demand 1 max-delay 1s",
      "expected a time such as 2.5ms, with up to 6 decimals, but found '1s'",
    ),
  )
  expect problem_in(line)?.message() == message
}

// ## Kept paths

const triangle = """
  site a
  site b
  site c
  link ab a b capacity 9 delay 1ms
  link bc b c capacity 9 delay 1ms
  link ca c a capacity 9 delay 1ms
  link slow c b capacity 9 delay 1.000001ms
  circuit bank a b demand 4 max-delay 2ms
  """

test "reads a kept path in order from the circuit's first site, whichever way its links run" {
  network = read_network("{triangle}\nworking bank ca bc  # lit in May\nbackup bank ab")
  expect network.circuits[0].kept
    == Kept { working: path_of(network, "a ca c bc b"), backup: path_of(network, "a ab b") }
}

// The number and the message of the first wrong line, where the lines follow the triangle's 8.
fn refusal_of(lines: Str) -> Text {
  _ = read_network("{triangle}\n{lines}") catch bad {
    return "{bad.number}: {bad.problem.message()}"
  }

  "accepted"
}

test refusal_of {
  "working"                            => "9: expected: working CIRCUIT LINK..."
  "backup"                             => "9: expected: backup CIRCUIT LINK..."
  "working bank"                       => "9: this path has no links"
  "working Bank ab"                    => "9: no circuit named 'Bank' is declared above this line"
  "working bank ca cb"                 => "9: no link named 'cb' is declared above this line"
  "working bank ab\nworking bank ab"   => "10: there's already a working line for 'bank'"
  "backup bank ab\nworking bank ca bc" => "9: a backup needs a working line for 'bank' above it"
  "working bank ab\nbackup bank ab"    => "10: this backup is the same as the working path of 'bank'"
  "working bank ab\nbackup bank ca bc\nbackup bank ca bc" => "11: there's already a backup line for 'bank'"
}

test "a kept path has to run from one end to the other, with no loop and in time" {
  (links, message) = each(
    ("ca ab", "this path is broken, since 'ab' doesn't go on from 'c'"),
    ("ca ca ab", "this path visits 'a' twice"),
    ("ab bc slow", "this path visits 'b' twice"),
    ("ca", "this path doesn't join the circuit's ends, from 'a' to 'b'"),
    ("ab bc", "this path doesn't join the circuit's ends, from 'a' to 'b'"),
    ("bc ca", "this path doesn't join the circuit's ends, from 'a' to 'b'"),
    ("ca slow", "this path is over the circuit's delay limit of 2ms"),
  )
  expect refusal_of("working bank {links}") == "9: {message}"
  expect refusal_of("working bank ab\nbackup bank {links}") == "10: {message}"
}

test "a kept path's delays don't overflow" {
  slow = triangle.replace("delay 1ms", "delay 9000000000000ms")
  expect read_network("{slow}\nworking bank ca bc") fails BadLine { problem: :too_slow(_), .. }
}

test "of all lists of up to three links, just those that serve the circuit are kept" (seed: u32) {
  text = fixtures.random_file(seed)
  network = read_network(text)
  paths = model.all_paths(network, network.circuits[0])
  var lists: List<List<LinkId>> = [[]]
  for _ in 0..3 {
    lists = lists.flat_map(links => List.filled_by(network.links.size, i => links + [LinkId(i)]))
    for links in lists {
      line = "working c0 {links.map(id => network.links[id].name).join(" ")}"
      kept = (read_network(text + line).circuits[0].kept?.working) catch _ { none }
      expect kept == paths.first_where(path => path.links == links)
    }
  }
}

// ## Drawn files

// Every kind of line takes its names from these, which differ little or look like the format's own.
const awkward_names: List<Text> = [
  "a",
  "\u{c1}",
  "ab",
  "a#1",
  "7",
  "1ms",
  "in",
  "through",
  "link",
  "capacity",
  "pont-\u{e9}",
  "\u{6a4b}",
]

// The words of each line, and the network that they stand for.
type Draft {
  rng: random.Rng,
  lines: List<List<Text>> = [],
  network: Network = Network { hazards: [], sites: [], links: [], circuits: [] },
}

// The four kinds of line come in any order.
fn Draft.new(seed: Int) -> Draft {
  var draft = Draft { rng: random.new(seed) }
  for name in awkward_names {
    if draft.rng.chance(0.8) { draft.add_hazard(name) }
    if draft.rng.chance(0.7) { draft.add_site(name) }
    if draft.network.sites.size < 2 { continue }
    if draft.rng.chance(0.7) { draft.add_link(name) }
    if draft.rng.chance(0.5) { draft.add_circuit(name) }
  }

  draft
}

fn Draft.add_hazard(edit self, name: Str) {
  @lines.push(["hazard", name])
  @network.hazards.push(:listed(name))
}

fn Draft.add_site(edit self, name: Str) {
  @lines.push(["site", name])
  hazards = @add_hazards("in", own: :site(name))
  @network.sites.push(Site { name, hazards })
}

fn Draft.add_link(edit self, name: Str) {
  (from, to, capacity, delay) = @add_line("link", name, "capacity", "delay", least: 0)
  hazards = @add_hazards("through", own: :link(name))
  @network.links.push(Link { name, from, to, capacity, delay, hazards })
}

fn Draft.add_circuit(edit self, name: Str) {
  (from, to, demand, max_delay) = @add_line("circuit", name, "demand", "max-delay", least: 1)
  @network.circuits.push(Circuit { name, from, to, demand, max_delay })
}

fn Draft.add_line(
  edit self,
  keyword: Str,
  name: Str,
  units_word: Str,
  time_word: Str,
  least: Int,
) -> (SiteId, SiteId, Int, Milliseconds) {
  count = @network.sites.size
  from = SiteId(@rng.below(count))
  to = SiteId((Int(from) + @rng.between(1, count - 1)) % count)
  units = max(@number(), least)
  millionths = @number()
  time = "{millionths / 1_000_000}.{(millionths % 1_000_000).zero_pad(6)}ms"
  (one, other) = (@network.sites[from].name, @network.sites[to].name)
  @lines.push([keyword, name, one, other, units_word, "{units}", time_word, time])
  (from, to, units, Milliseconds.units(millionths))
}

// Of any size from 0 to the largest Int.
fn Draft.number(edit self) -> Int {
  if @rng.chance(0.1) { return Int.max_value() }
  bits = @rng.below(63)
  @rng.below(1 << bits)
}

// Ends the last line with up to 12 hazards, in any order and with repeats.
fn Draft.add_hazards(edit self, word: Str, take own: Hazard) -> Exposure {
  var ids = List<HazardId>()
  edit words = @lines[@lines.size - 1]
  for _ in 0..min(@rng.below(13), @network.hazards.size) {
    id = HazardId(@rng.below(@network.hazards.size))
    :listed(name) = @network.hazards[id] else continue
    if ids.is_empty() { words.push(word) }
    words.push(name)
    ids.push_unique(id)
  }

  @network.hazards.push(own)
  ids + [HazardId(@network.hazards.size - 1)]
}

// Writes the lines out, with any spacing, comments and line endings.
fn Draft.text(edit self) -> Text {
  gaps = [" ", " ", "   ", "\t", "\u{a0}", "\u{3000}"]
  endings = ["\n", "\r\n", " #\n", " ### through a #7\n", "\t# site b in a\r\n"]
  var text = ""
  for words in @lines {
    for word in words { text.add("{gaps[@rng.below(gaps.size)]}{word}") }
    text.add(endings[@rng.below(endings.size)])
  }

  text
}

test "all that a drawn file says reaches the network, and nothing else does" (seed: u32) {
  var draft = Draft.new(seed)
  expect read_network(draft.text()) == draft.network
}

test "a slip in any word but a new name is refused, with its line" (seed: u32) {
  var draft = Draft.new(seed)
  line = draft.rng.below(draft.lines.size)
  for at, word in copy draft.lines[line] {
    if at == 1 { continue }
    var slipped = copy draft
    slipped.lines[line][at] = "{word}x"
    expect read_network(slipped.text()) fails BadLine(bad) and bad.number == line + 1
  }
}

test "a word that begins with # is refused wherever it's put, with its line" (seed: u32) {
  var draft = Draft.new(seed)
  line = draft.rng.below(draft.lines.size)
  stray = each("#7", "##a", "#a#", "#\u{6a4b}", "#\u{200b}")
  for at in 1..=draft.lines[line].size {
    var slipped = copy draft
    slipped.lines[line].insert(at, stray)
    expect read_network(slipped.text()) fails BadLine(bad)
      and bad.number == line + 1
      and bad.problem.message().contains("'{stray}' can't be a name")
  }
}

// Another way to type a name, with any mix of case, accents and invisible characters.
fn Draft.disguise(edit self, name: Str) -> Text {
  invisible = ["", "", "", "\u{ad}", "\u{34f}", "\u{200b}", "\u{fe0f}", "\u{feff}"]
  letters = if @rng.chance(0.5) { unicode.nfd(name) } else { unicode.nfc(name) }
  var typed = ""
  for c in letters.chars {
    typed.add(invisible[@rng.below(invisible.size)])
    typed.push_char(if @rng.chance(0.5) { unicode.upper_char(c) } else { unicode.lower_char(c) })
  }

  if typed == name { "{name}\u{200b}" } else { typed }
}

test "a line that's repeated under a name that looks alike is refused, with both" (seed: u32) {
  var draft = Draft.new(seed)
  for line, words in copy draft.lines {
    var repeated = copy words
    repeated[1] = draft.disguise(words[1])
    at = draft.rng.between(line + 1, draft.lines.size)
    var slipped = copy draft
    slipped.lines.insert(at, repeated)
    expect read_network(slipped.text()) fails BadLine(bad)
      and bad.number == at + 1
      and bad.problem.message()
        .starts_with("'{repeated[1]}' looks like the {words[0]} '{words[1]}'")
  }
}
