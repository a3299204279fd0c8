import ./network { LinkId }

const declarations = "hazard bridge\nsite a\nsite b\n"

// The problem with a line that follows the declarations above.
fn problem_in(line: Str) -> Problem? {
  _ = read_network("{declarations}{line}") catch bad { return bad.problem }
  none
}

test "reads each kind of line" {
  network = read_network("""
    # Two ways over the river.
    hazard duct#7
    hazard tower

    site a in tower  # the head office
    site b
    link ab a b capacity 40 delay 1.25ms through duct#7 tower duct#7
    circuit bank b a demand 10 max-delay 8ms
    """)
  expect network.hazards
    == [:listed("duct#7"), :listed("tower"), :site("a"), :site("b"), :link("ab")]
  expect network.sites == [
    Site { name: "a", hazards: [HazardId(1), HazardId(2)] },
    Site { name: "b", hazards: [HazardId(3)] },
  ]
  expect network.links == [
    Link {
      name: "ab",
      from: SiteId(0),
      to: SiteId(1),
      capacity: 40,
      delay: 1.25,
      hazards: [HazardId(0), HazardId(1), HazardId(4)],
    },
  ]
  expect network.circuits
    == [Circuit { name: "bank", from: SiteId(1), to: SiteId(0), demand: 10, max_delay: 8 }]
}

test "reads a file from Windows, with tabs and no-break spaces" {
  expect read_network("\u{feff}site\ta\r\nsite\u{a0}b\r\n") == read_network("site a\nsite b")
}

test "a hazard, a site and a link that have the same name stay apart" {
  network = read_network("hazard a\nsite a\nsite b\nlink a a b capacity 1 delay 1ms through a")
  expect network.links[LinkId(0)].hazards.map(id => network.hazards[id])
    == [:listed("a"), :link("a")]
}

test "a misspelled name is refused, with its line" {
  expect read_network(
    "{declarations}\nlink ab a b capacity 1 delay 1ms through brigde"
  ) fails BadLine { number: 5, problem: :undeclared(:hazard, "brigde") }
  expect problem_in("site c in Bridge") == :undeclared(:hazard, "Bridge")
  expect problem_in("site c in a") == :undeclared(:hazard, "a")
  expect problem_in("circuit x a c demand 1 max-delay 1ms") == :undeclared(:site, "c")
}

test "a name is declared only once" {
  link = "link x a b capacity 1 delay 1ms\n"
  circuit = "circuit x a b demand 1 max-delay 1ms\n"
  expect problem_in("hazard bridge") == :declared_twice(:hazard, "bridge")
  expect problem_in("site a") == :declared_twice(:site, "a")
  expect problem_in(link.repeat(2)) == :declared_twice(:link, "x")
  expect problem_in(circuit.repeat(2)) == :declared_twice(:circuit, "x")
}

test "no word is skipped" {
  expect problem_in("lnik x a b") == :unknown_keyword("lnik")
  expect problem_in("hazard old bridge") == :wrong_form(:hazard)
  expect problem_in(each("site", "site c in", "site c bridge")) == :wrong_form(:site)
  expect problem_in("link x a b capacity 1 delay 1ms {each("bridge", "through", "in bridge")}")
    == :wrong_form(:link)
  expect problem_in("circuit x a b demand 1 max-delay 1ms twice") == :wrong_form(:circuit)
  expect problem_in("# a comment\rsite c") == :control_character
  expect read_network([0xff]) fails BadLine { number: 1, problem: :not_utf8 }
}

test "a link or a circuit joins two sites" {
  expect problem_in("link x a a capacity 1 delay 1ms") == :same_ends(:link)
  expect problem_in("circuit x b b demand 1 max-delay 1ms") == :same_ends(:circuit)
}

test "capacity is in whole units" {
  word = each("-1", "2.5", "ten", "9223372036854775808")
  expect problem_in("link x a b capacity {word} delay 1ms") == :bad_units(word, 0)
  expect problem_in("link x a b capacity 0 delay 0ms") is none
  expect problem_in("circuit x a b demand 0 max-delay 1ms") == :bad_units("0", 1)
}

test "a delay has its unit, and is never rounded" {
  word = each("1", "1s", "ms", "-1ms", "0.0000001ms", "1e30ms")
  expect problem_in("link x a b capacity 1 delay {word}") == :bad_delay(word)
}
