// These tests run the real main on a simulated machine.
import random
import system
import server/scenarios { CommandResult, run_command, start_command }
import ./fixtures { busy_file, network_of }

const two_links = """
  site a
  site b
  link north a b capacity 10 delay 1ms
  link south a b capacity 10 delay 2ms
  circuit bank a b demand 4 max-delay 2ms
  """

const river_town: [u8] = embed "../examples/river-town.txt"
const river_town_report: [u8] = embed "../examples/river-town.report"

fn with_tool(scene: fn()) {
  scenarios.run(
    main,
    autostart: false,
    files: [("two-links", two_links), ("harbor", harbor)],
    scene,
  )
}

fn refusal(message: Str) -> CommandResult {
  CommandResult { exit_code: 2, stderr: "circuits: {message}\n" }
}

test "exits with 0 when every circuit is protected" with scenarios {
  with_tool(() => {
    expect run_command("two-links") == CommandResult {
      stdout: """
        Circuits: 1 protected, 0 exposed, 0 unrouted
        Units reserved: 4 working, 4 spare (4 without pooling)

        circuit bank: protected
          needs    4 units from a to b within 2ms
          working  a -[north]- b  (1ms)
          backup   a -[south]- b  (2ms)

        link   capacity  working  spare  free  spare is sized for
        north        10        4      0     6
        south        10        0      4     6  link north

        No routed circuit's paths share a hazard.

        """,
    }

    expect run_command("-", input: two_links) == run_command("two-links")
    expect run_command("--help").stdout.contains("usage")
    expect run_command("--help").stdout.contains("(200 by default)")
  })
}

test "the example prints its report, and exits with 1" with scenarios {
  with_tool(() => {
    result = run_command("-", input: river_town.utf8_lossy())
    expect result == CommandResult { exit_code: 1, stdout: river_town_report.utf8_lossy() }
  })
}

test "a hazard on one path's link and the other's site is shared, and one at an end isn't"
    with scenarios {
  input = """
    hazard tower
    hazard hotel
    site a in tower
    site b
    site m in hotel
    link ab a b capacity 2000 delay 0.25ms through hotel
    link am a m capacity 2000 delay 1ms
    link mb m b capacity 1200 delay 1.5ms
    circuit bank a b demand 1200 max-delay 2.5ms
    """
  with_tool(() => {
    expect run_command("-", input) == CommandResult {
      exit_code: 1,
      stdout: """
        Circuits: 0 protected, 1 exposed, 0 unrouted
        Units reserved: 1200 working, 2400 spare (2400 without pooling)

        circuit bank: exposed
          needs    1,200 units from a to b within 2.5ms
          working  a -[ab]- b  (0.25ms)
          backup   a -[am]- m -[mb]- b  (2.5ms)
          shares   hotel
          ends in  tower
          because  no two paths in the network share less

        link  capacity  working  spare  free  spare is sized for
        ab        2000     1200      0   800
        am        2000        0   1200   800  link ab
        mb        1200        0   1200     0  link ab

        hazard not avoided  shared by both paths of
        hotel               bank

        """,
    }
  })
}

test "a circuit with one path or none is reported, and exits with 1" with scenarios {
  with_tool(() => {
    one_path = run_command("-", input: two_links.replace("max-delay 2ms", "max-delay 1.999999ms"))
    expect one_path.exit_code == 1 and one_path.stdout.contains("circuit bank: exposed\n")
    expect one_path.stdout.contains("  backup   none\n  shares   link north\n")
    expect one_path.stdout.contains("they break the delay limit")

    no_path = run_command("-", input: two_links.replace("demand 4", "demand 11"))
    expect no_path.exit_code == 1 and no_path.stdout.contains("circuit bank: unrouted\n")
    expect no_path.stdout.contains("no path within the delay limit has enough free capacity")
  })
}

test "one circuit that isn't protected makes it exit with 1, wherever it's listed" with scenarios {
  odd_one = each(0..3)
  needs = each("demand 1 max-delay 1ms", "demand 11 max-delay 2ms")
  var input = copy two_links.cut_text("circuit").0
  for i in 0..3 {
    input.add("circuit c{i} a b {if i == odd_one { needs } else { "demand 1 max-delay 2ms" }}\n")
  }

  with_tool(() => {
    result = run_command("-", input)
    expect result.exit_code == 1 and result.stdout.starts_with("Circuits: 2 protected, ")
  })
}

test "wrong input is refused with 2" with scenarios {
  with_tool(() => {
    expect run_command("two-links --effort 0").exit_code == 2
    expect run_command("x") == refusal("\"x\": no such file or folder")
    expect run_command("-", input: "") == refusal("the input lists no circuits")
    expect run_command("-", input: "hazard bridge\nsite a in brigde")
      == refusal("line 2: no hazard named 'brigde' is declared above this line")
    expect run_command("-", input: "link ab a b") == refusal(
      "line 1: expected: link NAME SITE SITE capacity UNITS delay TIME [through HAZARD...]"
    )
  })
}

test "a whole file is refused for one misspelled hazard, or for having no circuits" with scenarios {
  with_tool(() => {
    expect run_command("-", input: harbor.replace("through bridge", "through brigde"))
      == refusal("line 4: no hazard named 'brigde' is declared above this line")
    expect run_command("-", input: harbor.cut_text("circuit").0)
      == refusal("the input lists no circuits")
  })
}

test "a reader that goes away ends the tool with 141" with scenarios {
  with_tool(() => {
    process = start_command("two-links")
    process.close_output()
    expect process.wait_for_exit(1m) == 141
  })
}

// ## Priority

const three_links = """
  site a
  site b
  link quick a b capacity 5 delay 1ms
  link fair a b capacity 5 delay 2ms
  link slow a b capacity 5 delay 5ms
  """

test "a circuit moves aside for the one below it" with scenarios {
  input = """
    {three_links}
    circuit bank a b demand 5 max-delay 5ms
    circuit trader a b demand 5 max-delay 2ms
    """
  with_tool(() => {
    expect run_command("-", input) == CommandResult {
      stdout: """
        Circuits: 2 protected, 0 exposed, 0 unrouted
        Units reserved: 10 working, 5 spare (10 without pooling)

        circuit bank: protected
          needs    5 units from a to b within 5ms
          working  a -[slow]- b  (5ms)
          backup   a -[fair]- b  (2ms)

        circuit trader: protected
          needs    5 units from a to b within 2ms
          working  a -[quick]- b  (1ms)
          backup   a -[fair]- b  (2ms)

        link   capacity  working  spare  free  spare is sized for
        quick         5        5      0     0
        fair          5        0      5     0  link quick
        slow          5        5      0     0

        No routed circuit's paths share a hazard.

        """,
    }
  })
}

test "a circuit at the bottom doesn't take the room that one above it needs" with scenarios {
  input = """
    {three_links}
    circuit bank a b demand 5 max-delay 5ms
    circuit trader a b demand 5 max-delay 2ms
    circuit guest a b demand 1 max-delay 9ms
    """
  with_tool(() => {
    expect run_command("-", input) == CommandResult {
      exit_code: 1,
      stdout: """
        Circuits: 2 protected, 0 exposed, 1 unrouted
        Units reserved: 10 working, 5 spare (10 without pooling)

        circuit bank: protected
          needs    5 units from a to b within 5ms
          working  a -[slow]- b  (5ms)
          backup   a -[fair]- b  (2ms)

        circuit trader: protected
          needs    5 units from a to b within 2ms
          working  a -[quick]- b  (1ms)
          backup   a -[fair]- b  (2ms)

        circuit guest: unrouted
          needs    1 unit from a to b within 9ms
          because  no path within the delay limit has enough free capacity

        link   capacity  working  spare  free  spare is sized for
        quick         5        5      0     0
        fair          5        0      5     0  link quick
        slow          5        5      0     0

        No routed circuit's paths share a hazard.

        """,
    }
  })
}

test "a small circuit keeps its room from a large one below it" with scenarios {
  input = """
    {three_links}
    circuit bank a b demand 5 max-delay 5ms
    circuit guest a b demand 1 max-delay 9ms
    circuit trader a b demand 5 max-delay 2ms
    """
  with_tool(() => {
    expect run_command("-", input) == CommandResult {
      exit_code: 1,
      stdout: """
        Circuits: 2 protected, 0 exposed, 1 unrouted
        Units reserved: 6 working, 5 spare (6 without pooling)

        circuit bank: protected
          needs    5 units from a to b within 5ms
          working  a -[quick]- b  (1ms)
          backup   a -[fair]- b  (2ms)

        circuit guest: protected
          needs    1 unit from a to b within 9ms
          working  a -[slow]- b  (5ms)
          backup   a -[fair]- b  (2ms)

        circuit trader: unrouted
          needs    5 units from a to b within 2ms
          because  no path within the delay limit has enough free capacity

        link   capacity  working  spare  free  spare is sized for
        quick         5        5      0     0
        fair          5        0      5     0  link quick
        slow          5        1      0     4

        No routed circuit's paths share a hazard.

        """,
    }
  })
}

test "a circuit may use room that one above it can't" with scenarios {
  input = """
    {three_links}
    circuit bank a b demand 5 max-delay 2ms
    circuit trader a b demand 5 max-delay 2ms
    circuit guest a b demand 1 max-delay 9ms
    """
  with_tool(() => {
    expect run_command("-", input) == CommandResult {
      exit_code: 1,
      stdout: """
        Circuits: 2 protected, 0 exposed, 1 unrouted
        Units reserved: 6 working, 5 spare (6 without pooling)

        circuit bank: protected
          needs    5 units from a to b within 2ms
          working  a -[quick]- b  (1ms)
          backup   a -[fair]- b  (2ms)

        circuit trader: unrouted
          needs    5 units from a to b within 2ms
          because  no path within the delay limit has enough free capacity

        circuit guest: protected
          needs    1 unit from a to b within 9ms
          working  a -[slow]- b  (5ms)
          backup   a -[fair]- b  (2ms)

        link   capacity  working  spare  free  spare is sized for
        quick         5        5      0     0
        fair          5        0      5     0  link quick
        slow          5        1      0     4

        No routed circuit's paths share a hazard.

        """,
    }
  })
}

test "an earlier circuit's backup comes before a later one's working path" with scenarios {
  input = """
    site a
    site b
    site m
    link quick a b capacity 10 delay 1ms
    link fair a b capacity 5 delay 2ms
    link west a m capacity 5 delay 2ms
    link east m b capacity 5 delay 3ms
    circuit bank a b demand 5 max-delay 5ms
    circuit trader a b demand 5 max-delay 2ms
    circuit guest a m demand 1 max-delay 9ms
    """
  with_tool(() => {
    expect run_command("-", input) == CommandResult {
      exit_code: 1,
      stdout: """
        Circuits: 2 protected, 0 exposed, 1 unrouted
        Units reserved: 10 working, 15 spare (15 without pooling)

        circuit bank: protected
          needs    5 units from a to b within 5ms
          working  a -[quick]- b  (1ms)
          backup   a -[west]- m -[east]- b  (5ms)

        circuit trader: protected
          needs    5 units from a to b within 2ms
          working  a -[quick]- b  (1ms)
          backup   a -[fair]- b  (2ms)

        circuit guest: unrouted
          needs    1 unit from a to m within 9ms
          because  no path within the delay limit has enough free capacity

        link   capacity  working  spare  free  spare is sized for
        quick        10       10      0     0
        fair          5        0      5     0  link quick
        west          5        0      5     0  link quick
        east          5        0      5     0  link quick

        No routed circuit's paths share a hazard.

        """,
    }
  })
}

test "the room that kept paths leave goes to the higher of two circuits" with scenarios {
  input = """
    site a
    site b
    link p a b capacity 6 delay 3ms
    link q a b capacity 8 delay 1ms
    link r a b capacity 4 delay 4ms
    circuit one a b demand 4 max-delay 9ms
    circuit two a b demand 3 max-delay 9ms
    circuit bank a b demand 4 max-delay 9ms
    circuit guest a b demand 3 max-delay 9ms
    working one q
    backup one r
    working two p
    backup two r
    """
  with_tool(() => {
    expect run_command("-", input) == CommandResult {
      exit_code: 1,
      stdout: """
        Circuits: 2 protected, 2 exposed, 0 unrouted
        Units reserved: 14 working, 4 spare (7 without pooling)

        circuit one: protected
          needs    4 units from a to b within 9ms
          working  a -[q]- b  (1ms)
          backup   a -[r]- b  (4ms)
          kept     working and backup

        circuit two: protected
          needs    3 units from a to b within 9ms
          working  a -[p]- b  (3ms)
          backup   a -[r]- b  (4ms)
          kept     working and backup

        circuit bank: exposed
          needs    4 units from a to b within 9ms
          working  a -[q]- b  (1ms)
          backup   none
          shares   link q
          because  it would share less if links had more free capacity

        circuit guest: exposed
          needs    3 units from a to b within 9ms
          working  a -[p]- b  (3ms)
          backup   none
          shares   link p
          because  it would share less if links had more free capacity

        link  capacity  working  spare  free  spare is sized for
        p            6        6      0     0
        q            8        8      0     0
        r            4        0      4     0  link q

        hazard not avoided  shared by both paths of
        link p              guest
        link q              bank

        """,
    }
  })
}

// The report's entry for one circuit, as far as its status.
fn status_in(report: Str, name: Str) -> Text {
  copy (report.cut_text("circuit {name}: ").1 else panic("no such circuit")).cut('\n').0
}

const bank_loses_its_route = """
  site a
  site b
  link p a b capacity 6 delay 3ms
  link q a b capacity 8 delay 1ms
  link r a b capacity 4 delay 4ms
  circuit one a b demand 4 max-delay 9ms
  circuit two a b demand 3 max-delay 9ms
  circuit bank a b demand 4 max-delay 9ms
  circuit guest a b demand 3 max-delay 9ms
  """

const bank_loses_its_protection = """
  site a
  site b
  link p a b capacity 8 delay 1ms
  link q a b capacity 7 delay 1ms
  link r a b capacity 2 delay 3ms
  circuit one a b demand 1 max-delay 9ms
  circuit two a b demand 1 max-delay 9ms
  circuit three a b demand 3 max-delay 9ms
  circuit bank a b demand 3 max-delay 9ms
  circuit guest1 a b demand 1 max-delay 9ms
  circuit guest2 a b demand 1 max-delay 9ms
  """

test "a circuit does no better once the ones below it are deleted" with scenarios {
  input = each(bank_loses_its_route, bank_loses_its_protection)
  with_tool(() => {
    var shorter = copy input.cut_text("circuit guest").0
    for line in run_command("--paths -", input).stdout.lines() {
      if not line.contains(" bank ") and not line.contains(" guest") { shorter.add("{line}\n") }
    }

    expect status_in(run_command("-", input).stdout, "bank")
      == status_in(run_command("-", input: shorter).stdout, "bank")
  })
}

// ## Slips that could pass as protected

test "a duct's number doesn't swallow the bridge that follows it" with scenarios {
  input = """
    hazard bridge
    hazard duct
    site a
    site b
    link north a b capacity 10 delay 1ms through duct #7 bridge
    link south a b capacity 10 delay 2ms through bridge
    circuit bank a b demand 5 max-delay 5ms
    """
  with_tool(() => {
    expect run_command("-", input)
      == refusal("line 5: '#7' can't be a name, and a comment needs a space after its #")
  })
}

test "a # may be inside a name or a comment, or begin a line" with scenarios {
  input = """
    #Surveyed in May
    hazard bridge ## see drawing #12
    hazard duct#7
    site a #
    site b
      #link old a b capacity 10 delay 1ms
    link north a b capacity 10 delay 1ms through duct#7 bridge # was #6
    link south a b capacity 10 delay 2ms through bridge
    circuit bank a b demand 5 max-delay 5ms
    """
  with_tool(() => {
    expect run_command("-", input) == CommandResult {
      exit_code: 1,
      stdout: """
        Circuits: 0 protected, 1 exposed, 0 unrouted
        Units reserved: 5 working, 5 spare (5 without pooling)

        circuit bank: exposed
          needs    5 units from a to b within 5ms
          working  a -[north]- b  (1ms)
          backup   a -[south]- b  (2ms)
          shares   bridge
          because  no two paths in the network share less

        link   capacity  working  spare  free  spare is sized for
        north        10        5      0     5
        south        10        0      5     5  duct#7

        hazard not avoided  shared by both paths of
        bridge              bank

        """,
    }
  })
}

// Declares a hazard by each name, with one link through each.
fn two_bridges(one: Str, other: Str) -> Text {
  """
    hazard {one}
    hazard {other}
    site a
    site b
    link north a b capacity 10 delay 1ms through {one}
    link south a b capacity 10 delay 2ms through {other}
    circuit bank a b demand 5 max-delay 5ms
    """
}

fn look_alike_refusal(line: Int, kind: Str, later: Str, earlier: Str) -> CommandResult {
  refusal(
    "line {line}: '{later}' looks like the {kind} '{earlier}' above, and differs only in case, "
      + "in invisible characters or in how an accent is typed"
  )
}

test "one bridge that's declared in two ways doesn't count as two" with scenarios {
  (one, other) = each(("Bridge", "bridge"), ("pont-\u{e9}", "PONT-E\u{301}"))
  with_tool(() => {
    expect run_command("-", input: two_bridges(one, other))
      == look_alike_refusal(2, "hazard", other, one)
  })
}

test "one site or link that's declared in two ways doesn't count as two" with scenarios {
  two_depots = """
    site a
    site b
    site depot
    site de\u{200b}pot
    link l1 a depot capacity 10 delay 1ms
    link l2 depot b capacity 10 delay 1ms
    link l3 a de\u{200b}pot capacity 10 delay 2ms
    link l4 de\u{200b}pot b capacity 10 delay 2ms
    circuit bank a b demand 5 max-delay 5ms
    """
  two_mills = """
    site a
    site b
    link Mill-1 a b capacity 10 delay 1ms
    link mill-1 a b capacity 10 delay 1ms
    circuit bank a b demand 5 max-delay 5ms
    """
  with_tool(() => {
    expect run_command("-", two_depots) == look_alike_refusal(4, "site", "de\u{200b}pot", "depot")
    expect run_command("-", two_mills) == look_alike_refusal(4, "link", "mill-1", "Mill-1")
  })
}

test "an accent makes another name, and so does being of another kind" with scenarios {
  input = """
    hazard pont-e
    hazard pont-\u{e9}
    site Mill
    site b
    link mill Mill b capacity 10 delay 1ms through pont-e
    link south Mill b capacity 10 delay 2ms through pont-\u{e9}
    circuit MILL Mill b demand 5 max-delay 5ms
    """
  with_tool(() => {
    expect run_command("-", input) == CommandResult {
      stdout: """
        Circuits: 1 protected, 0 exposed, 0 unrouted
        Units reserved: 5 working, 5 spare (5 without pooling)

        circuit MILL: protected
          needs    5 units from Mill to b within 5ms
          working  Mill -[mill]- b  (1ms)
          backup   Mill -[south]- b  (2ms)

        link   capacity  working  spare  free  spare is sized for
        mill         10        5      0     5
        south        10        0      5     5  pont-e

        No routed circuit's paths share a hazard.

        """,
    }
  })
}

// ## Reasons

test "the reason names the layout or the delay limit when no capacity would help" with scenarios {
  input = """
    site a
    site m
    site c
    site b
    site island
    link spur a m capacity 3 delay 1ms
    link mb m b capacity 9 delay 1ms
    link mc m c capacity 9 delay 1ms
    link cb c b capacity 9 delay 1ms
    circuit farm a b demand 3 max-delay 3ms
    circuit trader m b demand 1 max-delay 0.999999ms
    circuit light b island demand 1 max-delay 9ms
    """
  with_tool(() => {
    expect run_command("-", input) == CommandResult {
      exit_code: 1,
      stdout: """
        Circuits: 0 protected, 1 exposed, 2 unrouted
        Units reserved: 6 working, 6 spare (6 without pooling)

        circuit farm: exposed
          needs    3 units from a to b within 3ms
          working  a -[spur]- m -[mb]- b  (2ms)
          backup   a -[spur]- m -[mc]- c -[cb]- b  (3ms)
          shares   link spur, site m
          because  no two paths in the network share less

        circuit trader: unrouted
          needs    1 unit from m to b within 0.999999ms
          because  every path is over the delay limit

        circuit light: unrouted
          needs    1 unit from b to island within 9ms
          because  no links connect its ends

        link  capacity  working  spare  free  spare is sized for
        spur         3        3      0     0
        mb           9        3      0     6
        mc           9        0      3     6  link mb
        cb           9        0      3     6  link mb

        hazard not avoided  shared by both paths of
        site m              farm
        link spur           farm

        """,
    }
  })
}

test "the reason says that the search gave up, and more effort finds the pair" with scenarios {
  input = """
    hazard bridge
    hazard tunnel
    site a
    site b
    site m
    site n
    site o
    link quick a b capacity 1 delay 1ms through bridge tunnel
    link am a m capacity 1 delay 1ms through bridge
    link mb m b capacity 1 delay 1ms
    link an a n capacity 1 delay 1ms through tunnel
    link no n o capacity 1 delay 1ms
    link ob o b capacity 1 delay 1ms
    circuit bank a b demand 1 max-delay 3ms
    """
  with_tool(() => {
    expect run_command("--effort 1 -", input) == CommandResult {
      exit_code: 1,
      stdout: """
        Circuits: 0 protected, 1 exposed, 0 unrouted
        Units reserved: 1 working, 2 spare (2 without pooling)

        circuit bank: exposed
          needs    1 unit from a to b within 3ms
          working  a -[quick]- b  (1ms)
          backup   a -[am]- m -[mb]- b  (2ms)
          shares   bridge
          because  the search gave up, and a higher --effort may find paths that share less

        link   capacity  working  spare  free  spare is sized for
        quick         1        1      0     0
        am            1        0      1     0  tunnel
        mb            1        0      1     0  tunnel
        an            1        0      0     1
        no            1        0      0     1
        ob            1        0      0     1

        hazard not avoided  shared by both paths of
        bridge              bank

        """,
    }

    expect run_command("--paths -", input)
      == CommandResult { stdout: "\nworking bank am mb\nbackup bank an no ob\n" }
  })
}

test "a full link is mentioned even though the search gave up" with scenarios {
  input = """
    hazard bridge
    site a
    site b
    link north a b capacity 8 delay 2ms through bridge
    link south a b capacity 6 delay 3ms
    circuit bank a b demand 3 max-delay 6ms
    circuit shop a b demand 4 max-delay 6ms
    """
  with_tool(() => {
    expect run_command("--effort 1 -", input) == CommandResult {
      exit_code: 1,
      stdout: """
        Circuits: 1 protected, 1 exposed, 0 unrouted
        Units reserved: 7 working, 3 spare (3 without pooling)

        circuit bank: protected
          needs    3 units from a to b within 6ms
          working  a -[north]- b  (2ms)
          backup   a -[south]- b  (3ms)

        circuit shop: exposed
          needs    4 units from a to b within 6ms
          working  a -[north]- b  (2ms)
          backup   none
          shares   bridge, link north
          because  it would share less if links had more free capacity; the search gave up, so a higher --effort may help too

        link   capacity  working  spare  free  spare is sized for
        north         8        7      0     1
        south         6        0      3     3  bridge

        hazard not avoided  shared by both paths of
        bridge              shop
        link north          shop

        """,
    }
  })
}

test "the reason says that a search gave up while it moved another circuit aside" with scenarios {
  input = """
    hazard bridge
    hazard duct
    site a
    site b
    site c
    link ab a b capacity 3 delay 1ms through bridge duct
    link thin c b capacity 1 delay 3ms
    link cb c b capacity 5 delay 1ms
    link ac a c capacity 2 delay 1ms
    circuit one c a demand 1 max-delay 9ms
    circuit two c b demand 2 max-delay 9ms
    """
  report = """
    Circuits: 2 protected, 0 exposed, 0 unrouted
    Units reserved: 4 working, 4 spare (5 without pooling)

    circuit one: protected
      needs    1 unit from c to a within 9ms
      working  c -[thin]- b -[ab]- a  (4ms)
      backup   c -[ac]- a  (1ms)

    circuit two: protected
      needs    2 units from c to b within 9ms
      working  c -[cb]- b  (1ms)
      backup   c -[ac]- a -[ab]- b  (2ms)

    link  capacity  working  spare  free  spare is sized for
    ab           3        1      2     0  link cb
    thin         1        1      0     0
    cb           5        2      0     3
    ac           2        0      2     0  link cb

    No routed circuit's paths share a hazard.

    """
  with_tool(() => {
    expect run_command("-", input) == CommandResult { stdout: report }
    expect run_command("--effort 2 -", input) == CommandResult { stdout: report }
    expect run_command("--effort 1 -", input).stdout.contains("""
      circuit two: exposed
        needs    2 units from c to b within 9ms
        working  c -[cb]- b  (1ms)
        backup   none
        shares   link cb
        because  it would share less if links had more free capacity; the search gave up, so a higher --effort may help too
      """)
  })
}

test "an unrouted circuit's reason says that a search gave up" with scenarios {
  input = """
    hazard bridge
    hazard duct
    site a
    site b
    link p a b capacity 1 delay 3ms through duct
    link q a b capacity 2 delay 1ms through bridge duct
    link r a b capacity 2 delay 2ms through bridge
    circuit one a b demand 1 max-delay 9ms
    circuit two a b demand 2 max-delay 9ms
    """
  with_tool(() => {
    expect run_command("--effort 2 -", input).stdout.contains("circuit two: exposed\n")
    expect run_command("--effort 1 -", input).stdout.contains("""
      circuit two: unrouted
        needs    2 units from a to b within 9ms
        because  no path within the delay limit has enough free capacity; the search gave up, so a higher --effort may help too
      """)
  })
}

// ## Kept paths

const triangle = """
  site a
  site b
  site c
  link ab a b capacity 10 delay 1ms
  link bc b c capacity 10 delay 1ms
  link ca c a capacity 10 delay 1ms
  """

test "a kept path that's given backward is refused, with its line" with scenarios {
  input = """
    {triangle}
    circuit bank a b demand 4 max-delay 5ms
    working bank ab
    backup bank bc ca
    """
  with_tool(() => {
    expect run_command("-", input)
      == refusal("line 9: this path doesn't join the circuit's ends, from 'a' to 'b'")
  })
}

const one_ferry = """
  hazard bridge
  site a
  site b
  link north a b capacity 10 delay 1ms through bridge
  link south a b capacity 10 delay 2ms through bridge
  link ferry a b capacity 6 delay 3ms
  circuit bank a b demand 4 max-delay 5ms
  circuit shop a b demand 3 max-delay 5ms
  working bank north
  backup bank ferry
  working shop south
  backup shop ferry
  """

test "kept paths that don't fit are refused, with a line for each overfull link" with scenarios {
  north = "link north has capacity 3, but kept paths need 4: 4 working (bank)"
  ferry = "link ferry has capacity 6, but kept paths need 7: 7 spare, sized for bridge (bank, shop)"
  with_tool(() => {
    expect run_command("-", one_ferry) == refusal(ferry)
    expect run_command("-", one_ferry.replace("capacity 10", "capacity 3"))
      == refusal("{north}\ncircuits: {ferry}")
  })
}

test "a kept circuit stays the long way round, and a new one pools spare with it" with scenarios {
  input = """
    {triangle}
    circuit bank a b demand 4 max-delay 2ms
    working bank ca bc  # lit the long way round
    backup bank ab
    circuit shop b c demand 3 max-delay 5ms
    """
  with_tool(() => {
    expect run_command("-", input) == CommandResult {
      stdout: """
        Circuits: 2 protected, 0 exposed, 0 unrouted
        Units reserved: 11 working, 10 spare (10 without pooling)

        circuit bank: protected
          needs    4 units from a to b within 2ms
          working  a -[ca]- c -[bc]- b  (2ms)
          backup   a -[ab]- b  (1ms)
          kept     working and backup

        circuit shop: protected
          needs    3 units from b to c within 5ms
          working  b -[bc]- c  (1ms)
          backup   b -[ab]- a -[ca]- c  (2ms)

        link  capacity  working  spare  free  spare is sized for
        ab          10        0      7     3  link bc
        bc          10        7      0     3
        ca          10        4      3     3  link bc

        No routed circuit's paths share a hazard.

        """,
    }
  })
}

test "a kept circuit gets its capacity before an order that's listed above it" with scenarios {
  input = """
    site a
    site b
    link one a b capacity 5 delay 1ms
    link two a b capacity 5 delay 2ms
    circuit order a b demand 4 max-delay 5ms
    circuit live a b demand 4 max-delay 5ms
    working live two
    backup live one
    """
  with_tool(() => {
    expect run_command("-", input) == CommandResult {
      exit_code: 1,
      stdout: """
        Circuits: 1 protected, 0 exposed, 1 unrouted
        Units reserved: 4 working, 4 spare (4 without pooling)

        circuit order: unrouted
          needs    4 units from a to b within 5ms
          because  no path within the delay limit has enough free capacity

        circuit live: protected
          needs    4 units from a to b within 5ms
          working  a -[two]- b  (2ms)
          backup   a -[one]- b  (1ms)
          kept     working and backup

        link  capacity  working  spare  free  spare is sized for
        one          5        0      4     1  link two
        two          5        4      0     1

        No routed circuit's paths share a hazard.

        """,
    }
  })
}

test "the reason says whether a kept circuit needs only a new backup" with scenarios {
  input = """
    hazard bridge
    site a
    site b
    link north a b capacity 20 delay 1ms through bridge
    link south a b capacity 20 delay 2ms through bridge
    link ferry a b capacity 20 delay 3ms
    circuit bank a b demand 4 max-delay 5ms
    circuit clinic a b demand 2 max-delay 2ms
    circuit shop a b demand 3 max-delay 5ms
    working bank north
    backup bank south
    working clinic north
    backup clinic south
    working shop south
    """
  with_tool(() => {
    expect run_command("-", input) == CommandResult {
      exit_code: 1,
      stdout: """
        Circuits: 1 protected, 2 exposed, 0 unrouted
        Units reserved: 9 working, 9 spare (9 without pooling)

        circuit bank: exposed
          needs    4 units from a to b within 5ms
          working  a -[north]- b  (1ms)
          backup   a -[south]- b  (2ms)
          kept     working and backup
          shares   bridge
          because  its backup is kept, and one that shares less would fit

        circuit clinic: exposed
          needs    2 units from a to b within 2ms
          working  a -[north]- b  (1ms)
          backup   a -[south]- b  (2ms)
          kept     working and backup
          shares   bridge
          because  paths that share less exist, but they break the delay limit

        circuit shop: protected
          needs    3 units from a to b within 5ms
          working  a -[south]- b  (2ms)
          backup   a -[ferry]- b  (3ms)
          kept     working

        link   capacity  working  spare  free  spare is sized for
        north        20        6      0    14
        south        20        3      6    11  link north
        ferry        20        0      3    17  bridge

        hazard not avoided  shared by both paths of
        bridge              bank, clinic

        """,
    }
  })
}

test "the reason says when live traffic would have to move" with scenarios {
  input = """
    hazard bridge
    hazard tunnel
    site a
    site b
    link main a b capacity 4 delay 1ms through bridge tunnel
    link north a b capacity 4 delay 2ms through bridge
    link south a b capacity 4 delay 3ms through tunnel
    circuit bank a b demand 4 max-delay 5ms
    working bank main
    backup bank north
    """
  with_tool(() => {
    expect run_command("-", input) == CommandResult {
      exit_code: 1,
      stdout: """
        Circuits: 0 protected, 1 exposed, 0 unrouted
        Units reserved: 4 working, 4 spare (4 without pooling)

        circuit bank: exposed
          needs    4 units from a to b within 5ms
          working  a -[main]- b  (1ms)
          backup   a -[north]- b  (2ms)
          kept     working and backup
          shares   bridge
          because  its working path is kept, and a pair that shares less would fit

        link   capacity  working  spare  free  spare is sized for
        main          4        4      0     0
        north         4        0      4     0  tunnel
        south         4        0      0     4

        hazard not avoided  shared by both paths of
        bridge              bank

        """,
    }
  })
}

// Only `q` avoids the bridge, and only `p` avoids the duct.
const live_on_both = """
  hazard bridge
  hazard duct
  site a
  site b
  link both a b capacity 9 delay 1ms through bridge duct
  link p a b capacity 9 delay 1ms through bridge
  link q a b capacity 1 delay 1ms through duct
  circuit x a b demand 2 max-delay 9ms
  working x both
  """

test "the reason says when an upgrade would help only if live traffic moved too" with scenarios {
  report = """
    Circuits: 0 protected, 1 exposed, 0 unrouted
    Units reserved: 2 working, 2 spare (2 without pooling)

    circuit x: exposed
      needs    2 units from a to b within 9ms
      working  a -[both]- b  (1ms)
      backup   a -[p]- b  (1ms)
      kept     working
      shares   bridge
      because  its working path is kept, and a pair that shares less would also need more free capacity

    link  capacity  working  spare  free  spare is sized for
    both         9        2      0     7
    p            9        0      2     7  duct
    q            1        0      0     1

    hazard not avoided  shared by both paths of
    bridge              x

    """
  with_tool(() => {
    expect run_command("-", input: live_on_both) == CommandResult { exit_code: 1, stdout: report }
    expect run_command("-", input: "{live_on_both}\nbackup x p") == CommandResult {
      exit_code: 1,
      stdout: report.replace("kept     working", "kept     working and backup"),
    }
  })
}

test "the reason is just capacity when an upgrade would give a safer backup" with scenarios {
  input = """
    hazard bridge
    hazard duct
    site a
    site b
    link both a b capacity 9 delay 1ms through bridge duct
    link p a b capacity 9 delay 1ms through bridge
    link q a b capacity 1 delay 1ms
    circuit x a b demand 2 max-delay 9ms
    working x both
    """
  with_tool(() => {
    expect run_command("-", input) == CommandResult {
      exit_code: 1,
      stdout: """
        Circuits: 0 protected, 1 exposed, 0 unrouted
        Units reserved: 2 working, 2 spare (2 without pooling)

        circuit x: exposed
          needs    2 units from a to b within 9ms
          working  a -[both]- b  (1ms)
          backup   a -[p]- b  (1ms)
          kept     working
          shares   bridge
          because  it would share less if links had more free capacity

        link  capacity  working  spare  free  spare is sized for
        both         9        2      0     7
        p            9        0      2     7  duct
        q            1        0      0     1

        hazard not avoided  shared by both paths of
        bridge              x

        """,
    }
  })
}

// ## Equally safe routes

test "an exposed circuit's live traffic takes the direct link" with scenarios {
  input = """
    hazard bridge
    hazard duct
    hazard flood
    site a
    site b
    site c
    site d
    link ab a b capacity 9 delay 1ms through bridge duct flood
    link ac a c capacity 9 delay 1ms through flood
    link cd c d capacity 9 delay 1ms through flood
    link ad a d capacity 9 delay 1ms through bridge duct
    link db d b capacity 9 delay 1ms
    circuit x a b demand 1 max-delay 9ms
    """
  with_tool(() => {
    expect run_command("-", input) == CommandResult {
      exit_code: 1,
      stdout: """
        Circuits: 0 protected, 1 exposed, 0 unrouted
        Units reserved: 1 working, 3 spare (3 without pooling)

        circuit x: exposed
          needs    1 unit from a to b within 9ms
          working  a -[ab]- b  (1ms)
          backup   a -[ac]- c -[cd]- d -[db]- b  (3ms)
          shares   flood
          because  no two paths in the network share less

        link  capacity  working  spare  free  spare is sized for
        ab           9        1      0     8
        ac           9        0      1     8  bridge
        cd           9        0      1     8  bridge
        ad           9        0      0     9
        db           9        0      1     8  bridge

        hazard not avoided  shared by both paths of
        flood               x

        """,
    }
  })
}

test "of two equally safe backups, the one that needs less spare is taken" with scenarios {
  input = """
    hazard duct
    hazard flood
    site a
    site b
    site c
    site d
    site e
    link ab a b capacity 9 delay 1ms through duct flood
    link ac a c capacity 9 delay 1ms through flood
    link cb c b capacity 9 delay 1ms through flood
    link ad a d capacity 9 delay 1ms through duct
    link de d e capacity 9 delay 1ms
    link eb e b capacity 9 delay 1ms
    circuit x a b demand 1 max-delay 9ms
    working x ab
    """
  with_tool(() => {
    expect run_command("-", input) == CommandResult {
      exit_code: 1,
      stdout: """
        Circuits: 0 protected, 1 exposed, 0 unrouted
        Units reserved: 1 working, 2 spare (2 without pooling)

        circuit x: exposed
          needs    1 unit from a to b within 9ms
          working  a -[ab]- b  (1ms)
          backup   a -[ac]- c -[cb]- b  (2ms)
          kept     working
          shares   flood
          because  its working path is kept, and a pair that shares less would fit

        link  capacity  working  spare  free  spare is sized for
        ab           9        1      0     8
        ac           9        0      1     8  duct
        cb           9        0      1     8  duct
        ad           9        0      0     9
        de           9        0      0     9
        eb           9        0      0     9

        hazard not avoided  shared by both paths of
        flood               x

        """,
    }
  })
}

// ## Recording a plan

test "--paths prints the lines that the file doesn't have yet, with the report's exit code"
    with scenarios {
  input = """
    {triangle}
    site farm
    site island
    link lane c farm capacity 10 delay 1ms
    circuit bank a b demand 2 max-delay 5ms
    circuit shop b c demand 1 max-delay 5ms
    circuit ferry a island demand 1 max-delay 5ms
    circuit sensors farm c demand 1 max-delay 5ms
    circuit clinic c a demand 1 max-delay 5ms
    working clinic bc ab
    working bank ab
    backup bank ca bc
    """
  with_tool(() => {
    expect run_command("--paths -", input) == CommandResult {
      exit_code: 1,
      stdout: """

        working shop bc
        backup shop ab ca
        working sensors lane
        backup clinic ca

        """,
    }
  })
}

test "--paths prints nothing for wrong input" with scenarios {
  too_slow = """
    {triangle}
    circuit bank a b demand 4 max-delay 1.999999ms
    working bank ca bc
    """
  with_tool(() => {
    expect run_command("--paths -", too_slow)
      == refusal("line 8: this path is over the circuit's delay limit of 1.999999ms")
    expect run_command("--paths -", one_ferry) == run_command("-", one_ferry)
  })
}

test "a plan is recorded once, however the file ends and whatever its names are" with scenarios {
  ending = each("", "\r", " # no newline", "\n#")
  input = """
    site a
    site b
    link working a b capacity 10 delay 1ms
    link \u{feff}l#1 a b capacity 10 delay 2ms
    circuit backup a b demand 4 max-delay 2ms{ending}
    """
  lines = "\nworking backup working\nbackup backup \u{feff}l#1\n"
  with_tool(() => {
    expect run_command("--paths -", input) == CommandResult { stdout: lines }
    expect run_command("--paths -", input + lines) == CommandResult { stdout: "\n" }
  })
}

// ## Tried capacities

const harbor = """
  hazard bridge
  site town
  site port
  link road town port capacity 10 delay 1ms through bridge
  link ferry town port capacity 6 delay 3ms
  circuit bank town port demand 4 max-delay 5ms
  circuit shop town port demand 3 max-delay 5ms
  """

const bank_in_service = "{harbor}\nworking bank road\nbackup bank ferry"
const both_in_service = "{bank_in_service}\nworking shop road\nbackup shop ferry"

test "a link is tried at a higher capacity" with scenarios {
  with_tool(() => {
    expect run_command("--capacity ferry=7 harbor") == CommandResult {
      stdout: """
        Circuits: 2 protected, 0 exposed, 0 unrouted
        Units reserved: 7 working, 7 spare (7 without pooling)
        Trying link ferry at capacity 7, where the file has 6

        circuit bank: protected
          needs    4 units from town to port within 5ms
          working  town -[road]- port  (1ms)
          backup   town -[ferry]- port  (3ms)

        circuit shop: protected
          needs    3 units from town to port within 5ms
          working  town -[road]- port  (1ms)
          backup   town -[ferry]- port  (3ms)

        link   capacity  working  spare  free  spare is sized for
        road         10        7      0     3
        ferry         7        0      7     0  bridge

        No routed circuit's paths share a hazard.

        """,
    }
  })
}

test "tried links are listed in the file's order, with no commas" with scenarios {
  input = """
    site a
    site b
    site c
    link ab a b capacity 2 delay 1ms
    link b=c b c capacity 1 delay 1ms
    link ca c a capacity 5 delay 1ms
    circuit bank a b demand 2 max-delay 2ms
    """
  with_tool(() => {
    expect run_command("--capacity ca=5 --capacity b=c=1200 -", input) == CommandResult {
      stdout: """
        Circuits: 1 protected, 0 exposed, 0 unrouted
        Units reserved: 2 working, 4 spare (4 without pooling)
        Trying link b=c at capacity 1200, where the file has 1
        Trying link ca at capacity 5, where the file has 5

        circuit bank: protected
          needs    2 units from a to b within 2ms
          working  a -[ab]- b  (1ms)
          backup   a -[ca]- c -[b=c]- b  (2ms)

        link  capacity  working  spare  free  spare is sized for
        ab           2        2      0     0
        b=c       1200        0      2  1198  link ab
        ca           5        0      2     3  link ab

        No routed circuit's paths share a hazard.

        """,
    }
  })
}

test "a link is tried at no capacity" with scenarios {
  with_tool(() => {
    expect run_command("--capacity road=0 harbor") == CommandResult {
      exit_code: 1,
      stdout: """
        Circuits: 0 protected, 1 exposed, 1 unrouted
        Units reserved: 4 working, 0 spare (0 without pooling)
        Trying link road at capacity 0, where the file has 10

        circuit bank: exposed
          needs    4 units from town to port within 5ms
          working  town -[ferry]- port  (3ms)
          backup   none
          shares   link ferry
          because  it would share less if links had more free capacity

        circuit shop: unrouted
          needs    3 units from town to port within 5ms
          because  no path within the delay limit has enough free capacity

        link   capacity  working  spare  free  spare is sized for
        road          0        0      0     0
        ferry         6        4      0     2

        hazard not avoided  shared by both paths of
        link ferry          bank

        """,
    }
  })
}

test "a file that's overfull gets a report at a capacity that fits" with scenarios {
  with_tool(() => {
    expect run_command("--capacity ferry=8 -", both_in_service) == CommandResult {
      stdout: """
        Circuits: 2 protected, 0 exposed, 0 unrouted
        Units reserved: 7 working, 7 spare (7 without pooling)
        Trying link ferry at capacity 8, where the file has 6

        circuit bank: protected
          needs    4 units from town to port within 5ms
          working  town -[road]- port  (1ms)
          backup   town -[ferry]- port  (3ms)
          kept     working and backup

        circuit shop: protected
          needs    3 units from town to port within 5ms
          working  town -[road]- port  (1ms)
          backup   town -[ferry]- port  (3ms)
          kept     working and backup

        link   capacity  working  spare  free  spare is sized for
        road         10        7      0     3
        ferry         8        0      7     1  bridge

        No routed circuit's paths share a hazard.

        """,
    }
  })
}

test "kept paths that don't fit a tried capacity are refused" with scenarios {
  with_tool(() => {
    expect run_command("--capacity road=3 -", bank_in_service)
      == refusal("link road has capacity 3, but kept paths need 4: 4 working (bank)")
  })
}

test "a wrong --capacity is refused, with the link or the value" with scenarios {
  with_tool(() => {
    expect run_command("--capacity Ferry=7 harbor")
      == refusal("--capacity: no link named 'Ferry' is declared in the file")
    expect run_command("--capacity ferry=7 --capacity road=12 --capacity ferry=7 harbor")
      == refusal("--capacity: link 'ferry' is given twice")
    expect run_command("--capacity ferry=7.5 harbor") == refusal(
      "--capacity: for link 'ferry', expected a whole number of units from 0 to 2^63 - 1, "
        + "but found '7.5'"
    )
    expect run_command("--capacity ferry harbor")
      == refusal("--capacity: expected LINK=UNITS, but found 'ferry'")
    expect run_command("--help").stdout.contains("--capacity LINK=UNITS")
  })
}

test "a link can be tried whatever its name is" with scenarios {
  name = each("-ferry", "--help", "--", "=", "ferry=7", "färja#1")
  option = each("--capacity ", "--capacity=")
  with_tool(() => {
    result = run_command("{option}'{name}=+07' -", input: harbor.replace("ferry", name))
    expect result.exit_code == 0
    expect result.stdout.lines()[2] == "Trying link {name} at capacity 7, where the file has 6"
  })
}

// Such a byte reaches the program as an escape character, which no file may hold.
test "a byte that isn't UTF-8 names no link" with scenarios {
  name = system.decode_file_name([0xff])
  with_tool(() => {
    expect run_command("--capacity '{name}=7' harbor")
      == refusal("--capacity: no link named '\\x\{ff}' is declared in the file")
    expect run_command("--capacity '{name}=7' -", input: harbor.replace("ferry", name))
      == refusal("line 5: this line has a control character")
  })
}

// A file, the options that try some of its links, and what an engineer would do without them.
data DrawnTrial { file: Text, options: Text, edited: Text, trying_lines: List<Text> }

// Half of the files have their first circuits in service, at capacities that the file may not have.
fn draw_trial(seed: Int) -> DrawnTrial {
  var rng = random.new(seed), orders = busy_file(seed)
  if rng.chance(0.5) {
    network =
      network_of(if rng.chance(0.5) { orders } else { orders.replace("capacity ", "capacity 1") })
    recorded = report.render_paths(network, planner.make_plan(network, effort: 200))
    orders.add("{recorded.lines().first_items(rng.between(2, 12)).join("\n")}\n")
  }

  var options = List<Text>(), edited = "", trying_lines = List<Text>()
  for line in orders.lines() {
    var words = line.words().map(word => copy word)
    if words is ["link", name, _, _, "capacity", in_file, ..] and rng.chance(0.4) {
      units = rng.between(0, 24)
      options.push("--capacity {name}={units}")
      trying_lines.push("Trying link {name} at capacity {units}, where the file has {in_file}")
      words[5] = "{units}"
    }

    edited.add("{words.join(" ")}\n")
  }

  rng.shuffle(edit options)
  DrawnTrial { file: orders, options: options.join(" "), edited, trying_lines }
}

test "a run on tried capacities is the edited file's, with a line for each link" (seed: u32)
    with scenarios {
  trial = draw_trial(seed)
  with_tool(() => {
    var expected = run_command("-", trial.edited)
    if expected.exit_code != 2 {
      lines = expected.stdout.lines().map(line => copy line)
      expected.stdout = (lines[..2] + trial.trying_lines + lines[2..]).join("\n") + "\n"
    }

    expect run_command("{trial.options} -", trial.file) == expected
  })
}

test "--paths prints a tried plan that fits the file, with no Trying lines" with scenarios {
  with_tool(() => {
    expect run_command("--paths --capacity road=0 harbor")
      == CommandResult { exit_code: 1, stdout: "\nworking bank ferry\n" }
    expect run_command("--paths --capacity road=40 harbor") == run_command("--paths harbor")
  })
}

test "--paths refuses a tried plan that the file has no room for" with scenarios {
  too_small = "--paths can't record this plan, since it needs 7 on link"
  ferry = "{too_small} ferry, where the file has 6"
  with_tool(() => {
    expect run_command("--paths --capacity ferry=7 harbor") == refusal(ferry)
    expect run_command("--paths --capacity ferry=8 -", both_in_service) == refusal(ferry)
    expect run_command(
      "--paths --capacity ferry=7 --capacity road=7 -",
      input: harbor.replace("capacity 10", "capacity 0"),
    ) == refusal("{too_small} road, where the file has 0\ncircuits: {ferry}")
  })
}

test "--paths prints the edited file's lines just when the real file accepts them" (seed: u32)
    with scenarios {
  trial = draw_trial(seed)
  with_tool(() => {
    edited = run_command("--paths -", trial.edited)
    tried = run_command("--paths {trial.options} -", trial.file)
    if edited.exit_code == 2 or run_command("-", trial.file + edited.stdout).exit_code != 2 {
      expect tried == edited
    } else {
      expect tried.exit_code == 2 and tried.stdout == ""
      expect tried.stderr.starts_with("circuits: --paths can't record this plan")
    }
  })
}
