// These tests run the real main on a simulated machine. So do those in command/, which has a file
// for each subject and uses the helpers here.
import server/scenarios { CommandResult, run_command, start_command }

const two_links = """
  site a
  site b
  link north a b capacity 10 delay 1ms
  link south a b capacity 10 delay 2ms
  circuit bank a b demand 4 max-delay 2ms
  """

pub const harbor = """
  hazard bridge
  site town
  site port
  link road town port capacity 10 delay 1ms through bridge
  link ferry town port capacity 6 delay 3ms
  circuit bank town port demand 4 max-delay 5ms
  circuit shop town port demand 3 max-delay 5ms
  """

const readme: [u8] = embed "../README.md"
const river_town: [u8] = embed "../examples/river-town.txt"
const river_town_report: [u8] = embed "../examples/river-town.report"

pub fn with_tool(scene: fn()) {
  scenarios.run(
    main,
    autostart: false,
    files: [("two-links", two_links), ("harbor", harbor)],
    scene,
  )
}

pub fn refusal(message: Str) -> CommandResult {
  CommandResult { exit_code: 2, stderr: "circuits: {message}\n" }
}

test "exits with 0 when every circuit is protected" with scenarios {
  with_tool(() => {
    expect run_command("two-links") == CommandResult {
      stdout: """
        Circuits: 1 protected, 0 exposed, 0 unrouted
        Units reserved: 4 working, 4 spare (4 without pooling)

        circuit bank: protected
          needs    4 units from a to b within 2ms
          working  a -[north]- b  (1ms)
          backup   a -[south]- b  (2ms)

        link   capacity  working  spare  free  spare is sized for
        north        10        4      0     6
        south        10        0      4     6  link north

        No routed circuit's paths share a hazard.

        """,
    }

    expect run_command("-", input: two_links) == run_command("two-links")
    expect run_command("--help").stdout.contains("usage")
    expect run_command("--help").stdout.contains("(200 by default)")
  })
}

test "the network that README.md begins with prints the report that's shown there" with scenarios {
  text = readme.utf8_lossy()
  parts = text.split_text("```\n").list()
  with_tool(() => {
    expect run_command("-", input: parts[1]) == CommandResult { exit_code: 1, stdout: parts[3] }
  })
}

test "the example prints its report, and exits with 1" with scenarios {
  with_tool(() => {
    result = run_command("-", input: river_town.utf8_lossy())
    expect result == CommandResult { exit_code: 1, stdout: river_town_report.utf8_lossy() }
  })
}

test "a hazard on one path's link and the other's site is shared, and one at an end isn't"
    with scenarios {
  input = """
    hazard tower
    hazard hotel
    site a in tower
    site b
    site m in hotel
    link ab a b capacity 2000 delay 0.25ms through hotel
    link am a m capacity 2000 delay 1ms
    link mb m b capacity 1200 delay 1.5ms
    circuit bank a b demand 1200 max-delay 2.5ms
    """
  with_tool(() => {
    expect run_command("-", input) == CommandResult {
      exit_code: 1,
      stdout: """
        Circuits: 0 protected, 1 exposed, 0 unrouted
        Units reserved: 1200 working, 2400 spare (2400 without pooling)

        circuit bank: exposed
          needs    1,200 units from a to b within 2.5ms
          working  a -[ab]- b  (0.25ms)
          backup   a -[am]- m -[mb]- b  (2.5ms)
          shares   hotel
          ends in  tower
          because  no two paths in the network share less

        link  capacity  working  spare  free  spare is sized for
        ab        2000     1200      0   800
        am        2000        0   1200   800  link ab
        mb        1200        0   1200     0  link ab

        hazard not avoided  shared by both paths of
        hotel               bank

        """,
    }
  })
}

test "a circuit with one path or none is reported, and exits with 1" with scenarios {
  with_tool(() => {
    one_path = run_command("-", input: two_links.replace("max-delay 2ms", "max-delay 1.999999ms"))
    expect one_path.exit_code == 1 and one_path.stdout.contains("circuit bank: exposed\n")
    expect one_path.stdout.contains("  backup   none\n  shares   link north\n")
    expect one_path.stdout.contains("they break the delay limit")

    no_path = run_command("-", input: two_links.replace("demand 4", "demand 11"))
    expect no_path.exit_code == 1 and no_path.stdout.contains("circuit bank: unrouted\n")
    expect no_path.stdout.contains("no path within the delay limit has enough free capacity")
  })
}

test "one circuit that isn't protected makes it exit with 1, wherever it's listed" with scenarios {
  odd_one = each(0..3)
  needs = each("demand 1 max-delay 1ms", "demand 11 max-delay 2ms")
  var input = copy two_links.cut_text("circuit").0
  for i in 0..3 {
    input.add("circuit c{i} a b {if i == odd_one { needs } else { "demand 1 max-delay 2ms" }}\n")
  }

  with_tool(() => {
    result = run_command("-", input)
    expect result.exit_code == 1 and result.stdout.starts_with("Circuits: 2 protected, ")
  })
}

test "wrong input is refused with 2" with scenarios {
  with_tool(() => {
    expect run_command("two-links --effort 0").exit_code == 2
    expect run_command("x") == refusal("\"x\": no such file or folder")
    expect run_command("-", input: "") == refusal("the input lists no circuits")
    expect run_command("-", input: "hazard bridge\nsite a in brigde")
      == refusal("line 2: no hazard named 'brigde' is declared above this line")
    expect run_command("-", input: "link ab a b") == refusal(
      "line 1: expected: link NAME SITE SITE capacity UNITS delay TIME [through HAZARD...]"
    )
  })
}

test "a whole file is refused for one misspelled hazard, or for having no circuits" with scenarios {
  with_tool(() => {
    expect run_command("-", input: harbor.replace("through bridge", "through brigde"))
      == refusal("line 4: no hazard named 'brigde' is declared above this line")
    expect run_command("-", input: harbor.cut_text("circuit").0)
      == refusal("the input lists no circuits")
  })
}

test "a reader that goes away ends the tool with 141" with scenarios {
  with_tool(() => {
    process = start_command("two-links")
    process.close_output()
    expect process.wait_for_exit(1m) == 141
  })
}
