// Trying links at other capacities with `--capacity`.
import random
import system
import server/scenarios { CommandResult, run_command }
import ../fixtures { busy_file, network_of }
import ../main { harbor, refusal, with_tool }
import ../planner
import ../report

const bank_in_service = "{harbor}\nworking bank road\nbackup bank ferry"
const both_in_service = "{bank_in_service}\nworking shop road\nbackup shop ferry"

test "a link is tried at a higher capacity" with scenarios {
  with_tool(() => {
    expect run_command("--capacity ferry=7 harbor") == CommandResult {
      stdout: """
        Circuits: 2 protected, 0 exposed, 0 unrouted
        Units reserved: 7 working, 7 spare (7 without pooling)
        Trying link ferry at capacity 7, where the file has 6

        circuit bank: protected
          needs    4 units from town to port within 5ms
          working  town -[road]- port  (1ms)
          backup   town -[ferry]- port  (3ms)

        circuit shop: protected
          needs    3 units from town to port within 5ms
          working  town -[road]- port  (1ms)
          backup   town -[ferry]- port  (3ms)

        link   capacity  working  spare  free  spare is sized for
        road         10        7      0     3
        ferry         7        0      7     0  bridge

        No routed circuit's paths share a hazard.

        """,
    }
  })
}

test "tried links are listed in the file's order, with no commas" with scenarios {
  input = """
    site a
    site b
    site c
    link ab a b capacity 2 delay 1ms
    link b=c b c capacity 1 delay 1ms
    link ca c a capacity 5 delay 1ms
    circuit bank a b demand 2 max-delay 2ms
    """
  with_tool(() => {
    expect run_command("--capacity ca=5 --capacity b=c=1200 -", input) == CommandResult {
      stdout: """
        Circuits: 1 protected, 0 exposed, 0 unrouted
        Units reserved: 2 working, 4 spare (4 without pooling)
        Trying link b=c at capacity 1200, where the file has 1
        Trying link ca at capacity 5, where the file has 5

        circuit bank: protected
          needs    2 units from a to b within 2ms
          working  a -[ab]- b  (1ms)
          backup   a -[ca]- c -[b=c]- b  (2ms)

        link  capacity  working  spare  free  spare is sized for
        ab           2        2      0     0
        b=c       1200        0      2  1198  link ab
        ca           5        0      2     3  link ab

        No routed circuit's paths share a hazard.

        """,
    }
  })
}

test "a link is tried at no capacity" with scenarios {
  with_tool(() => {
    expect run_command("--capacity road=0 harbor") == CommandResult {
      exit_code: 1,
      stdout: """
        Circuits: 0 protected, 1 exposed, 1 unrouted
        Units reserved: 4 working, 0 spare (0 without pooling)
        Trying link road at capacity 0, where the file has 10

        circuit bank: exposed
          needs    4 units from town to port within 5ms
          working  town -[ferry]- port  (3ms)
          backup   none
          shares   link ferry
          because  it would share less if links had more free capacity

        circuit shop: unrouted
          needs    3 units from town to port within 5ms
          because  no path within the delay limit has enough free capacity

        link   capacity  working  spare  free  spare is sized for
        road          0        0      0     0
        ferry         6        4      0     2

        hazard not avoided  shared by both paths of
        link ferry          bank

        """,
    }
  })
}

test "a file that's overfull gets a report at a capacity that fits" with scenarios {
  with_tool(() => {
    expect run_command("--capacity ferry=8 -", both_in_service) == CommandResult {
      stdout: """
        Circuits: 2 protected, 0 exposed, 0 unrouted
        Units reserved: 7 working, 7 spare (7 without pooling)
        Trying link ferry at capacity 8, where the file has 6

        circuit bank: protected
          needs    4 units from town to port within 5ms
          working  town -[road]- port  (1ms)
          backup   town -[ferry]- port  (3ms)
          kept     working and backup

        circuit shop: protected
          needs    3 units from town to port within 5ms
          working  town -[road]- port  (1ms)
          backup   town -[ferry]- port  (3ms)
          kept     working and backup

        link   capacity  working  spare  free  spare is sized for
        road         10        7      0     3
        ferry         8        0      7     1  bridge

        No routed circuit's paths share a hazard.

        """,
    }
  })
}

test "kept paths that don't fit a tried capacity are refused" with scenarios {
  with_tool(() => {
    expect run_command("--capacity road=3 -", bank_in_service)
      == refusal("link road has capacity 3, but kept paths need 4: 4 working (bank)")
  })
}

test "a wrong --capacity is refused, with the link or the value" with scenarios {
  with_tool(() => {
    expect run_command("--capacity Ferry=7 harbor")
      == refusal("--capacity: no link named 'Ferry' is declared in the file")
    expect run_command("--capacity ferry=7 --capacity road=12 --capacity ferry=7 harbor")
      == refusal("--capacity: link 'ferry' is given twice")
    expect run_command("--capacity ferry=7.5 harbor") == refusal(
      "--capacity: for link 'ferry', expected a whole number of units from 0 to 2^63 - 1, "
        + "but found '7.5'"
    )
    expect run_command("--capacity ferry harbor")
      == refusal("--capacity: expected LINK=UNITS, but found 'ferry'")
    expect run_command("--help").stdout.contains("--capacity LINK=UNITS")
  })
}

test "a link can be tried whatever its name is" with scenarios {
  name = each("-ferry", "--help", "--", "=", "ferry=7", "färja#1")
  option = each("--capacity ", "--capacity=")
  with_tool(() => {
    result = run_command("{option}'{name}=+07' -", input: harbor.replace("ferry", name))
    expect result.exit_code == 0
    expect result.stdout.lines()[2] == "Trying link {name} at capacity 7, where the file has 6"
  })
}

// Such a byte reaches the program as an escape character, which no file may hold.
test "a byte that isn't UTF-8 names no link" with scenarios {
  name = system.decode_file_name([0xff])
  with_tool(() => {
    expect run_command("--capacity '{name}=7' harbor")
      == refusal("--capacity: no link named '\\x\{ff}' is declared in the file")
    expect run_command("--capacity '{name}=7' -", input: harbor.replace("ferry", name))
      == refusal("line 5: this line has a control character")
  })
}

// A file, the options that try some of its links, and what an engineer would do without them.
data DrawnTrial { file: Text, options: Text, edited: Text, trying_lines: List<Text> }

// Half of the files have their first circuits in service, at capacities that the file may not have.
fn draw_trial(seed: Int) -> DrawnTrial {
  var rng = random.new(seed), orders = busy_file(seed)
  if rng.chance(0.5) {
    network =
      network_of(if rng.chance(0.5) { orders } else { orders.replace("capacity ", "capacity 1") })
    recorded = report.render_paths(network, planner.make_plan(network, effort: 200))
    orders.add("{recorded.lines().first_items(rng.between(2, 12)).join("\n")}\n")
  }

  var options = List<Text>(), edited = "", trying_lines = List<Text>()
  for line in orders.lines() {
    var words = line.words().map(word => copy word)
    if words is ["link", name, _, _, "capacity", in_file, ..] and rng.chance(0.4) {
      units = rng.between(0, 24)
      options.push("--capacity {name}={units}")
      trying_lines.push("Trying link {name} at capacity {units}, where the file has {in_file}")
      words[5] = "{units}"
    }

    edited.add("{words.join(" ")}\n")
  }

  rng.shuffle(edit options)
  DrawnTrial { file: orders, options: options.join(" "), edited, trying_lines }
}

test "a run on tried capacities is the edited file's, with a line for each link" (seed: u32)
    with scenarios {
  trial = draw_trial(seed)
  with_tool(() => {
    var expected = run_command("-", trial.edited)
    if expected.exit_code != 2 {
      lines = expected.stdout.lines().map(line => copy line)
      expected.stdout = (lines[..2] + trial.trying_lines + lines[2..]).join("\n") + "\n"
    }

    expect run_command("{trial.options} -", trial.file) == expected
  })
}

test "--paths prints a tried plan that fits the file, with no Trying lines" with scenarios {
  with_tool(() => {
    expect run_command("--paths --capacity road=0 harbor")
      == CommandResult { exit_code: 1, stdout: "\nworking bank ferry\n" }
    expect run_command("--paths --capacity road=40 harbor") == run_command("--paths harbor")
  })
}

test "--paths refuses a tried plan that the file has no room for" with scenarios {
  too_small = "--paths can't record this plan, since it needs 7 on link"
  ferry = "{too_small} ferry, where the file has 6"
  with_tool(() => {
    expect run_command("--paths --capacity ferry=7 harbor") == refusal(ferry)
    expect run_command("--paths --capacity ferry=8 -", both_in_service) == refusal(ferry)
    expect run_command(
      "--paths --capacity ferry=7 --capacity road=7 -",
      input: harbor.replace("capacity 10", "capacity 0"),
    ) == refusal("{too_small} road, where the file has 0\ncircuits: {ferry}")
  })
}

test "--paths prints the edited file's lines just when the real file accepts them" (seed: u32)
    with scenarios {
  trial = draw_trial(seed)
  with_tool(() => {
    edited = run_command("--paths -", trial.edited)
    tried = run_command("--paths {trial.options} -", trial.file)
    if edited.exit_code == 2 or run_command("-", trial.file + edited.stdout).exit_code != 2 {
      expect tried == edited
    } else {
      expect tried.exit_code == 2 and tried.stdout == ""
      expect tried.stderr.starts_with("circuits: --paths can't record this plan")
    }
  })
}
