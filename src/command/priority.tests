// Who gets capacity first.
import server/scenarios { CommandResult, run_command }
import ../main { with_tool }

const three_links = """
  site a
  site b
  link quick a b capacity 5 delay 1ms
  link fair a b capacity 5 delay 2ms
  link slow a b capacity 5 delay 5ms
  """

test "a circuit moves aside for the one below it" with scenarios {
  input = """
    {three_links}
    circuit bank a b demand 5 max-delay 5ms
    circuit trader a b demand 5 max-delay 2ms
    """
  with_tool(() => {
    expect run_command("-", input) == CommandResult {
      stdout: """
        Circuits: 2 protected, 0 exposed, 0 unrouted
        Units reserved: 10 working, 5 spare (10 without pooling)

        circuit bank: protected
          needs    5 units from a to b within 5ms
          working  a -[slow]- b  (5ms)
          backup   a -[fair]- b  (2ms)

        circuit trader: protected
          needs    5 units from a to b within 2ms
          working  a -[quick]- b  (1ms)
          backup   a -[fair]- b  (2ms)

        link   capacity  working  spare  free  spare is sized for
        quick         5        5      0     0
        fair          5        0      5     0  link quick
        slow          5        5      0     0

        No routed circuit's paths share a hazard.

        """,
    }
  })
}

test "a circuit at the bottom doesn't take the room that one above it needs" with scenarios {
  input = """
    {three_links}
    circuit bank a b demand 5 max-delay 5ms
    circuit trader a b demand 5 max-delay 2ms
    circuit guest a b demand 1 max-delay 9ms
    """
  with_tool(() => {
    expect run_command("-", input) == CommandResult {
      exit_code: 1,
      stdout: """
        Circuits: 2 protected, 0 exposed, 1 unrouted
        Units reserved: 10 working, 5 spare (10 without pooling)

        circuit bank: protected
          needs    5 units from a to b within 5ms
          working  a -[slow]- b  (5ms)
          backup   a -[fair]- b  (2ms)

        circuit trader: protected
          needs    5 units from a to b within 2ms
          working  a -[quick]- b  (1ms)
          backup   a -[fair]- b  (2ms)

        circuit guest: unrouted
          needs    1 unit from a to b within 9ms
          because  no path within the delay limit has enough free capacity

        link   capacity  working  spare  free  spare is sized for
        quick         5        5      0     0
        fair          5        0      5     0  link quick
        slow          5        5      0     0

        No routed circuit's paths share a hazard.

        """,
    }
  })
}

test "a small circuit keeps its room from a large one below it" with scenarios {
  input = """
    {three_links}
    circuit bank a b demand 5 max-delay 5ms
    circuit guest a b demand 1 max-delay 9ms
    circuit trader a b demand 5 max-delay 2ms
    """
  with_tool(() => {
    expect run_command("-", input) == CommandResult {
      exit_code: 1,
      stdout: """
        Circuits: 2 protected, 0 exposed, 1 unrouted
        Units reserved: 6 working, 5 spare (6 without pooling)

        circuit bank: protected
          needs    5 units from a to b within 5ms
          working  a -[quick]- b  (1ms)
          backup   a -[fair]- b  (2ms)

        circuit guest: protected
          needs    1 unit from a to b within 9ms
          working  a -[slow]- b  (5ms)
          backup   a -[fair]- b  (2ms)

        circuit trader: unrouted
          needs    5 units from a to b within 2ms
          because  no path within the delay limit has enough free capacity

        link   capacity  working  spare  free  spare is sized for
        quick         5        5      0     0
        fair          5        0      5     0  link quick
        slow          5        1      0     4

        No routed circuit's paths share a hazard.

        """,
    }
  })
}

test "a circuit may use room that one above it can't" with scenarios {
  input = """
    {three_links}
    circuit bank a b demand 5 max-delay 2ms
    circuit trader a b demand 5 max-delay 2ms
    circuit guest a b demand 1 max-delay 9ms
    """
  with_tool(() => {
    expect run_command("-", input) == CommandResult {
      exit_code: 1,
      stdout: """
        Circuits: 2 protected, 0 exposed, 1 unrouted
        Units reserved: 6 working, 5 spare (6 without pooling)

        circuit bank: protected
          needs    5 units from a to b within 2ms
          working  a -[quick]- b  (1ms)
          backup   a -[fair]- b  (2ms)

        circuit trader: unrouted
          needs    5 units from a to b within 2ms
          because  no path within the delay limit has enough free capacity

        circuit guest: protected
          needs    1 unit from a to b within 9ms
          working  a -[slow]- b  (5ms)
          backup   a -[fair]- b  (2ms)

        link   capacity  working  spare  free  spare is sized for
        quick         5        5      0     0
        fair          5        0      5     0  link quick
        slow          5        1      0     4

        No routed circuit's paths share a hazard.

        """,
    }
  })
}

test "an earlier circuit's backup comes before a later one's working path" with scenarios {
  input = """
    site a
    site b
    site m
    link quick a b capacity 10 delay 1ms
    link fair a b capacity 5 delay 2ms
    link west a m capacity 5 delay 2ms
    link east m b capacity 5 delay 3ms
    circuit bank a b demand 5 max-delay 5ms
    circuit trader a b demand 5 max-delay 2ms
    circuit guest a m demand 1 max-delay 9ms
    """
  with_tool(() => {
    expect run_command("-", input) == CommandResult {
      exit_code: 1,
      stdout: """
        Circuits: 2 protected, 0 exposed, 1 unrouted
        Units reserved: 10 working, 15 spare (15 without pooling)

        circuit bank: protected
          needs    5 units from a to b within 5ms
          working  a -[quick]- b  (1ms)
          backup   a -[west]- m -[east]- b  (5ms)

        circuit trader: protected
          needs    5 units from a to b within 2ms
          working  a -[quick]- b  (1ms)
          backup   a -[fair]- b  (2ms)

        circuit guest: unrouted
          needs    1 unit from a to m within 9ms
          because  no path within the delay limit has enough free capacity

        link   capacity  working  spare  free  spare is sized for
        quick        10       10      0     0
        fair          5        0      5     0  link quick
        west          5        0      5     0  link quick
        east          5        0      5     0  link quick

        No routed circuit's paths share a hazard.

        """,
    }
  })
}

test "the room that kept paths leave goes to the higher of two circuits" with scenarios {
  input = """
    site a
    site b
    link p a b capacity 6 delay 3ms
    link q a b capacity 8 delay 1ms
    link r a b capacity 4 delay 4ms
    circuit one a b demand 4 max-delay 9ms
    circuit two a b demand 3 max-delay 9ms
    circuit bank a b demand 4 max-delay 9ms
    circuit guest a b demand 3 max-delay 9ms
    working one q
    backup one r
    working two p
    backup two r
    """
  with_tool(() => {
    expect run_command("-", input) == CommandResult {
      exit_code: 1,
      stdout: """
        Circuits: 2 protected, 2 exposed, 0 unrouted
        Units reserved: 14 working, 4 spare (7 without pooling)

        circuit one: protected
          needs    4 units from a to b within 9ms
          working  a -[q]- b  (1ms)
          backup   a -[r]- b  (4ms)
          kept     working and backup

        circuit two: protected
          needs    3 units from a to b within 9ms
          working  a -[p]- b  (3ms)
          backup   a -[r]- b  (4ms)
          kept     working and backup

        circuit bank: exposed
          needs    4 units from a to b within 9ms
          working  a -[q]- b  (1ms)
          backup   none
          shares   link q
          because  it would share less if links had more free capacity

        circuit guest: exposed
          needs    3 units from a to b within 9ms
          working  a -[p]- b  (3ms)
          backup   none
          shares   link p
          because  it would share less if links had more free capacity

        link  capacity  working  spare  free  spare is sized for
        p            6        6      0     0
        q            8        8      0     0
        r            4        0      4     0  link q

        hazard not avoided  shared by both paths of
        link p              guest
        link q              bank

        """,
    }
  })
}

// The report's entry for one circuit, as far as its status.
fn status_in(report: Str, name: Str) -> Text {
  copy (report.cut_text("circuit {name}: ").1 else panic("no such circuit")).cut('\n').0
}

const bank_loses_its_route = """
  site a
  site b
  link p a b capacity 6 delay 3ms
  link q a b capacity 8 delay 1ms
  link r a b capacity 4 delay 4ms
  circuit one a b demand 4 max-delay 9ms
  circuit two a b demand 3 max-delay 9ms
  circuit bank a b demand 4 max-delay 9ms
  circuit guest a b demand 3 max-delay 9ms
  """

const bank_loses_its_protection = """
  site a
  site b
  link p a b capacity 8 delay 1ms
  link q a b capacity 7 delay 1ms
  link r a b capacity 2 delay 3ms
  circuit one a b demand 1 max-delay 9ms
  circuit two a b demand 1 max-delay 9ms
  circuit three a b demand 3 max-delay 9ms
  circuit bank a b demand 3 max-delay 9ms
  circuit guest1 a b demand 1 max-delay 9ms
  circuit guest2 a b demand 1 max-delay 9ms
  """

test "a circuit does no better once the ones below it are deleted" with scenarios {
  input = each(bank_loses_its_route, bank_loses_its_protection)
  with_tool(() => {
    var shorter = copy input.cut_text("circuit guest").0
    for line in run_command("--paths -", input).stdout.lines() {
      if not line.contains(" bank ") and not line.contains(" guest") { shorter.add("{line}\n") }
    }

    expect status_in(run_command("-", input).stdout, "bank")
      == status_in(run_command("-", input: shorter).stdout, "bank")
  })
}
