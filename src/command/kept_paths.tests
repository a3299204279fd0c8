// Planning around kept paths, and recording a plan with `--paths`.
import server/scenarios { CommandResult, run_command }
import ../main { refusal, with_tool }

// ## Kept paths

const triangle = """
  site a
  site b
  site c
  link ab a b capacity 10 delay 1ms
  link bc b c capacity 10 delay 1ms
  link ca c a capacity 10 delay 1ms
  """

test "a kept path that's given backward is refused, with its line" with scenarios {
  input = """
    {triangle}
    circuit bank a b demand 4 max-delay 5ms
    working bank ab
    backup bank bc ca
    """
  with_tool(() => {
    expect run_command("-", input)
      == refusal("line 9: this path doesn't join the circuit's ends, from 'a' to 'b'")
  })
}

const one_ferry = """
  hazard bridge
  site a
  site b
  link north a b capacity 10 delay 1ms through bridge
  link south a b capacity 10 delay 2ms through bridge
  link ferry a b capacity 6 delay 3ms
  circuit bank a b demand 4 max-delay 5ms
  circuit shop a b demand 3 max-delay 5ms
  working bank north
  backup bank ferry
  working shop south
  backup shop ferry
  """

test "kept paths that don't fit are refused, with a line for each overfull link" with scenarios {
  north = "link north has capacity 3, but kept paths need 4: 4 working (bank)"
  ferry = "link ferry has capacity 6, but kept paths need 7: 7 spare, sized for bridge (bank, shop)"
  with_tool(() => {
    expect run_command("-", one_ferry) == refusal(ferry)
    expect run_command("-", one_ferry.replace("capacity 10", "capacity 3"))
      == refusal("{north}\ncircuits: {ferry}")
  })
}

test "a kept circuit stays the long way round, and a new one pools spare with it" with scenarios {
  input = """
    {triangle}
    circuit bank a b demand 4 max-delay 2ms
    working bank ca bc  # lit the long way round
    backup bank ab
    circuit shop b c demand 3 max-delay 5ms
    """
  with_tool(() => {
    expect run_command("-", input) == CommandResult {
      stdout: """
        Circuits: 2 protected, 0 exposed, 0 unrouted
        Units reserved: 11 working, 10 spare (10 without pooling)

        circuit bank: protected
          needs    4 units from a to b within 2ms
          working  a -[ca]- c -[bc]- b  (2ms)
          backup   a -[ab]- b  (1ms)
          kept     working and backup

        circuit shop: protected
          needs    3 units from b to c within 5ms
          working  b -[bc]- c  (1ms)
          backup   b -[ab]- a -[ca]- c  (2ms)

        link  capacity  working  spare  free  spare is sized for
        ab          10        0      7     3  link bc
        bc          10        7      0     3
        ca          10        4      3     3  link bc

        No routed circuit's paths share a hazard.

        """,
    }
  })
}

test "a kept circuit gets its capacity before an order that's listed above it" with scenarios {
  input = """
    site a
    site b
    link one a b capacity 5 delay 1ms
    link two a b capacity 5 delay 2ms
    circuit order a b demand 4 max-delay 5ms
    circuit live a b demand 4 max-delay 5ms
    working live two
    backup live one
    """
  with_tool(() => {
    expect run_command("-", input) == CommandResult {
      exit_code: 1,
      stdout: """
        Circuits: 1 protected, 0 exposed, 1 unrouted
        Units reserved: 4 working, 4 spare (4 without pooling)

        circuit order: unrouted
          needs    4 units from a to b within 5ms
          because  no path within the delay limit has enough free capacity

        circuit live: protected
          needs    4 units from a to b within 5ms
          working  a -[two]- b  (2ms)
          backup   a -[one]- b  (1ms)
          kept     working and backup

        link  capacity  working  spare  free  spare is sized for
        one          5        0      4     1  link two
        two          5        4      0     1

        No routed circuit's paths share a hazard.

        """,
    }
  })
}

// ## Recording a plan

test "--paths prints the lines that the file doesn't have yet, with the report's exit code"
    with scenarios {
  input = """
    {triangle}
    site farm
    site island
    link lane c farm capacity 10 delay 1ms
    circuit bank a b demand 2 max-delay 5ms
    circuit shop b c demand 1 max-delay 5ms
    circuit ferry a island demand 1 max-delay 5ms
    circuit sensors farm c demand 1 max-delay 5ms
    circuit clinic c a demand 1 max-delay 5ms
    working clinic bc ab
    working bank ab
    backup bank ca bc
    """
  with_tool(() => {
    expect run_command("--paths -", input) == CommandResult {
      exit_code: 1,
      stdout: """

        working shop bc
        backup shop ab ca
        working sensors lane
        backup clinic ca

        """,
    }
  })
}

test "--paths prints nothing for wrong input" with scenarios {
  too_slow = """
    {triangle}
    circuit bank a b demand 4 max-delay 1.999999ms
    working bank ca bc
    """
  with_tool(() => {
    expect run_command("--paths -", too_slow)
      == refusal("line 8: this path is over the circuit's delay limit of 1.999999ms")
    expect run_command("--paths -", one_ferry) == run_command("-", one_ferry)
  })
}

test "a plan is recorded once, however the file ends and whatever its names are" with scenarios {
  ending = each("", "\r", " # no newline", "\n#")
  input = """
    site a
    site b
    link working a b capacity 10 delay 1ms
    link \u{feff}l#1 a b capacity 10 delay 2ms
    circuit backup a b demand 4 max-delay 2ms{ending}
    """
  lines = "\nworking backup working\nbackup backup \u{feff}l#1\n"
  with_tool(() => {
    expect run_command("--paths -", input) == CommandResult { stdout: lines }
    expect run_command("--paths -", input + lines) == CommandResult { stdout: "\n" }
  })
}
