// Slips in a file that could pass as protected.
import server/scenarios { CommandResult, run_command }
import ../main { refusal, with_tool }

test "a duct's number doesn't swallow the bridge that follows it" with scenarios {
  input = """
    hazard bridge
    hazard duct
    site a
    site b
    link north a b capacity 10 delay 1ms through duct #7 bridge
    link south a b capacity 10 delay 2ms through bridge
    circuit bank a b demand 5 max-delay 5ms
    """
  with_tool(() => {
    expect run_command("-", input)
      == refusal("line 5: '#7' can't be a name, and a comment needs a space after its #")
  })
}

test "a # may be inside a name or a comment, or begin a line" with scenarios {
  input = """
    #Surveyed in May
    hazard bridge ## see drawing #12
    hazard duct#7
    site a #
    site b
      #link old a b capacity 10 delay 1ms
    link north a b capacity 10 delay 1ms through duct#7 bridge # was #6
    link south a b capacity 10 delay 2ms through bridge
    circuit bank a b demand 5 max-delay 5ms
    """
  with_tool(() => {
    expect run_command("-", input) == CommandResult {
      exit_code: 1,
      stdout: """
        Circuits: 0 protected, 1 exposed, 0 unrouted
        Units reserved: 5 working, 5 spare (5 without pooling)

        circuit bank: exposed
          needs    5 units from a to b within 5ms
          working  a -[north]- b  (1ms)
          backup   a -[south]- b  (2ms)
          shares   bridge
          because  no two paths in the network share less

        link   capacity  working  spare  free  spare is sized for
        north        10        5      0     5
        south        10        0      5     5  duct#7

        hazard not avoided  shared by both paths of
        bridge              bank

        """,
    }
  })
}

// Declares a hazard by each name, with one link through each.
fn two_bridges(one: Str, other: Str) -> Text {
  """
    hazard {one}
    hazard {other}
    site a
    site b
    link north a b capacity 10 delay 1ms through {one}
    link south a b capacity 10 delay 2ms through {other}
    circuit bank a b demand 5 max-delay 5ms
    """
}

fn look_alike_refusal(line: Int, kind: Str, later: Str, earlier: Str) -> CommandResult {
  refusal(
    "line {line}: '{later}' looks like the {kind} '{earlier}' above, and differs only in case, "
      + "in invisible characters or in how an accent is typed"
  )
}

test "one bridge that's declared in two ways doesn't count as two" with scenarios {
  (one, other) = each(("Bridge", "bridge"), ("pont-\u{e9}", "PONT-E\u{301}"))
  with_tool(() => {
    expect run_command("-", input: two_bridges(one, other))
      == look_alike_refusal(2, "hazard", other, one)
  })
}

test "one site or link that's declared in two ways doesn't count as two" with scenarios {
  two_depots = """
    site a
    site b
    site depot
    site de\u{200b}pot
    link l1 a depot capacity 10 delay 1ms
    link l2 depot b capacity 10 delay 1ms
    link l3 a de\u{200b}pot capacity 10 delay 2ms
    link l4 de\u{200b}pot b capacity 10 delay 2ms
    circuit bank a b demand 5 max-delay 5ms
    """
  two_mills = """
    site a
    site b
    link Mill-1 a b capacity 10 delay 1ms
    link mill-1 a b capacity 10 delay 1ms
    circuit bank a b demand 5 max-delay 5ms
    """
  with_tool(() => {
    expect run_command("-", two_depots) == look_alike_refusal(4, "site", "de\u{200b}pot", "depot")
    expect run_command("-", two_mills) == look_alike_refusal(4, "link", "mill-1", "Mill-1")
  })
}

test "an accent makes another name, and so does being of another kind" with scenarios {
  input = """
    hazard pont-e
    hazard pont-\u{e9}
    site Mill
    site b
    link mill Mill b capacity 10 delay 1ms through pont-e
    link south Mill b capacity 10 delay 2ms through pont-\u{e9}
    circuit MILL Mill b demand 5 max-delay 5ms
    """
  with_tool(() => {
    expect run_command("-", input) == CommandResult {
      stdout: """
        Circuits: 1 protected, 0 exposed, 0 unrouted
        Units reserved: 5 working, 5 spare (5 without pooling)

        circuit MILL: protected
          needs    5 units from Mill to b within 5ms
          working  Mill -[mill]- b  (1ms)
          backup   Mill -[south]- b  (2ms)

        link   capacity  working  spare  free  spare is sized for
        mill         10        5      0     5
        south        10        0      5     5  pont-e

        No routed circuit's paths share a hazard.

        """,
    }
  })
}
