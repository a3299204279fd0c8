// These tests run the real main on a simulated machine.
import server/scenarios { CommandResult, run_command, start_command }

const two_links = """
  site a
  site b
  link north a b capacity 10 delay 1ms
  link south a b capacity 10 delay 2ms
  circuit bank a b demand 4 max-delay 2ms
  """

fn with_tool(scene: fn()) {
  scenarios.run(main, autostart: false, files: [("two-links", two_links)], scene)
}

fn refusal(message: Str) -> CommandResult {
  CommandResult { exit_code: 2, stderr: "circuits: {message}\n" }
}

test "reads a file or standard input" with scenarios {
  with_tool(() => {
    expect run_command("two-links") == CommandResult { stdout: "2 links, 1 circuits\n" }
    expect run_command("-", input: two_links) == run_command("two-links")
    expect run_command("--help").stdout.contains("usage")
  })
}

test "wrong input is refused with 2" with scenarios {
  with_tool(() => {
    expect run_command("x") == refusal("\"x\": no such file or folder")
    expect run_command("-", input: "") == refusal("the input lists no circuits")
    expect run_command("-", input: "hazard bridge\nsite a in brigde")
      == refusal("line 2: no hazard named 'brigde' is declared above this line")
    expect run_command("-", input: "link ab a b") == refusal(
      "line 1: expected: link NAME SITE SITE capacity UNITS delay TIME [through HAZARD...]"
    )
  })
}

test "a reader that goes away ends the tool with 141" with scenarios {
  with_tool(() => {
    process = start_command("two-links")
    process.close_output()
    expect process.wait_for_exit(1m) == 141
  })
}
