// The command: reads a network, plans its circuits and prints the report or the paths.
import cli
import io
import system
import ./kept
import ./network { Network }
import ./pairs { Effort }
import ./parse
import ./plan { Plan, Status }
import ./planner
import ./printout
import ./report
import ./rules
import ./trials

// Routes working and backup circuits so that they share no hazard.
data Options {
  file: cli.FileOrDash,         // the network and its circuits, or - for standard input
  effort: Effort = 200,         // how many pairs of paths to try in one search
  paths: Bool,                  // print the lines that would keep this plan, and no report
  capacity: List<cli.AnyText>,  // try a link at another capacity than the file's
}

Options is cli.Cli { file as "FILE", capacity as "--capacity LINK=UNITS" }

// A link's name may start with a dash, which is why these are read as AnyText.
fn Options.capacity_texts(self) -> List<Text> {
  claim result.size == @capacity.size
    and (every i, option in @capacity { result[i] == option.text() })

  @capacity.map(option => option.text())
}

// The ways that a run can fail. Each one holds the message for the user.
type Failure = bad_input(Text) | write_failed(Text)

fn load(file: cli.FileOrDash) -> Network {
  claim before io.reader_or_stdin(path) { path == file.path() }
  claim if succeeds {
    any io.Reader.read_all(_, _) returned input { parse.read_network(input) == result }
  }

  claim if succeeds { result.circuits.size > 0 }

  input = io.reader_or_stdin(file.path()).read_all() catch e { fail Failure.bad_input("{e}") }
  network = parse.read_network(input) catch bad {
    fail Failure.bad_input("line {bad.number}: {bad.problem.message()}")
  }

  // Otherwise an empty file, or a pipe whose writer died, would pass as fully protected.
  if network.circuits.is_empty() { fail Failure.bad_input("the input lists no circuits") }
  network
}

fn refuse_overloads(network: Network) {
  overloads = kept.overloads(network).map(overload => report.overload_text(network, overload))
  if not overloads.is_empty() { fail Failure.bad_input(overloads.join("\n")) }
}

// The paths go into the file as it is, which would refuse any that fit only a tried capacity.
fn refuse_unrecordable(filed: Network, plan: Plan) {
  claim succeeds == rules.fits_capacities(filed, plan)

  var messages = List<Text>()
  for i, link in filed.links {
    needed = plan.reservations[i].working + plan.reservations[i].spare
    if needed > link.capacity {
      messages.push(
        "--paths can't record this plan, since it needs {needed} on link {link.name}, "
          + "where the file has {link.capacity}"
      )
    }
  }

  if not messages.is_empty() { fail Failure.bad_input(messages.join("\n")) }
}

fn wrong_capacity(problem: trials.Problem) -> Failure {
  :bad_input("--capacity: {problem.message()}")
}

fn run(options: Options) -> u8 {
  // What's printed is the report on the input's plan, or its paths, and the exit code is that
  // plan's. A claim can only call functions that always give the same result, so these depend on
  // nothing but the input and the options.
  claim if succeeds {
    any io.Reader.read_all(_, _) returned input {
      filed = parse.read_network(input)
      capacities = trials.read_capacities(options.capacity_texts())
      network = trials.apply(filed, capacities)
      plan = planner.make_plan(network, options.effort)
      (if options.paths {
        io.printed() == report.render_paths(network, plan) and rules.fits_capacities(filed, plan)
      } else {
        io.printed() == report.render(network, plan, trials.list(filed, capacities))
      }) and result == if plan.routes.all(route => printout.is_protected(route)) { 0 } else { 1 }
    }
  }

  claim io.Reader.read_all.calls.size <= 1
  claim if fails :bad_input(_) { io.printed() == "" }

  capacities = trials.read_capacities(options.capacity_texts()) catch e { fail wrong_capacity(e) }
  filed = load(options.file)
  network = trials.apply(filed, capacities) catch e { fail wrong_capacity(e) }
  refuse_overloads(network)

  plan = planner.make_plan(network, options.effort)
  (what, output) = if options.paths {
    refuse_unrecordable(filed, plan)
    ("list of paths", report.render_paths(network, plan))
  } else {
    ("report", report.render(network, plan, trials.list(filed, capacities)))
  }

  io.with_stdout(print => print(output)) catch e {
    fail Failure.write_failed("the {what} is incomplete: {e.text()}")
  }

  if plan.routes.all(route => Status.of(route) == :protected) { 0 } else { 1 }
}

fn report_error(exit_code: u8, message: Str) -> u8 {
  for line in message.lines() { Log.line("circuits: {system.unquoted_line(line)}") }
  exit_code
}

fn main() -> u8 {
  claim every run(_) returned exit_code { result == exit_code }
  claim if run failed :bad_input(_) { result == 2 }
  claim if run failed :write_failed(_) { result == 3 }
  claim before run(options) {
    any cli.read<Options>(_, _, _, _, _) returned given { given == options }
  }

  claim cli.read<Options>.calls.size == 1
  claim if cli.read<Options> returned _ { run.calls.size == 1 }
  claim never uses Stdout except [run, cli.read, cli.report]

  options = cli.read<Options>("circuits") catch e { return cli.report(e) }
  run(options) catch failure {
    match failure {
      :bad_input(message) => report_error(2, message)
      :write_failed(message) => report_error(3, message)
    }
  }
}
