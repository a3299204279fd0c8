// The `because` line of a circuit that isn't protected.
import server/scenarios { CommandResult, run_command }
import ../main { with_tool }

// ## Circuits with no kept path

test "the reason names the layout or the delay limit when no capacity would help" with scenarios {
  input = """
    site a
    site m
    site c
    site b
    site island
    link spur a m capacity 3 delay 1ms
    link mb m b capacity 9 delay 1ms
    link mc m c capacity 9 delay 1ms
    link cb c b capacity 9 delay 1ms
    circuit farm a b demand 3 max-delay 3ms
    circuit trader m b demand 1 max-delay 0.999999ms
    circuit light b island demand 1 max-delay 9ms
    """
  with_tool(() => {
    expect run_command("-", input) == CommandResult {
      exit_code: 1,
      stdout: """
        Circuits: 0 protected, 1 exposed, 2 unrouted
        Units reserved: 6 working, 6 spare (6 without pooling)

        circuit farm: exposed
          needs    3 units from a to b within 3ms
          working  a -[spur]- m -[mb]- b  (2ms)
          backup   a -[spur]- m -[mc]- c -[cb]- b  (3ms)
          shares   link spur, site m
          because  no two paths in the network share less

        circuit trader: unrouted
          needs    1 unit from m to b within 0.999999ms
          because  every path is over the delay limit

        circuit light: unrouted
          needs    1 unit from b to island within 9ms
          because  no links connect its ends

        link  capacity  working  spare  free  spare is sized for
        spur         3        3      0     0
        mb           9        3      0     6
        mc           9        0      3     6  link mb
        cb           9        0      3     6  link mb

        hazard not avoided  shared by both paths of
        site m              farm
        link spur           farm

        """,
    }
  })
}

test "the reason says that the search gave up, and more effort finds the pair" with scenarios {
  input = """
    hazard bridge
    hazard tunnel
    site a
    site b
    site m
    site n
    site o
    link quick a b capacity 1 delay 1ms through bridge tunnel
    link am a m capacity 1 delay 1ms through bridge
    link mb m b capacity 1 delay 1ms
    link an a n capacity 1 delay 1ms through tunnel
    link no n o capacity 1 delay 1ms
    link ob o b capacity 1 delay 1ms
    circuit bank a b demand 1 max-delay 3ms
    """
  with_tool(() => {
    expect run_command("--effort 1 -", input) == CommandResult {
      exit_code: 1,
      stdout: """
        Circuits: 0 protected, 1 exposed, 0 unrouted
        Units reserved: 1 working, 2 spare (2 without pooling)

        circuit bank: exposed
          needs    1 unit from a to b within 3ms
          working  a -[quick]- b  (1ms)
          backup   a -[am]- m -[mb]- b  (2ms)
          shares   bridge
          because  the search gave up, and a higher --effort may find paths that share less

        link   capacity  working  spare  free  spare is sized for
        quick         1        1      0     0
        am            1        0      1     0  tunnel
        mb            1        0      1     0  tunnel
        an            1        0      0     1
        no            1        0      0     1
        ob            1        0      0     1

        hazard not avoided  shared by both paths of
        bridge              bank

        """,
    }

    expect run_command("--paths -", input)
      == CommandResult { stdout: "\nworking bank am mb\nbackup bank an no ob\n" }
  })
}

test "a full link is mentioned even though the search gave up" with scenarios {
  input = """
    hazard bridge
    site a
    site b
    link north a b capacity 8 delay 2ms through bridge
    link south a b capacity 6 delay 3ms
    circuit bank a b demand 3 max-delay 6ms
    circuit shop a b demand 4 max-delay 6ms
    """
  with_tool(() => {
    expect run_command("--effort 1 -", input) == CommandResult {
      exit_code: 1,
      stdout: """
        Circuits: 1 protected, 1 exposed, 0 unrouted
        Units reserved: 7 working, 3 spare (3 without pooling)

        circuit bank: protected
          needs    3 units from a to b within 6ms
          working  a -[north]- b  (2ms)
          backup   a -[south]- b  (3ms)

        circuit shop: exposed
          needs    4 units from a to b within 6ms
          working  a -[north]- b  (2ms)
          backup   none
          shares   bridge, link north
          because  it would share less if links had more free capacity; the search gave up, so a higher --effort may help too

        link   capacity  working  spare  free  spare is sized for
        north         8        7      0     1
        south         6        0      3     3  bridge

        hazard not avoided  shared by both paths of
        bridge              shop
        link north          shop

        """,
    }
  })
}

test "the reason says that a search gave up while it moved another circuit aside" with scenarios {
  input = """
    hazard bridge
    hazard duct
    site a
    site b
    site c
    link ab a b capacity 3 delay 1ms through bridge duct
    link thin c b capacity 1 delay 3ms
    link cb c b capacity 5 delay 1ms
    link ac a c capacity 2 delay 1ms
    circuit one c a demand 1 max-delay 9ms
    circuit two c b demand 2 max-delay 9ms
    """
  report = """
    Circuits: 2 protected, 0 exposed, 0 unrouted
    Units reserved: 4 working, 4 spare (5 without pooling)

    circuit one: protected
      needs    1 unit from c to a within 9ms
      working  c -[thin]- b -[ab]- a  (4ms)
      backup   c -[ac]- a  (1ms)

    circuit two: protected
      needs    2 units from c to b within 9ms
      working  c -[cb]- b  (1ms)
      backup   c -[ac]- a -[ab]- b  (2ms)

    link  capacity  working  spare  free  spare is sized for
    ab           3        1      2     0  link cb
    thin         1        1      0     0
    cb           5        2      0     3
    ac           2        0      2     0  link cb

    No routed circuit's paths share a hazard.

    """
  with_tool(() => {
    expect run_command("-", input) == CommandResult { stdout: report }
    expect run_command("--effort 2 -", input) == CommandResult { stdout: report }
    expect run_command("--effort 1 -", input).stdout.contains("""
      circuit two: exposed
        needs    2 units from c to b within 9ms
        working  c -[cb]- b  (1ms)
        backup   none
        shares   link cb
        because  it would share less if links had more free capacity; the search gave up, so a higher --effort may help too
      """)
  })
}

test "an unrouted circuit's reason says that a search gave up" with scenarios {
  input = """
    hazard bridge
    hazard duct
    site a
    site b
    link p a b capacity 1 delay 3ms through duct
    link q a b capacity 2 delay 1ms through bridge duct
    link r a b capacity 2 delay 2ms through bridge
    circuit one a b demand 1 max-delay 9ms
    circuit two a b demand 2 max-delay 9ms
    """
  with_tool(() => {
    expect run_command("--effort 2 -", input).stdout.contains("circuit two: exposed\n")
    expect run_command("--effort 1 -", input).stdout.contains("""
      circuit two: unrouted
        needs    2 units from a to b within 9ms
        because  no path within the delay limit has enough free capacity; the search gave up, so a higher --effort may help too
      """)
  })
}

// ## Circuits in service

test "the reason says whether a kept circuit needs only a new backup" with scenarios {
  input = """
    hazard bridge
    site a
    site b
    link north a b capacity 20 delay 1ms through bridge
    link south a b capacity 20 delay 2ms through bridge
    link ferry a b capacity 20 delay 3ms
    circuit bank a b demand 4 max-delay 5ms
    circuit clinic a b demand 2 max-delay 2ms
    circuit shop a b demand 3 max-delay 5ms
    working bank north
    backup bank south
    working clinic north
    backup clinic south
    working shop south
    """
  with_tool(() => {
    expect run_command("-", input) == CommandResult {
      exit_code: 1,
      stdout: """
        Circuits: 1 protected, 2 exposed, 0 unrouted
        Units reserved: 9 working, 9 spare (9 without pooling)

        circuit bank: exposed
          needs    4 units from a to b within 5ms
          working  a -[north]- b  (1ms)
          backup   a -[south]- b  (2ms)
          kept     working and backup
          shares   bridge
          because  its backup is kept, and one that shares less would fit

        circuit clinic: exposed
          needs    2 units from a to b within 2ms
          working  a -[north]- b  (1ms)
          backup   a -[south]- b  (2ms)
          kept     working and backup
          shares   bridge
          because  paths that share less exist, but they break the delay limit

        circuit shop: protected
          needs    3 units from a to b within 5ms
          working  a -[south]- b  (2ms)
          backup   a -[ferry]- b  (3ms)
          kept     working

        link   capacity  working  spare  free  spare is sized for
        north        20        6      0    14
        south        20        3      6    11  link north
        ferry        20        0      3    17  bridge

        hazard not avoided  shared by both paths of
        bridge              bank, clinic

        """,
    }
  })
}

test "the reason says when live traffic would have to move" with scenarios {
  input = """
    hazard bridge
    hazard tunnel
    site a
    site b
    link main a b capacity 4 delay 1ms through bridge tunnel
    link north a b capacity 4 delay 2ms through bridge
    link south a b capacity 4 delay 3ms through tunnel
    circuit bank a b demand 4 max-delay 5ms
    working bank main
    backup bank north
    """
  with_tool(() => {
    expect run_command("-", input) == CommandResult {
      exit_code: 1,
      stdout: """
        Circuits: 0 protected, 1 exposed, 0 unrouted
        Units reserved: 4 working, 4 spare (4 without pooling)

        circuit bank: exposed
          needs    4 units from a to b within 5ms
          working  a -[main]- b  (1ms)
          backup   a -[north]- b  (2ms)
          kept     working and backup
          shares   bridge
          because  its working path is kept, and a pair that shares less would fit

        link   capacity  working  spare  free  spare is sized for
        main          4        4      0     0
        north         4        0      4     0  tunnel
        south         4        0      0     4

        hazard not avoided  shared by both paths of
        bridge              bank

        """,
    }
  })
}

// Only `q` avoids the bridge, and only `p` avoids the duct.
const live_on_both = """
  hazard bridge
  hazard duct
  site a
  site b
  link both a b capacity 9 delay 1ms through bridge duct
  link p a b capacity 9 delay 1ms through bridge
  link q a b capacity 1 delay 1ms through duct
  circuit x a b demand 2 max-delay 9ms
  working x both
  """

test "the reason says when an upgrade would help only if live traffic moved too" with scenarios {
  report = """
    Circuits: 0 protected, 1 exposed, 0 unrouted
    Units reserved: 2 working, 2 spare (2 without pooling)

    circuit x: exposed
      needs    2 units from a to b within 9ms
      working  a -[both]- b  (1ms)
      backup   a -[p]- b  (1ms)
      kept     working
      shares   bridge
      because  its working path is kept, and a pair that shares less would also need more free capacity

    link  capacity  working  spare  free  spare is sized for
    both         9        2      0     7
    p            9        0      2     7  duct
    q            1        0      0     1

    hazard not avoided  shared by both paths of
    bridge              x

    """
  with_tool(() => {
    expect run_command("-", input: live_on_both) == CommandResult { exit_code: 1, stdout: report }
    expect run_command("-", input: "{live_on_both}\nbackup x p") == CommandResult {
      exit_code: 1,
      stdout: report.replace("kept     working", "kept     working and backup"),
    }
  })
}

test "the reason is just capacity when an upgrade would give a safer backup" with scenarios {
  input = """
    hazard bridge
    hazard duct
    site a
    site b
    link both a b capacity 9 delay 1ms through bridge duct
    link p a b capacity 9 delay 1ms through bridge
    link q a b capacity 1 delay 1ms
    circuit x a b demand 2 max-delay 9ms
    working x both
    """
  with_tool(() => {
    expect run_command("-", input) == CommandResult {
      exit_code: 1,
      stdout: """
        Circuits: 0 protected, 1 exposed, 0 unrouted
        Units reserved: 2 working, 2 spare (2 without pooling)

        circuit x: exposed
          needs    2 units from a to b within 9ms
          working  a -[both]- b  (1ms)
          backup   a -[p]- b  (1ms)
          kept     working
          shares   bridge
          because  it would share less if links had more free capacity

        link  capacity  working  spare  free  spare is sized for
        both         9        2      0     7
        p            9        0      2     7  duct
        q            1        0      0     1

        hazard not avoided  shared by both paths of
        bridge              x

        """,
    }
  })
}
