// Which of several equally safe routes a circuit gets.
import server/scenarios { CommandResult, run_command }
import ../main { with_tool }

test "an exposed circuit's live traffic takes the direct link" with scenarios {
  input = """
    hazard bridge
    hazard duct
    hazard flood
    site a
    site b
    site c
    site d
    link ab a b capacity 9 delay 1ms through bridge duct flood
    link ac a c capacity 9 delay 1ms through flood
    link cd c d capacity 9 delay 1ms through flood
    link ad a d capacity 9 delay 1ms through bridge duct
    link db d b capacity 9 delay 1ms
    circuit x a b demand 1 max-delay 9ms
    """
  with_tool(() => {
    expect run_command("-", input) == CommandResult {
      exit_code: 1,
      stdout: """
        Circuits: 0 protected, 1 exposed, 0 unrouted
        Units reserved: 1 working, 3 spare (3 without pooling)

        circuit x: exposed
          needs    1 unit from a to b within 9ms
          working  a -[ab]- b  (1ms)
          backup   a -[ac]- c -[cd]- d -[db]- b  (3ms)
          shares   flood
          because  no two paths in the network share less

        link  capacity  working  spare  free  spare is sized for
        ab           9        1      0     8
        ac           9        0      1     8  bridge
        cd           9        0      1     8  bridge
        ad           9        0      0     9
        db           9        0      1     8  bridge

        hazard not avoided  shared by both paths of
        flood               x

        """,
    }
  })
}

test "of two equally safe backups, the one that needs less spare is taken" with scenarios {
  input = """
    hazard duct
    hazard flood
    site a
    site b
    site c
    site d
    site e
    link ab a b capacity 9 delay 1ms through duct flood
    link ac a c capacity 9 delay 1ms through flood
    link cb c b capacity 9 delay 1ms through flood
    link ad a d capacity 9 delay 1ms through duct
    link de d e capacity 9 delay 1ms
    link eb e b capacity 9 delay 1ms
    circuit x a b demand 1 max-delay 9ms
    working x ab
    """
  with_tool(() => {
    expect run_command("-", input) == CommandResult {
      exit_code: 1,
      stdout: """
        Circuits: 0 protected, 1 exposed, 0 unrouted
        Units reserved: 1 working, 2 spare (2 without pooling)

        circuit x: exposed
          needs    1 unit from a to b within 9ms
          working  a -[ab]- b  (1ms)
          backup   a -[ac]- c -[cb]- b  (2ms)
          kept     working
          shares   flood
          because  its working path is kept, and a pair that shares less would fit

        link  capacity  working  spare  free  spare is sized for
        ab           9        1      0     8
        ac           9        0      1     8  duct
        cb           9        0      1     8  duct
        ad           9        0      0     9
        de           9        0      0     9
        eb           9        0      0     9

        hazard not avoided  shared by both paths of
        flood               x

        """,
    }
  })
}
