// How a scenario's comments and line ends are read.
import server/scenarios { run_command }
import ../main { refusal, success, unfinished, with_tool }

test "a # in a name is part of the name" with scenarios {
  with_tool(() => {
    scenario = """
      worker node#1
      operator x on node#1
      batch 1 into x
      batch 2 into x at 99 records 3
      down node#1 from 100 until 110
      """
    expect run_command("", input: scenario) == success("""
      closed at  operator  batch  loop  records
              1  x             1  0           1
            112  x             2  0           3

      2 of 2 timestamps closed. The run settled at tick 112.
      Messages: 0 sent, 0 lost, 0 repeated. Repeated updates ignored: 0.

      """)
  })
}

test "a # starts a comment where a word would begin" with scenarios {
  with_tool(() => {
    scenario = """
      #two nodes
      worker node#1
      worker node#2\t#the spare
      operator step#1 on node#1 # first
      operator step# on node#2 takes 2 ## second
      connect step#1 to step#
        #batch 2 into step#1
      batch 1 into step#1 records 2 #records 9
      """
    expect run_command("", input: scenario) == success("""
      closed at  operator  batch  loop  records
              2  step#1        1  0           2
              6  step#         1  0           2

      2 of 2 timestamps closed. The run settled at tick 9.
      Messages: 17 sent, 0 lost, 0 repeated. Repeated updates ignored: 0.

      """)
  })
}

test "a number with a # in it is refused" with scenarios {
  with_tool(() => {
    expect run_command("", input: "worker a\noperator x on a\nbatch 1 into x records 3#three\n")
      == refusal("line 3: records needs a number from 0 to 1,000,000,000, not 3#three")
  })
}

test "a lone carriage return ends a line and its comment" with scenarios {
  with_tool(() => {
    scenario = "# nightly load\rworker a\roperator x on a\rbatch 1 into x records 2\r"
      + "batch 2 into x at 10\rdown a from 5\r"
    expect run_command("", input: scenario) == unfinished("""
      closed at  operator  batch  loop  records
              2  x             1  0           2

      x [batch 2, loop 0] is open on a (down), held up by
        input to x [batch 2, due at 10]: yet to arrive on a (down)

      1 of 2 timestamps closed. The run settled at tick 5.
      Messages: 0 sent, 0 lost, 0 repeated. Repeated updates ignored: 0.

      """)
  })
}

test "the kinds of line end may be mixed, and each counts as one line" with scenarios {
  with_tool(() => {
    scenario = "\u{feff}# mixed\r\nworker a\noperator x on a\r\rbatch 1 into x # first\r"
      + "batch 2 into x records 2 # second\r\nbatch 3 into x"
    expect run_command("", input: scenario) == success("""
      closed at  operator  batch  loop  records
              1  x             1  0           1
              3  x             2  0           2
              4  x             3  0           1

      3 of 3 timestamps closed. The run settled at tick 4.
      Messages: 0 sent, 0 lost, 0 repeated. Repeated updates ignored: 0.

      """)
    expect run_command("", input: "worker a\r\n\roperator x on a # one\r\r\nbatch 1 into y\r")
      == refusal("line 5: no earlier line declares the operator y")
  })
}
