// Running totals that cover all their lower batches.
import server/scenarios { run_command }
import ../main { success, unfinished, with_tool }

const out_of_order = """
  worker a
  operator read on a
  running sofar on a
  operator publish on a takes 2
  operator archive on a
  connect read to sofar
  connect read to archive
  connect sofar to publish
  batch 0 into archive at 40
  batch 1 into read at 20 records 2
  batch 2 into read records 3
  batch 5 into read at 15 records 0
  """

test "a running total closes its batches in order, and counts the lower ones" with scenarios {
  with_tool(() => {
    expect run_command("", input: out_of_order) == success("""
      closed at  operator  batch  loop  records
              3  read          2  0           3
              4  archive       2  0           3
             15  read          5  0           0
             15  archive       5  0           0
             22  read          1  0           2
             23  sofar         1  0           2
             23  archive       1  0           2
             23  sofar         2  0           5
             23  sofar         5  0           5
             25  publish       1  0           1
             27  publish       2  0           1
             29  publish       5  0           1
             41  archive       0  0           1

      13 of 13 timestamps closed. The run settled at tick 41.
      Messages: 0 sent, 0 lost, 0 repeated. Repeated updates ignored: 0.

      """)
  })
}

test "each running total counts its own records and waits for its own batches" with scenarios {
  with_tool(() => {
    scenario = """
      worker a
      running one on a
      running other on a
      batch 3 into one records 4
      batch 1 into one at 10
      batch 2 into other records 2
      batch 4 into other at 5 records 0
      """
    expect run_command("", input: scenario).stdout.lines()[..5] == [
      "closed at  operator  batch  loop  records",
      "        2  other         2  0           2",
      "        5  other         4  0           2",
      "       11  one           1  0           1",
      "       11  one           3  0           5",
    ]
  })
}

test "a running total's result needs no loops if it had none of that batch's records"
    with scenarios {
  with_tool(() => {
    scenario = """
      worker a
      operator refine on a
      running sofar on a
      operator polish on a
      loop refine to refine
      exit refine to sofar
      connect sofar to polish
      loop polish to polish
      batch 1 into refine records 2 loops 1
      batch 2 into refine records 0 loops 1
      """
    expect run_command("", input: scenario) == success("""
      closed at  operator  batch  loop  records
              0  refine        2  0           0
              0  refine        2  1           0
              0  refine        2  2+          0
              2  refine        1  0           2
              4  refine        1  1           2
              4  refine        1  2+          0
              5  sofar         1  0           2
              5  sofar         2  0           2
              6  polish        1  0           1
              7  polish        2  0           1
              7  polish        2  1           0
              7  polish        2  2+          0
              8  polish        1  1           1
              8  polish        1  2+          0

      14 of 14 timestamps closed. The run settled at tick 8.
      Messages: 0 sent, 0 lost, 0 repeated. Repeated updates ignored: 0.

      """)
  })
}

test "with no records, a running total still owes a result, and a total doesn't" with scenarios {
  with_tool(() => {
    scenario = """
      worker a
      worker b
      operator read on a
      total sum on b
      running sofar on b
      operator x on a
      operator y on a
      connect read to sum
      connect read to sofar
      connect sum to x
      connect sofar to y
      batch 1 into read at 5 records 0
      down b from 2
      """
    expect run_command("", input: scenario) == unfinished("""
      closed at  operator  batch  loop  records
              5  read          1  0           0
              5  x             1  0           0

      sum [batch 1, loop 0] is open on b (down), held up by
        input to read [batch 1, due at 5]: handled, but not yet reported from a to b (down)
      sofar [batch 1, loop 0] is open on b (down), held up by
        input to read [batch 1, due at 5]: handled, but not yet reported from a to b (down)
      y [batch 1, loop 0] is open on a, held up by
        result of sofar [batch 1, loop 0]: yet to be sent on b (down)

      2 of 5 timestamps closed. The run settled at tick 5.
      Messages: 1 sent, 1 lost, 0 repeated. Repeated updates ignored: 0.

      """)
  })
}

test "each open batch of a running total is given just the holdups of the lowest" with scenarios {
  with_tool(() => {
    expect run_command("--until 10", input: out_of_order) == unfinished("""
      closed at  operator  batch  loop  records
              3  read          2  0           3
              4  archive       2  0           3

      archive [batch 0, loop 0] is open on a, held up by
        input to archive [batch 0, due at 40]: yet to arrive on a
      read [batch 1, loop 0] is open on a, held up by
        input to read [batch 1, due at 20]: yet to arrive on a
      sofar [batch 1, loop 0] is open on a, held up by
        input to read [batch 1, due at 20]: yet to arrive on a
      publish [batch 1, loop 0] is open on a, held up by
        input to read [batch 1, due at 20]: yet to arrive on a
      archive [batch 1, loop 0] is open on a, held up by
        input to read [batch 1, due at 20]: yet to arrive on a
      sofar [batch 2, loop 0] is open on a, held up by
        input to read [batch 1, due at 20]: yet to arrive on a
      publish [batch 2, loop 0] is open on a, held up by
        input to read [batch 1, due at 20]: yet to arrive on a
      read [batch 5, loop 0] is open on a, held up by
        input to read [batch 5, due at 15]: yet to arrive on a
      sofar [batch 5, loop 0] is open on a, held up by
        input to read [batch 1, due at 20]: yet to arrive on a
      publish [batch 5, loop 0] is open on a, held up by
        input to read [batch 1, due at 20]: yet to arrive on a
      archive [batch 5, loop 0] is open on a, held up by
        input to read [batch 5, due at 15]: yet to arrive on a

      2 of 13 timestamps closed. The run was stopped at tick 10.
      Messages: 0 sent, 0 lost, 0 repeated. Repeated updates ignored: 0.

      """)
  })
}

test "once a running total's batches can close, each result holds up its own batch" with scenarios {
  with_tool(() => {
    scenario = """
      worker a
      worker b
      operator read on a
      running sofar on b
      operator publish on a
      connect read to sofar
      connect sofar to publish
      batch 1 into read records 0
      batch 2 into read records 0
      down b
      """
    lines = run_command("", input: scenario).stdout.lines().map(line => copy line)
    expect lines[4..12] == [
      "sofar [batch 1, loop 0] is open on b (down), held up by",
      "  input to read [batch 1, due at 0]: handled, but not yet reported from a to b (down)",
      "publish [batch 1, loop 0] is open on a, held up by",
      "  result of sofar [batch 1, loop 0]: yet to be sent on b (down)",
      "sofar [batch 2, loop 0] is open on b (down), held up by",
      "  input to read [batch 1, due at 0]: handled, but not yet reported from a to b (down)",
      "publish [batch 2, loop 0] is open on a, held up by",
      "  result of sofar [batch 2, loop 0]: yet to be sent on b (down)",
    ]
  })
}
