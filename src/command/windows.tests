// Running totals with `last`: what each figure covers, and what it waits for.
import server/scenarios { run_command }
import ../main { success, unfinished, with_tool }

test "a window counts the last few batches, beside a total that counts them all" with scenarios {
  with_tool(() => {
    scenario = """
      worker a
      operator read on a
      running week on a last 3
      running ever on a
      connect read to week
      connect read to ever
      batch 1 into read records 1
      batch 2 into read at 10 records 2
      batch 3 into read at 20 records 4
      batch 4 into read at 30 records 8
      batch 5 into read at 40 records 16
      """
    expect run_command("", input: scenario) == success("""
      closed at  operator  batch  loop  records
              1  read          1  0           1
              2  week          1  0           1
              2  ever          1  0           1
             12  read          2  0           2
             13  week          2  0           3
             13  ever          2  0           3
             24  read          3  0           4
             25  week          3  0           7
             25  ever          3  0           7
             38  read          4  0           8
             39  week          4  0          14
             39  ever          4  0          15
             56  read          5  0          16
             57  week          5  0          28
             57  ever          5  0          31

      15 of 15 timestamps closed. The run settled at tick 57.
      Messages: 0 sent, 0 lost, 0 repeated. Repeated updates ignored: 0.

      """)
  })
}

test "a window goes by batch numbers, so one that isn't listed takes up its place" with scenarios {
  with_tool(() => {
    scenario = """
      worker a
      running last on a takes 2 last 3
      operator publish on a
      connect last to publish
      batch 0 into last records 1
      batch 1 into last at 10 records 2
      batch 3 into last at 20 records 4
      batch 4 into last at 30 records 0
      batch 6 into last at 40 records 0
      batch 20 into last at 50 records 8
      """
    expect run_command("", input: scenario) == success("""
      closed at  operator  batch  loop  records
              2  last          0  0           1
              3  publish       0  0           1
             14  last          1  0           3
             15  publish       1  0           1
             28  last          3  0           6
             29  publish       3  0           1
             30  last          4  0           4
             31  publish       4  0           1
             40  last          6  0           0
             41  publish       6  0           1
             66  last         20  0           8
             67  publish      20  0           1

      12 of 12 timestamps closed. The run settled at tick 67.
      Messages: 0 sent, 0 lost, 0 repeated. Repeated updates ignored: 0.

      """)
  })
}

test "a window may cover the highest batch number" with scenarios {
  with_tool(() => {
    highest = Size.largest()
    batches = [0, 99, 100].map(back => "batch {highest - back} into x records {back + 1}\n")
    report = run_command("", input: "worker a\nrunning x on a last 100\n" + batches.join("")).stdout
    expect report.lines()[1..4].map(line => "{line.words().last() else ""}").sorted()
      == ["101", "101", "201"]
  })
}

test "a window waits for the lower batches that it covers" with scenarios {
  with_tool(() => {
    scenario = """
      worker a
      running week on a last 100 takes 2
      operator publish on a
      connect week to publish
      batch 1 into week at 20 records 2
      batch 2 into week records 3
      batch 100 into week at 1 records 1
      batch 101 into week at 40 records 5
      """
    expect run_command("", input: scenario) == success("""
      closed at  operator  batch  loop  records
             24  week          1  0           2
             24  week          2  0           5
             24  week        100  0           6
             25  publish       1  0           1
             26  publish       2  0           1
             27  publish     100  0           1
             50  week        101  0           9
             51  publish     101  0           1

      8 of 8 timestamps closed. The run settled at tick 51.
      Messages: 0 sent, 0 lost, 0 repeated. Repeated updates ignored: 0.

      """)
  })
}

test "a trace closes a batch once, when all that its window covers is done" with scenarios {
  with_tool(() => {
    scenario = """
      worker a
      running pair on a last 2
      batch 2 into pair records 0
      batch 1 into pair at 5
      """
    expect run_command("--trace", input: scenario).stdout.lines()[..7] == [
      "tick 0: a makes a#0: -1 input to pair [batch 2, due at 0], +0 pair [batch 2, loop 0]",
      "tick 5: a makes a#1: -1 input to pair [batch 1, due at 5], +1 pair [batch 1, loop 0]",
      "tick 6: a makes a#2: -1 pair [batch 1, loop 0]",
      "tick 6: a closes pair [batch 1, loop 0]",
      "tick 6: a closes pair [batch 2, loop 0]",
      "tick 6: a makes a#3: -1 result of pair [batch 1, loop 0]",
      "tick 6: a makes a#4: -1 result of pair [batch 2, loop 0]",
    ]
  })
}

test "the loops that a window's result needs come from its own batch" with scenarios {
  with_tool(() => {
    scenario = """
      worker a
      running week on a last 2
      operator refine on a
      connect week to refine
      loop refine to refine
      batch 1 into week records 2 loops 2
      batch 2 into week at 10 records 1 loops 1
      batch 3 into week at 20 records 0 loops 1
      """
    expect run_command("", input: scenario) == success("""
      closed at  operator  batch  loop  records
              2  week          1  0           2
              3  refine        1  0           1
              4  refine        1  1           1
              5  refine        1  2           1
              5  refine        1  3+          0
             11  week          2  0           3
             12  refine        2  0           1
             13  refine        2  1           1
             13  refine        2  2+          0
             20  week          3  0           1
             21  refine        3  0           1
             21  refine        3  1           0
             21  refine        3  2+          0

      13 of 13 timestamps closed. The run settled at tick 21.
      Messages: 0 sent, 0 lost, 0 repeated. Repeated updates ignored: 0.

      """)
  })
}

test "windows of different sizes carry on after an outage" with scenarios {
  with_tool(() => {
    scenario = """
      worker north
      worker south
      operator read on north
      running day on south last 1
      running pair on south last 2
      operator publish on north
      connect read to day
      connect read to pair
      connect pair to publish
      batch 1 into read records 2
      batch 2 into read at 10 records 3
      batch 3 into read at 30 records 4
      down south from 13 until 20
      """
    expect run_command("", input: scenario) == success("""
      closed at  operator  batch  loop  records
              2  read          1  0           2
              4  day           1  0           2
              4  pair          1  0           2
              6  publish       1  0           1
             13  read          2  0           3
             25  day           2  0           3
             25  pair          2  0           5
             27  publish       2  0           1
             34  read          3  0           4
             36  day           3  0           4
             36  pair          3  0           7
             38  publish       3  0           1

      12 of 12 timestamps closed. The run settled at tick 43.
      Messages: 110 sent, 10 lost, 0 repeated. Repeated updates ignored: 0.

      """)
  })
}

test "a window that waits for several batches is given just the holdups of the lowest"
    with scenarios {
  with_tool(() => {
    scenario = """
      worker a
      running week on a last 100 takes 2
      operator publish on a
      connect week to publish
      batch 1 into week at 20 records 2
      batch 2 into week records 3
      batch 100 into week at 1 records 1
      """
    expect run_command("--until 22", input: scenario) == unfinished("""
      week [batch 1, loop 0] is open on a, held up by
        1 record for week [batch 1, loop 0]: queued on a
      publish [batch 1, loop 0] is open on a, held up by
        1 record for week [batch 1, loop 0]: queued on a
      week [batch 2, loop 0] is open on a, held up by
        1 record for week [batch 1, loop 0]: queued on a
      publish [batch 2, loop 0] is open on a, held up by
        1 record for week [batch 1, loop 0]: queued on a
      week [batch 100, loop 0] is open on a, held up by
        1 record for week [batch 1, loop 0]: queued on a
      publish [batch 100, loop 0] is open on a, held up by
        1 record for week [batch 1, loop 0]: queued on a

      0 of 6 timestamps closed. The run was stopped at tick 22.
      Messages: 0 sent, 0 lost, 0 repeated. Repeated updates ignored: 0.

      """)
  })
}

// Batch 1 never comes in, and the others go straight to `pair`.
const stuck_first = """
  worker a
  worker b
  operator slow on b
  running pair on a last 2
  connect slow to pair
  batch 1 into slow
  batch 2 into pair records 2
  batch 3 into pair at 10 records 4
  batch 4 into pair at 20 records 8
  down b
  """

test "a stuck batch only holds up the windows that cover it" with scenarios {
  with_tool(() => {
    result = run_command("", input: stuck_first)
    expect result.exit_code == 1
    expect result.stdout.lines()[..11] == [
      "closed at  operator  batch  loop  records",
      "       14  pair          3  0           6",
      "       28  pair          4  0          12",
      "",
      "slow [batch 1, loop 0] is open on b (down), held up by",
      "  input to slow [batch 1, due at 0]: yet to arrive on b (down)",
      "pair [batch 1, loop 0] is open on a, held up by",
      "  input to slow [batch 1, due at 0]: yet to arrive on b (down)",
      "pair [batch 2, loop 0] is open on a, held up by",
      "  input to slow [batch 1, due at 0]: yet to arrive on b (down)",
      "",
    ]
  })
}

test "a window isn't given the holdups of a batch that it doesn't cover" with scenarios {
  with_tool(() => {
    expect run_command("--until 1", input: stuck_first).stdout.lines()[4..10] == [
      "pair [batch 2, loop 0] is open on a, held up by",
      "  input to slow [batch 1, due at 0]: yet to arrive on b (down)",
      "pair [batch 3, loop 0] is open on a, held up by",
      "  1 record for pair [batch 2, loop 0]: queued on a",
      "pair [batch 4, loop 0] is open on a, held up by",
      "  input to pair [batch 3, due at 10]: yet to arrive on a",
    ]

    // Batch 2 is still open, but its own records are done.
    expect run_command("--until 2", input: stuck_first).stdout.lines()[6..8] == [
      "pair [batch 3, loop 0] is open on a, held up by",
      "  input to pair [batch 3, due at 10]: yet to arrive on a",
    ]
  })
}
