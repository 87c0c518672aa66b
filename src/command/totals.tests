// Totals, which send one result for each timestamp at which they had records.
import server/scenarios { run_command }
import ../main { success, unfinished, with_tool }

test "a total sends one result, at the tick when it closes a timestamp" with scenarios {
  with_tool(() => {
    scenario = """
      worker a
      operator read on a
      total total on a takes 2
      operator publish on a takes 3
      connect read to total
      connect total to publish
      batch 1 into read records 3
      batch 2 into read at 1 records 2
      batch 1 into read at 20 records 0
      down a from 21 until 31
      """
    expect run_command("", input: scenario) == success("""
      closed at  operator  batch  loop  records
              5  read          2  0           2
             11  total         2  0           2
             14  publish       2  0           1
             20  read          1  0           3
             20  total         1  0           3
             33  publish       1  0           1

      6 of 6 timestamps closed. The run settled at tick 33.
      Messages: 0 sent, 0 lost, 0 repeated. Repeated updates ignored: 0.

      """)
  })
}

test "a total in a loop holds each iteration until the last is complete" with scenarios {
  with_tool(() => {
    scenario = """
      worker a
      operator step on a takes 2
      total barrier on a
      operator out on a
      connect step to barrier
      loop barrier to step
      exit barrier to out
      batch 1 into step loops 1
      batch 1 into step at 10 loops 2
      batch 1 into step at 11
      """
    expect run_command("", input: scenario) == success("""
      closed at  operator  batch  loop  records
             14  step          1  0           3
             15  barrier       1  0           3
             17  step          1  1           1
             18  barrier       1  1           1
             20  step          1  2           1
             21  barrier       1  2           1
             21  step          1  3+          0
             21  barrier       1  3+          0
             22  out           1  0           1

      9 of 9 timestamps closed. The run settled at tick 22.
      Messages: 0 sent, 0 lost, 0 repeated. Repeated updates ignored: 0.

      """)
  })
}

test "a result that's owed holds up what it could reach" with scenarios {
  with_tool(() => {
    scenario = """
      worker a
      worker b
      operator read on a
      total sum on b
      operator publish on a
      connect read to sum
      connect sum to publish
      batch 1 into read records 2
      batch 1 into read at 30 records 0
      batch 2 into publish at 40
      down b from 20
      """
    expect run_command("", input: scenario) == unfinished("""
      closed at  operator  batch  loop  records
             30  read          1  0           2
             41  publish       2  0           1

      sum [batch 1, loop 0] is open on b (down), held up by
        input to read [batch 1, due at 30]: handled, but not yet reported from a to b (down)
      publish [batch 1, loop 0] is open on a, held up by
        result of sum [batch 1, loop 0]: yet to be sent on b (down)

      2 of 4 timestamps closed. The run settled at tick 41.
      Messages: 23 sent, 8 lost, 0 repeated. Repeated updates ignored: 0.

      """)
  })
}

const one_total = """
  worker a
  worker b
  total sum on b
  operator publish on a
  connect sum to publish
  batch 1 into sum records 2

  """

test "a trace has one update for each of a total's records, and one for its result" with scenarios {
  with_tool(() => {
    traced = run_command("--trace", input: one_total).stdout
    expect traced.lines().filter(line => line.contains(": b "))[..5] == [
      "tick 0: b makes b#0: -1 input to sum [batch 1, due at 0], +2 sum [batch 1, loop 0]",
      "tick 1: b makes b#1: -1 sum [batch 1, loop 0], +1 result of sum [batch 1, loop 0]",
      "tick 2: b makes b#2: -1 sum [batch 1, loop 0]",
      "tick 2: b closes sum [batch 1, loop 0]",
      "tick 2: b makes b#3: -1 result of sum [batch 1, loop 0], +1 publish [batch 1, loop 0]",
    ]
  })
}

test "a result is shown as unsent, then as unreported, and then as a record" with scenarios {
  with_tool(() => {
    // b hears at 11 that no more is coming, and a hears at 12 that the result was sent.
    scenario =
      one_total + "operator late on a\nconnect late to sum\nbatch 1 into late at 10 records 0"
    reason = "publish [batch 1, loop 0] is open on a, held up by\n  "
    result = "result of sum [batch 1, loop 0]"
    expect run_command("--until 10", input: scenario).stdout
      .contains("{reason}{result}: yet to be sent on b\n\n")
    expect run_command("--until 11", input: scenario).stdout
      .contains("{reason}{result}: handled, but not yet reported from b to a\n\n")
    expect run_command("", input: scenario + "\ncut a and b from 12").stdout
      .contains("{reason}{result}: handled, but not yet reported from b to a (link cut)\n\n")
    expect run_command("--until 12", input: scenario).stdout
      .contains("{reason}1 record for publish [batch 1, loop 0]: queued on a\n\n")
  })
}
