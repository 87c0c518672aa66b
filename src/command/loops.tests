// How loop counts close, and what waits for them.
import server/scenarios { run_command }
import ../main { success, unfinished, with_tool }

test "in a pipeline of loops, each stage's tail waits for all the stages before it" with scenarios {
  with_tool(() => {
    scenario = """
      worker a
      operator x1 on a
      loop x1 to x1
      operator x2 on a
      loop x2 to x2
      operator x3 on a
      loop x3 to x3
      connect x1 to x2
      connect x2 to x3
      batch 1 into x1
      batch 2 into x1 loops 1
      """
    expect run_command("--until 3", input: scenario) == unfinished("""
      closed at  operator  batch  loop  records
              1  x1            1  0           1
              1  x1            1  1+          0
              2  x2            1  0           1
              2  x2            1  1+          0
              2  x1            2  0           1
              3  x3            1  0           1
              3  x3            1  1+          0
              3  x2            2  0           1
              3  x1            2  1           1
              3  x1            2  2+          0

      x3 [batch 2, loop 0] is open on a, held up by
        1 record for x3 [batch 2, loop 0]: queued on a
      x2 [batch 2, loop 1] is open on a, held up by
        2 records for x2 [batch 2, loop 1]: queued on a
      x3 [batch 2, loop 1] is open on a, held up by
        1 record for x3 [batch 2, loop 0]: queued on a
        2 records for x2 [batch 2, loop 1]: queued on a
      x2 [batch 2, loop 2+] is open on a, held up by
        2 records for x2 [batch 2, loop 1]: queued on a
      x3 [batch 2, loop 2+] is open on a, held up by
        1 record for x3 [batch 2, loop 0]: queued on a
        2 records for x2 [batch 2, loop 1]: queued on a

      10 of 15 timestamps closed. The run was stopped at tick 3.
      Messages: 0 sent, 0 lost, 0 repeated. Repeated updates ignored: 0.

      """)
  })
}

test "what lies past a loop's tail closes in its turn, and so sends its result" with scenarios {
  with_tool(() => {
    scenario = """
      worker a
      operator x on a
      operator y on a
      operator z on a
      operator w on a
      total near on a
      total far on a
      loop x to y
      connect y to z
      loop z to y
      connect z to w
      exit w to far
      exit x to near
      batch 1 into near
      batch 1 into far
      batch 1 into x at 5 records 0
      """
    traced = run_command("--trace", input: scenario).stdout
    expect traced.lines().filter_map(line => "{try line.strip_prefix("tick 5: a ")}")[1..] == [
      "closes x [batch 1, loop 0]",
      "closes near [batch 1, loop 0]",
      "closes far [batch 1, loop 0]",
      "closes y [batch 1, loop 1+]",
      "closes z [batch 1, loop 1+]",
      "closes w [batch 1, loop 1+]",
      "makes a#5: -1 result of near [batch 1, loop 0]",
      "makes a#6: -1 result of far [batch 1, loop 0]",
    ]
  })
}

test "an exit from an operator with no loop takes a copy on every pass" with scenarios {
  with_tool(() => {
    scenario = """
      worker a
      operator p on a
      operator q on a
      operator out on a
      connect p to q
      loop q to p
      exit p to out
      batch 1 into p loops 1
      """
    expect run_command("--trace", input: scenario) == success("""
      tick 0: a makes a#0: -1 input to p [batch 1, due at 0], +1 p [batch 1, loop 0]
      tick 1: a makes a#1: -1 p [batch 1, loop 0], +1 q [batch 1, loop 0], +1 out [batch 1, loop 0]
      tick 1: a closes p [batch 1, loop 0]
      tick 2: a makes a#2: -1 q [batch 1, loop 0], +1 p [batch 1, loop 1]
      tick 2: a closes q [batch 1, loop 0]
      tick 2: a makes a#3: -1 out [batch 1, loop 0]
      tick 3: a makes a#4: -1 p [batch 1, loop 1], +1 q [batch 1, loop 1], +1 out [batch 1, loop 0]
      tick 3: a closes p [batch 1, loop 1]
      tick 4: a makes a#5: -1 q [batch 1, loop 1]
      tick 4: a closes q [batch 1, loop 1]
      tick 4: a closes p [batch 1, loop 2+]
      tick 4: a closes q [batch 1, loop 2+]
      tick 4: a makes a#6: -1 out [batch 1, loop 0]
      tick 4: a closes out [batch 1, loop 0]
      closed at  operator  batch  loop  records
              1  p             1  0           1
              2  q             1  0           1
              3  p             1  1           1
              4  out           1  0           2
              4  q             1  1           1
              4  p             1  2+          0
              4  q             1  2+          0

      7 of 7 timestamps closed. The run settled at tick 4.
      Messages: 0 sent, 0 lost, 0 repeated. Repeated updates ignored: 0.

      """)
  })
}
