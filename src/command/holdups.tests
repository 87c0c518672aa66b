// What the report says is holding up an open timestamp.
import server/scenarios { run_command }
import ../main { one_loop, unfinished, with_tool }

// The line that says what's holding up `sink`.
fn holdup(arguments: Str, faults: Str) -> Text {
  lines = run_command(arguments, input: one_loop + faults).stdout.lines().map(line => copy line)
  at = lines.find_where(line => line.starts_with("sink [batch 7, loop 0] is open on b"))
  lines[(at else panic("sink isn't open")) + 1].trim()
}

test "the report says where the work is that holds up a timestamp" with scenarios {
  with_tool(() => {
    expect holdup("", "down a") == "input to step [batch 7, due at 0]: yet to arrive on a (down)"
    expect holdup("", "down a from 2") == "1 record for step [batch 7, loop 1]: queued on a (down)"
    expect holdup("--until 4", "") == "1 record for sink [batch 7, loop 0]: queued on b"
    expect holdup("", "down b from 3")
      == "1 record for step [batch 7, loop 1]: handled, but not yet reported from a to b (down)"
    expect holdup("", "worker relay\ncut a and b")
      == "1 record for sink [batch 7, loop 0]: in transit from a to b (link cut)"
  })
}

test "a worker that's down isn't shown the holdups of a batch that it has no part in"
    with scenarios {
  with_tool(() => {
    scenario = """
      worker a
      worker b
      operator x on a
      operator y on b
      loop x to x
      batch 2 into y
      batch 1 into x at 1
      batch 1 into x at 2
      batch 1 into x at 3
      batch 1 into x loops 2
      down b
      """
    expect run_command("", input: scenario) == unfinished("""
      closed at  operator  batch  loop  records
              5  x             1  0           4
              5  x             1  1           1
              6  x             1  2           1
              6  x             1  3+          0

      y [batch 2, loop 0] is open on b (down), held up by
        input to y [batch 2, due at 0]: yet to arrive on b (down)

      4 of 5 timestamps closed. The run settled at tick 6.
      Messages: 13 sent, 13 lost, 0 repeated. Repeated updates ignored: 0.

      """)
  })
}

test "the earliest work hides what is stuck further along" with scenarios {
  with_tool(() => {
    scenario = """
      worker a
      worker b
      worker c
      operator x on a takes 10
      operator y on b takes 20
      operator z on c
      connect x to y
      connect y to z
      batch 1 into x records 50
      down b from 25
      """
    expect run_command("--until 100", input: scenario) == unfinished("""
      x [batch 1, loop 0] is open on a, held up by
        40 records for x [batch 1, loop 0]: queued on a
      y [batch 1, loop 0] is open on b (down), held up by
        40 records for x [batch 1, loop 0]: queued on a
        8 records for x [batch 1, loop 0]: handled, but not yet reported from a to b (down)
      z [batch 1, loop 0] is open on c, held up by
        40 records for x [batch 1, loop 0]: queued on a
        1 record for x [batch 1, loop 0]: handled, but not yet reported from a to c

      0 of 3 timestamps closed. The run was stopped at tick 100.
      Messages: 165 sent, 87 lost, 0 repeated. Repeated updates ignored: 0.

      """)
  })
}
