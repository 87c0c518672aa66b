// The report's table, the exit codes and the options.
import server/scenarios { run_command, write_file }
import ../main { one_loop, success, unfinished, with_tool }

const refine: [u8] = embed "../../examples/refine.flow"

test "the report says when each timestamp closed" with scenarios {
  with_tool(() => {
    result = run_command("", input: one_loop)
    expect result.exit_code == 0 and result.stderr == ""
    expect result.stdout.lines()[..7] == [
      "closed at  operator  batch  loop  records",
      "        1  step          7  0           1",
      "        2  step          7  1           1",
      "        2  step          7  2+          0",
      "        6  sink          7  0           1",
      "",
      // The last update gets to a at 7. It asks b about that at 9, and has the answer at 11.
      "4 of 4 timestamps closed. The run settled at tick 11.",
    ]
  })
}

test "a run that stops with a timestamp open exits with 1" with scenarios {
  with_tool(() => {
    stopped = run_command("--until 5", input: one_loop)
    expect stopped.exit_code == 1
    expect stopped.stdout.contains("3 of 4 timestamps closed. The run was stopped at tick 5.")
    expect run_command("--until 6", input: one_loop).exit_code == 0
    expect run_command("", input: one_loop + "down b").exit_code == 1
  })
}

test "an empty scenario has nothing to close" with scenarios {
  with_tool(() => {
    result = run_command("", input: "\u{feff}# Nothing yet\r\n")
    expect result.exit_code == 0 and result.stdout.starts_with("0 of 0 timestamps closed.")
  })
}

test "a trace shows each update, and that its repeat is ignored" with scenarios {
  with_tool(() => {
    scenario = one_loop + "network repeat 100"
    traced = run_command("--trace", input: scenario).stdout
    expect traced.lines()[..5] == [
      "tick 0: a makes a#0: -1 input to step [batch 7, due at 0], +1 step [batch 7, loop 0]",
      "tick 1: b applies a#0",
      "tick 1: b ignores a repeat of a#0",
      "tick 1: a makes a#1: -1 step [batch 7, loop 0], +1 step [batch 7, loop 1]",
      "tick 1: a closes step [batch 7, loop 0]",
    ]
    expect traced.ends_with("Repeated updates ignored: {traced.count("ignores a repeat")}.\n")
    expect traced.ends_with(run_command("", input: scenario).stdout)
  })
}

test "the seed decides the faults" with scenarios {
  with_tool(() => {
    write_file("refine", refine)
    expect run_command("refine") == run_command("refine --seed 1")
    expect run_command("refine") != run_command("refine --seed 2")
  })
}

test "a bad option is refused" with scenarios {
  with_tool(() => {
    expect run_command("--until -1", input: one_loop).exit_code == 2
  })
}

test "a seed always gives the same run" with scenarios {
  with_tool(() => {
    scenario = """
      worker a
      worker b
      worker c
      operator step on a
      operator check on b
      total sum on c
      connect step to check
      loop check to step
      exit check to sum
      batch 1 into step records 2 loops 1
      batch 1 into step at 4 records 3
      network loss 30 repeat 30 delay 2 jitter 3
      """
    expect run_command("--seed 7", input: scenario) == success("""
      closed at  operator  batch  loop  records
              7  step          1  0           5
             29  check         1  0           5
             57  step          1  1           2
             58  step          1  2+          0
             63  sum           1  0           5
             73  check         1  1           2
             73  check         1  2+          0

      7 of 7 timestamps closed. The run settled at tick 169.
      Messages: 206 sent, 64 lost, 42 repeated. Repeated updates ignored: 25.

      """)
  })
}

test "a run that stops counts the messages in flight that will be lost" with scenarios {
  with_tool(() => {
    scenario = """
      worker a
      worker b
      operator x on a
      operator y on b
      connect x to y
      network delay 10
      batch 1 into x
      down b from 5
      """
    expect run_command("--until 1", input: scenario) == unfinished("""
      closed at  operator  batch  loop  records
              1  x             1  0           1

      y [batch 1, loop 0] is open on b, held up by
        input to x [batch 1, due at 0]: handled, but not yet reported from a to b

      1 of 2 timestamps closed. The run was stopped at tick 1.
      Messages: 3 sent, 3 lost, 0 repeated. Repeated updates ignored: 0.

      """)
  })
}

test "a scenario with no batches exits with 0" with scenarios {
  with_tool(() => {
    scenario = """
      # Nothing is loaded tonight.
      worker a
      running sofar on a
      """
    expect run_command("", input: scenario) == success("""
      0 of 0 timestamps closed. The run settled at tick 0.
      Messages: 0 sent, 0 lost, 0 repeated. Repeated updates ignored: 0.

      """)
  })
}
