// The scenarios that are refused, because they're invalid or too big.
import server/scenarios { run_command, write_file }
import ../main { one_loop, refusal, unfinished, with_tool }

test "a bad scenario is refused before anything runs" with scenarios {
  with_tool(() => {
    write_file("binary", [u8(255)])
    expect run_command("binary") == refusal("the scenario isn't UTF-8")
    expect run_command("x") == refusal("\"x\": no such file or folder")
    expect run_command("", input: one_loop + "down c")
      == refusal("line 8: no earlier line declares the worker c")
    expect run_command("", input: one_loop + "connect sink to sink")
      == refusal("the cycle through sink has no loop connection")
    expect run_command("", input: one_loop + "loop sink to step")
      == refusal("the exit from step to sink leads back to step")
  })
}

test "an exit that a loop leads back from is refused" with scenarios {
  with_tool(() => {
    scenario = """
      worker a
      operator p on a
      operator q on a
      loop p to p
      exit p to q
      loop q to p
      batch 1 into p
      """
    expect run_command("", input: scenario) == refusal("the exit from p to q leads back to p")
  })
}

test "a running total that a loop leads to is refused" with scenarios {
  with_tool(() => {
    scenario = """
      worker a
      operator refine on a
      operator tap on a
      running sofar on a
      loop refine to refine
      connect refine to tap
      connect tap to sofar
      batch 1 into refine
      """
    expect run_command("", input: scenario)
      == refusal("a loop leads to the running total sofar with no exit on the way")
  })
}

test "a window outside 1 to 100 is refused" with scenarios {
  size = each(0, 101)
  with_tool(() => {
    expect run_command("", input: "worker a\nrunning week on a last {size}\nbatch 1 into week\n")
      == refusal("line 2: last needs a number from 1 to 100, not {size}")
  })
}

const self_loop = "worker a\noperator x on a\nloop x to x\n"

test "a scenario with more than 1,000,000 timestamps is refused" with scenarios {
  with_tool(() => {
    too_big = refusal("the scenario has more than 1,000,000 timestamps")

    // These have 500,000 and 500,001, counting `0` and the last, such as `499999+`.
    batches = "batch 1 into x loops 499998\nbatch 2 into x loops 499999\n"
    expect run_command("--trace", input: self_loop + batches) == too_big
    expect run_command("--until 5", input: self_loop + "batch 1 into x loops 1000000000") == too_big
  })
}

test "a bad line or an invalid dataflow is reported before a scenario's size" with scenarios {
  with_tool(() => {
    huge = self_loop + "batch 1 into x loops 1000000000\n"
    expect run_command("", input: huge + "down c")
      == refusal("line 5: no earlier line declares the worker c")
    expect run_command("", input: huge + "connect x to x")
      == refusal("the cycle through x has no loop connection")
  })
}

test "many records, and many loops that meet no loop, still run" with scenarios {
  with_tool(() => {
    scenario = "worker a\noperator x on a\nbatch 1 into x records 1000000000 loops 1000000000\n"
    expect run_command("--until 5", input: scenario) == unfinished("""
      x [batch 1, loop 0] is open on a, held up by
        999,999,995 records for x [batch 1, loop 0]: queued on a

      0 of 1 timestamp closed. The run was stopped at tick 5.
      Messages: 0 sent, 0 lost, 0 repeated. Repeated updates ignored: 0.

      """)
  })
}
