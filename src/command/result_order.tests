// The order in which the results that are due at one tick are sent.
import server/scenarios { run_command }
import ../main { with_tool }

// The batches whose results `name` sends, each with its tick.
fn results_sent(scenario: Str, name: Str) -> List<Text> {
  run_command("--trace", input: scenario).stdout.lines().filter_map(line => {
    (before, after) = line.cut_text("-1 result of {name} [batch ")
    "{(try after).cut(',').0} at {before.cut(':').0}"
  })
}

test "results go lowest batch first, though their windows close in another order" with scenarios {
  with_tool(() => {
    scenario = """
      worker a
      running day on a last 1
      batch 9 into day at 5 records 0
      batch 4 into day at 5 records 0
      batch 2 into day at 4
      batch 1 into day at 8
      """
    expect results_sent(scenario, "day")
      == ["2 at tick 5", "4 at tick 5", "9 at tick 5", "1 at tick 9"]
  })
}

test "results go lowest batch first, though it takes another result to close one" with scenarios {
  feeder = each("total feeder on a", "running feeder on a last 1")
  with_tool(() => {
    // At tick 5, `day` closes batch 3 first. It closes batch 2 when `feeder` sends a result that
    // doesn't take the loop.
    scenario = """
      worker a
      running day on a last 1
      {feeder}
      operator again on a
      loop feeder to again
      exit again to day
      batch 3 into day at 5 records 0
      batch 2 into feeder at 4
      batch 1 into feeder at 8
      """
    expect results_sent(scenario, "day") == ["2 at tick 5", "3 at tick 5", "1 at tick 9"]
  })
}

test "a window's result that overtakes no other keeps its turn" with scenarios {
  with_tool(() => {
    scenario = """
      worker a
      running day on a last 1
      running ever on a
      batch 1 into day at 5 records 0
      batch 2 into day at 5 records 0
      batch 1 into ever at 5 records 0
      batch 3 into day at 5 records 0
      """
    traced = run_command("--trace", input: scenario).stdout
    expect traced.lines().filter_map(line => "{try line.cut_text("-1 result of ").1}") == [
      "day [batch 1, loop 0]",
      "day [batch 2, loop 0]",
      "ever [batch 1, loop 0]",
      "day [batch 3, loop 0]",
    ]
  })
}
