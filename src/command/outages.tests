// What a worker that's down or a link that's cut does to a run.
import server/scenarios { run_command }
import ../main { success, unfinished, with_tool }

test "an outage pauses a record, which keeps the ticks that it has had" with scenarios {
  with_tool(() => {
    scenario = """
      worker a
      operator x on a takes 100
      batch 1 into x
      down a from 1 until 100
      """
    expect run_command("", input: scenario) == success("""
      closed at  operator  batch  loop  records
            199  x             1  0           1

      1 of 1 timestamp closed. The run settled at tick 199.
      Messages: 0 sent, 0 lost, 0 repeated. Repeated updates ignored: 0.

      """)
    expect run_command("--until 99", input: scenario).stdout.lines()[1]
      == "  1 record for x [batch 1, loop 0]: queued on a (down)"
    expect run_command("--until 198", input: scenario).stdout.lines()[1]
      == "  1 record for x [batch 1, loop 0]: queued on a"
  })
}

test "the records behind a paused one wait for it" with scenarios {
  with_tool(() => {
    scenario = """
      worker a
      operator x on a takes 10
      batch 1 into x records 3
      down a from 15 until 115
      """
    expect run_command("--trace", input: scenario) == success("""
      tick 0: a makes a#0: -1 input to x [batch 1, due at 0], +3 x [batch 1, loop 0]
      tick 10: a makes a#1: -1 x [batch 1, loop 0]
      tick 120: a makes a#2: -1 x [batch 1, loop 0]
      tick 130: a makes a#3: -1 x [batch 1, loop 0]
      tick 130: a closes x [batch 1, loop 0]
      closed at  operator  batch  loop  records
            130  x             1  0           3

      1 of 1 timestamp closed. The run settled at tick 130.
      Messages: 0 sent, 0 lost, 0 repeated. Repeated updates ignored: 0.

      """)
  })
}

test "a tick that several outages cover is lost once" with scenarios {
  with_tool(() => {
    scenario = """
      worker a
      operator x on a takes 10
      batch 1 into x
      down a from 2 until 8
      down a from 5 until 12
      down a from 14 until 20
      """
    expect run_command("", input: scenario) == success("""
      closed at  operator  batch  loop  records
             26  x             1  0           1

      1 of 1 timestamp closed. The run settled at tick 26.
      Messages: 0 sent, 0 lost, 0 repeated. Repeated updates ignored: 0.

      """)
  })
}

test "a record that has had all its ticks is finished as soon as its worker is back"
    with scenarios {
  with_tool(() => {
    scenario = """
      worker a
      operator x on a takes 10
      operator y on a takes 11
      batch 1 into x
      batch 1 into y
      down a from 10 until 1000000000
      """
    expect run_command("", input: scenario) == success("""
       closed at  operator  batch  loop  records
      1000000000  x             1  0           1
      1000000001  y             1  0           1

      2 of 2 timestamps closed. The run settled at tick 1000000001.
      Messages: 0 sent, 0 lost, 0 repeated. Repeated updates ignored: 0.

      """)
  })
}

test "a cut link pauses nothing" with scenarios {
  with_tool(() => {
    scenario = """
      worker a
      worker b
      operator x on a takes 10
      operator y on b takes 20
      connect x to y
      batch 1 into x
      down a from 3 until 23
      cut a and b from 36 until 45
      """
    expect run_command("", input: scenario) == success("""
      closed at  operator  batch  loop  records
             30  x             1  0           1
             51  y             1  0           1

      2 of 2 timestamps closed. The run settled at tick 56.
      Messages: 28 sent, 11 lost, 0 repeated. Repeated updates ignored: 0.

      """)
  })
}

// a asks b what has arrived at every 200th tick. The question at 1000 is the first to get through,
// so the record is sent again at 1200, arrives at 1300 and is done at 1301.
const slow_link = """
  worker a
  worker b
  worker idle
  operator x on a
  operator y on b
  connect x to y
  batch 1 into x
  network delay 100
  down b until 1000

  """

test "a worker that has no work doesn't move a result by going down" with scenarios {
  fault = each("", "down idle from 899", "down idle from 901", "down idle from 899 until 900")
  with_tool(() => {
    report = run_command("", input: slow_link + fault).stdout
    expect report.lines()[2] == "     1301  y             1  0           1"
  })
}

test "a worker or a link that keeps failing isn't flooded" with scenarios {
  (broken, good_ticks) = each(("down b", 8), ("cut a and b", 12))
  with_tool(() => {
    var scenario = """
      worker a
      worker b
      operator x on a
      operator y on b
      connect x to y
      network delay 5
      batch 1 into x records 5000
      """
    for at in 0..250 {
      scenario.add("\n{broken} from {30 * at + good_ticks} until {30 * at + 30}")
    }

    result = run_command("", input: scenario)
    lines = result.stdout.lines()
    expect result.exit_code == 0 and lines[2].ends_with("y             1  0        5000")
    expect lines[5].words().get(1)?.to_int() is some(sent) and sent <= 300_000
  })
}

test "updates are relayed round a cut link, and records wait for it" with scenarios {
  with_tool(() => {
    scenario = """
      worker a
      worker b
      worker c
      operator x on a
      operator y on b
      operator z on c
      operator w on b
      connect x to z
      connect z to y
      operator v on a
      connect v to w
      batch 1 into x
      batch 2 into v
      cut a and b
      """
    expect run_command("", input: scenario) == unfinished("""
      closed at  operator  batch  loop  records
              1  x             1  0           1
              1  v             2  0           1
              3  z             1  0           1
              8  y             1  0           1

      w [batch 2, loop 0] is open on b, held up by
        1 record for w [batch 2, loop 0]: in transit from a to b (link cut)

      4 of 5 timestamps closed. The run settled at tick 15.
      Messages: 52 sent, 18 lost, 0 repeated. Repeated updates ignored: 0.

      """)
  })
}

test "a worker that keeps going down is sent again only what has been earned" with scenarios {
  with_tool(() => {
    var scenario = """
      worker a
      worker b
      operator x on a
      operator y on b
      connect x to y
      network delay 5
      batch 1 into x records 300
      """
    for at in 0..40 {
      scenario.add("\ndown b from {30 * at + 8} until {30 * at + 30}")
    }

    expect run_command("", input: scenario) == success("""
      closed at  operator  batch  loop  records
            300  x             1  0         300
           1435  y             1  0         300

      2 of 2 timestamps closed. The run settled at tick 1450.
      Messages: 13593 sent, 12479 lost, 0 repeated. Repeated updates ignored: 0.

      """)
  })
}
