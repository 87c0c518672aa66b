// The scenarios in examples/ that README.md shows.
import server/scenarios { run_command, write_file }
import ../main { success, with_tool }

const readme: [u8] = embed "../../README.md"
const outage: [u8] = embed "../../examples/outage.flow"
const totals: [u8] = embed "../../examples/totals.flow"
const window: [u8] = embed "../../examples/window.flow"

test "a worker that's down doesn't hold back other batches or other branches" with scenarios {
  with_tool(() => {
    write_file("outage", outage)
    result = run_command("outage")
    expect result.exit_code == 1
    expect result.stdout == """
      closed at  operator  batch  loop  records
              3  read          1  0           3
              5  archive       1  0           3
             11  backfill      2  0           1
             13  total         2  0           1

      score [batch 1, loop 0] is open on south (down), held up by
        2 records for score [batch 1, loop 0]: queued on south (down)
      total [batch 1, loop 0] is open on west, held up by
        2 records for score [batch 1, loop 0]: queued on south (down)

      4 of 6 timestamps closed. The run settled at tick 16.
      Messages: 88 sent, 14 lost, 0 repeated. Repeated updates ignored: 0.

      """
  })
}

test "README.md's example has both kinds of total" with scenarios {
  with_tool(() => {
    write_file("totals", totals)
    expect run_command("totals") == success("""
      closed at  operator  batch  loop  records
              3  read          2  0           3
              5  count         2  0           3
             12  read          1  0           2
             14  count         1  0           2
             14  sofar         1  0           2
             14  sofar         2  0           5
             17  publish       1  0           2
             18  publish       2  0           2

      8 of 8 timestamps closed. The run settled at tick 21.
      Messages: 69 sent, 0 lost, 0 repeated. Repeated updates ignored: 0.

      """)
  })
}

test "README.md's example of a window closes its later batches first" with scenarios {
  with_tool(() => {
    write_file("window", window)
    expect run_command("window") == success("""
      closed at  operator  batch  loop  records
             14  recent        4  0           6
             28  recent        5  0          12
             31  recent        1  0           1
             31  recent        2  0           3

      4 of 4 timestamps closed. The run settled at tick 31.
      Messages: 0 sent, 0 lost, 0 repeated. Repeated updates ignored: 0.

      """)
  })
}

test "README.md shows each example as it is, with the report that it prints" with scenarios {
  example = each([outage, totals, window])
  with_tool(() => {
    scenario = example.utf8() else panic("an example is text")
    for text in [scenario, run_command("", input: example).stdout] {
      indented = text.lines().map(line => if line.is_empty() { "\n" } else { "    {line}\n" })
      expect readme.contains("\n\n{indented.join("")}\n")
    }
  })
}
