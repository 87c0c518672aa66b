import ./parser

test "operators share a leader exactly when they lead to each other" {
  scenario = parser.parse(
    "worker w\n" + List.filled_by(6, at => "operator op{at} on w\n").join("") + """
      connect op0 to op3
      connect op3 to op1
      loop op1 to op3
      loop op1 to op4
      loop op4 to op1
      connect op4 to op2
      loop op2 to op2
      exit op2 to op5
      """
  )
  expect leaders(scenario) == [0, 1, 2, 1, 1, 5]
}
