import ../rules/examples { day, front_door, ledger_of, mark_replaced, new_door }

test "the choices are the named machine, and each other of its name that was in place that day" {
  var ledger = ledger_of([])
  mark_replaced(edit ledger, "2027-02-15")
  mark_replaced(edit ledger, "2027-02-20", id: ledger.add_machine(new_door()))
  _ = ledger.add_machine(Machine { ..new_door(), name: "FRONT DOOR", installed: day("2027-02-25") })
  _ = ledger.add_machine(Machine { ..front_door(), branch: "Oak Street" })
  cases: List<(Str, List<Int>)> = [
    ("2019-12-31", []),
    ("2020-01-01", [1, 3]),
    ("2027-02-15", [1, 2, 3]),
    ("2027-02-20", [2, 3]),
    ("2027-02-21", []),
  ]
  for (reported, choices) in cases {
    field = MachineField { text: "front door, elm street" }
    expect field.choices(ledger, day(reported)) == choices
  }
}
