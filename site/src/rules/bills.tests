import ./examples { line_for, visit }

fn listed(bill: Bill) -> List<Text> {
  bill.charges().map(charge => "{charge.item.label()}: {charge.amount}")
}

test "materials, labor and the call-out are separate charges" {
  bill = visit("Bolt", "2025-01-01")
  expect listed(bill) == ["Motor, materials: 300.00", "Motor, labor: 100.00", "Call-out: 50.00"]
  expect bill.total() == 450
}

test "what costs nothing isn't a charge" {
  lines: List<Line> = [Line { ..line_for("Motor", :repaired), materials: 0 }]
  expect listed(Bill { ..visit("Bolt", "2025-01-01"), lines, call_out: 0 })
    == ["Motor, labor: 100.00"]
}

test "tax is spread in proportion, and no cent is lost" {
  bill = Bill { ..visit("Bolt", "2025-01-01"), tax: 1 }
  expect listed(bill) == ["Motor, materials: 300.67", "Motor, labor: 100.22", "Call-out: 50.11"]
  expect bill.total() == 451
}

test "any amounts can be taxed" (materials: Amount, labor: Amount, tax: Amount) {
  lines: List<Line> = [Line { ..line_for("Motor", :repaired), materials, labor }]
  bill = Bill { ..visit("Bolt", "2025-01-01"), lines, tax }
  expect bill.charges().sum(charge => charge.amount) == materials + labor + tax + 50
}

// Each rounding is off by half a cent at most, and is passed on to the charges that follow.
test "each charge's tax is in proportion, to within half a cent for each charge on the bill" (
  prices: [(Amount, Amount)],
  tax: Amount,
) {
  lines =
    prices.map(((materials, labor)) => Line { ..line_for("Motor", :repaired), materials, labor })
  bill = Bill { ..visit("Bolt", "2025-01-01"), lines, tax }
  untaxed = Bill { ..bill, tax: 0 }.charges()
  whole = i128((bill.total() - tax).units)
  for at, charge in bill.charges() {
    borne = i128((charge.amount - untaxed[at].amount).units)
    error = borne * whole - i128(tax.units) * i128(untaxed[at].amount.units)
    expect 2 * max(error, -error) <= whole * i128(untaxed.size)
  }
}
