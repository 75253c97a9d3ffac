import ./examples { add_returned_bill, day, disputed_door, march_1, remind, send, settle, visit }
import ./machines { Machine }

fn disputes_of(ledger: Ledger) -> List<Envelope> { disputes_among(envelopes_in(ledger, march_1)) }

fn firms(ledger: Ledger) -> List<Text> {
  accounts_of(disputes_of(ledger)).map(it => "{it.firm} {it.totals.open}")
}

test "a firm stays listed once it has had a dispute, with the most open first and ties by name" {
  var ledger = disputed_door()
  expect firms(ledger) == ["Apex 100.00", "Bolt 80.00"]
  settle(edit ledger, "Apex", :recovered, 20)
  expect firms(ledger) == ["Apex 80.00", "Bolt 80.00"]
  settle(edit ledger, "Apex", :conceded, 80)
  expect firms(ledger) == ["Bolt 80.00", "Apex 0.00"]
  add_returned_bill(edit ledger)
  expect firms(ledger) == ["Bolt 200.00", "Apex 0.00"]
}

test "a firm whose spelling was corrected between two decisions has one row, in its place by name" {
  var ledger = disputed_door()
  door = copy ledger.machines[1]
  ledger.revise_machine(1, door, Machine { ..door, installer: "apex" })
  bill = visit("Cole", "2026-06-01", part: "Lock")
  ledger.decide(ledger.add_bill(bill), bill, ledger.advice(bill), :split([5, 0, 0]), "", march_1)
  settle(edit ledger, "Apex", :recovered, 25)
  expect firms(ledger) == ["apex 80.00", "Bolt 80.00"]
}

test "what's open is divided by the days since its letter, whatever reminders followed" {
  (sent, expected) = each(
    ("2027-03-01", [100, 80, 0, 0]),
    ("2027-01-31", [100, 80, 0, 0]),
    ("2027-01-30", [100, 0, 80, 0]),
    ("2027-01-01", [100, 0, 80, 0]),
    ("2026-12-31", [100, 0, 0, 80]),
  )
  var ledger = disputed_door()
  send(edit ledger, "Bolt", sent)
  if expected[1] == 0 { remind(edit ledger, "Bolt", "2027-03-01") }
  totals = totals_of(disputes_of(ledger))
  expect [totals.unsent, totals.under_30, totals.under_60, totals.older].map(it => it.units / 100)
    == expected
}

fn open_amounts(ledger: Ledger) -> Text {
  still_open(disputes_of(ledger)).map(it => it.tally.open.text()).join(" ")
}

test "the open disputes have the unsent first, and then the longest sent" {
  var ledger = disputed_door()
  add_returned_bill(edit ledger)
  expect open_amounts(ledger) == "100.00 80.00 120.00"
  send(edit ledger, "Apex", "2026-12-02")
  expect open_amounts(ledger) == "80.00 120.00 100.00"
  settle(edit ledger, "Bolt", :conceded, 80)
  expect open_amounts(ledger) == "120.00 100.00"
}
