import ./examples { decision_on, disputed_door, march_1, settle }
import ./refusals { Refusal }

test "a dispute ends once nothing is open, by what became of its money" {
  (first, second, ending) = each(
    (Kind.recovered, Kind.recovered, Ending.won),
    (Kind.conceded, Kind.conceded, Ending.lost),
    (Kind.recovered, Kind.conceded, Ending.settled),
  )
  var ledger = disputed_door()
  settle(edit ledger, "Apex", first, 99.99)
  expect ledger.entries[3].tally("Apex").ending() is none
  settle(edit ledger, "Apex", second, 0.01)
  expect ledger.entries[3].tally("Apex").ending() == ending
  expect ledger.entries[3].tally("Bolt") == Tally { asked: 80, recovered: 0, conceded: 0, open: 80 }
}

test "an amount is above $0 and at most what's open, and its day runs from the decision to today" {
  var ledger = disputed_door()
  settle(edit ledger, "Apex", :recovered, 30)
  before = copy ledger
  expect settle(edit ledger, "Apex", :recovered, 70.01) fails Refusal.over_open
  expect settle(edit ledger, "Apex", :recovered, 0) fails Refusal.no_amount
  expect settle(edit ledger, "Apex", :conceded, -5) fails Refusal.no_amount
  expect settle(edit ledger, "Apex", :recovered, 10, on: "2026-11-30") fails Refusal.before_decision
  expect settle(edit ledger, "Apex", :recovered, 10, on: "2027-03-02") fails Refusal.in_future
  expect ledger == before

  settle(edit ledger, "Apex", :recovered, 10, on: "2026-12-01")
  settle(edit ledger, "Apex", :conceded, 60, on: "2027-03-01")
  expect ledger.entries[3].tally("Apex")
    == Tally { asked: 100, recovered: 40, conceded: 60, open: 0 }
}

test "a notice takes no settlement, and has no ending" {
  var ledger = disputed_door()
  expect settle(edit ledger, each("Cole", "Dell"), :recovered, 1) fails Refusal.nothing_open
  expect ledger.entries[3].tally("Cole").ending() is none
}

test "a bill can't be reopened until its settlements are removed" {
  var ledger = disputed_door()
  settle(edit ledger, "Apex", :recovered, 30)
  expect ledger.reopen(3, copy ledger.entries[3]) fails Refusal.has_settlements
  ledger.remove_settlement(3, copy ledger.entries[3], 0)
  expect ledger == disputed_door()
  expect ledger.reopen(3, copy ledger.entries[3]) succeeds
}

test "two tabs that remove the same settlement don't take its twin too" {
  var ledger = disputed_door()
  for _ in 0..2 { settle(edit ledger, "Apex", :recovered, 30) }
  seen = copy ledger.entries[3]
  ledger.remove_settlement(3, seen, 0)
  expect ledger.remove_settlement(3, seen, 0) fails Refusal.changed
}

test "a settlement doesn't pass to a decision that was made after it was typed" {
  var ledger = disputed_door()
  (seen, entry) = (decision_on(ledger, 3), copy ledger.entries[3])
  ledger.reopen(3, entry)
  ledger.decide(3, entry.bill, ledger.advice(entry.bill), :split([80, 60, 0]), "", march_1)
  settlement = Settlement { firm: "Apex", kind: :recovered, day: march_1, amount: 10 }
  expect ledger.settle(3, seen, settlement, march_1) fails Refusal.changed
}
