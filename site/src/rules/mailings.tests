import ./examples { day, decision_on, disputed_door, march_1, remind, send, settle }
import ./ledgers { Ledger }
import ./refusals { Refusal }

fn correct(edit ledger: Ledger, to: Str, sent: Str) {
  ledger.correct_sent_day(3, decision_on(ledger, 3), to, day(sent), march_1)
}

fn is_due(ledger: Ledger, to: Str, on: Str = "2027-03-01") -> Bool {
  ledger.entries[3].is_reminder_due(to, day(on))
}

test "a reminder is due after 30 days, on a sent letter with something open" {
  var ledger = disputed_door()
  expect not is_due(ledger, "Bolt")
  for to in ["Bolt", "Cole"] { send(edit ledger, to, "2027-01-30") }
  expect is_due(ledger, "Bolt") and not is_due(ledger, "Bolt", on: "2027-02-28")
  expect not is_due(ledger, "Cole") and not is_due(ledger, "Apex")
  settle(edit ledger, "Bolt", :recovered, 79.99)
  expect is_due(ledger, "Bolt")
  settle(edit ledger, "Bolt", :conceded, 0.01)
  expect remind(edit ledger, "Bolt", "2027-03-01") fails Refusal.not_due
}

test "the next reminder is due 30 days after the last, and two tabs can't tick one off twice" {
  var ledger = disputed_door()
  send(edit ledger, "Apex", "2026-12-31")
  remind(edit ledger, "Apex", "2027-03-01")
  expect remind(edit ledger, "Apex", "2027-03-01") fails Refusal.not_due
  expect not is_due(ledger, "Apex", on: "2027-03-30") and is_due(ledger, "Apex", on: "2027-03-31")
}

test "a letter's day runs from the decision to today, and not past a reminder" {
  var ledger = disputed_door()
  expect correct(edit ledger, "Apex", "2027-01-01") fails Refusal.changed
  expect send(edit ledger, "Apex", "2026-11-30") fails Refusal.before_decision
  send(edit ledger, "Apex", "2027-03-01")
  expect correct(edit ledger, "Apex", "2026-11-30") fails Refusal.before_decision
  expect correct(edit ledger, "Apex", "2027-03-02") fails Refusal.in_future
  correct(edit ledger, "Apex", "2026-12-01")
  for on in ["2027-01-05", "2027-02-05"] { remind(edit ledger, "Apex", on) }
  expect correct(edit ledger, "Apex", "2027-01-06") fails Refusal.past_reminder
  correct(edit ledger, "Apex", "2027-01-05")

  // A tab that hadn't heard ticks it again.
  send(edit ledger, "Apex", "2027-03-01")
  expect ledger.entries[3].mailing("Apex")
    == Mailing { sent: day("2027-01-05"), reminders: [day("2027-01-05"), day("2027-02-05")] }
}

test "a letter can be unticked only once its reminders are undone, with the last first" {
  var ledger = disputed_door()
  seen = decision_on(ledger, 3)
  send(edit ledger, "Apex", "2026-12-01")
  for on in ["2027-01-05", "2027-02-05"] { remind(edit ledger, "Apex", on) }
  expect ledger.undo_reminder(3, seen, "Apex", day("2027-01-05")) fails Refusal.changed
  for on in ["2027-02-05", "2027-01-05"] {
    expect ledger.mark_sent(3, seen, "Apex", false, march_1) fails Refusal.has_reminder
    ledger.undo_reminder(3, seen, "Apex", day(on))
  }

  ledger.mark_sent(3, seen, "Apex", false, march_1)
  expect ledger == disputed_door()
}
