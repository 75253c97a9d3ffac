// Recording what was recovered or conceded on a letter, and removing that again.
part of ledgers

// It's judged by what's open now, which another tab may have changed.
pub fn Ledger.settle(edit self, id: Int, seen: Decision, settlement: Settlement, today: Date) {
  claim succeeds
    == ((old @entries).get(id) is some(entry)
      and entry.decision == seen
      and 0 < settlement.amount <= open_in(entry, settlement.firm)
      and seen.day <= settlement.day <= today)
  claim if fails {
    identical(self, old self)
  } else {
    changes_settlements(old self, self, id, (old @entries)[id].settlements + [settlement])
  }

  edit entry = @entries.get(id) else fail Refusal.changed
  if entry.decision != seen { fail Refusal.changed }
  open = entry.tally(settlement.firm).open
  if open <= 0 { fail Refusal.nothing_open }
  if settlement.amount <= 0 { fail Refusal.no_amount }
  if settlement.amount > open { fail Refusal.over_open }
  check_day(settlement.day, seen, today)
  entry.add_settlement(settlement)
}

// `at` is the settlement's place among all those on its bill.
pub fn Ledger.remove_settlement(edit self, id: Int, seen: Entry, at: Int) {
  require 0 <= at < seen.settlements.size
  claim succeeds == ((old @entries).get(id) == seen)
  claim if fails {
    identical(self, old self)
  } else {
    changes_settlements(old self, self, id, seen.settlements.without(at))
  }

  edit entry = @entries.get(id) else fail Refusal.changed
  if entry != seen { fail Refusal.changed }
  entry.remove_settlement(at)
}

// This bill's settlements are `now`, and all else is as it was.
spec fn changes_settlements(before: Ledger, after: Ledger, id: Int, now: [Settlement]) -> Bool {
  changes_one_bill(before, after, id)
    and before.entries.get(id) is some(was)
    and after.entries.get(id) is some(entry)
    and entry.settlements == now
    and entry.bill == was.bill
    and entry.decision == was.decision
    and entry.sent_to == was.sent_to
    and entry.mailings == was.mailings
}
