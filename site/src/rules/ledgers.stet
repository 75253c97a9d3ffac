// Everything that the upkeep team has on record, and what every change to it has to keep. The parts
// have the only ways to change it. There, `seen` is a record as the reviewer saw it, which another
// tab may have changed since.
import json { Json }
import time { Date }
import ./advice { Share, advised_shares }
import ./bills { Bill, billed }
import ./decisions { Choice, Decision }
import ./entries { Entry, needs_reminder, open_in }
import ./history { History }
import ./machines { Machine }
import ./mailings { Mailing }
import ./names { contractors, is_same_name, is_second_spelling, key_of, parts }
import ./refusals { Refusal }
import ./settlements { Settlement }
import ./soundness {
  follows_installation, had_not_gone, has_own_invoice, has_own_name, is_sound, precedes_replacement,
}
import ./spellings { agree, keeps_spellings, spell_parts_alike, spells_names_once }

part ledger/queries
part ledger/machine_changes
part ledger/bill_changes
part ledger/letter_changes
part ledger/settlement_changes

pub type Ledger {
  pub readonly machines: Map<Int, Machine> = Map(),
  pub readonly entries: Map<Int, Entry> = Map(),
  pub readonly next_id: Int = 1,
}
  claim every _, entry in @entries { @machines.has(entry.bill.machine_id) }
  claim every id, _ in @machines { id < @next_id }
  claim every id, _ in @entries { id < @next_id }
  claim every method except [
    reopen,
    mark_sent,
    correct_sent_day,
    mark_reminded,
    undo_reminder,
    settle,
    remove_settlement,
  ] { keeps_decided_entries(old self, self) }
  claim every method except [reopen] { keeps_decisions(old self, self) }
  claim every method except [settle, remove_settlement] { keeps_settlements(old self, self) }
  claim every method except [mark_replaced, undo_replaced] { keeps_marks(old self, self) }
  claim every method {
    if is_sound(old self) { is_sound(self) }
  }
  claim every method {
    if spells_names_once(old self) { spells_names_once(self) }
  }

pub Ledger is Json

pub fn Ledger.new() -> Ledger {
  claim is_sound(result) and spells_names_once(result)

  Ledger {}
}

// These four are `internal` only because check takes a private one for unused, since the methods
// that it binds are all in other files.
internal spec fn keeps_decided_entries(before: Ledger, after: Ledger) -> Bool {
  every id, entry in before.entries { entry.decision is none or after.entries.get(id) == entry }
}

// A decided bill can't be changed, deleted or decided again until it's reopened.
internal spec fn keeps_decisions(before: Ledger, after: Ledger) -> Bool {
  every id, entry in before.entries {
    entry.decision is none
      or (after.entries.get(id) is some(now)
        and now.bill == entry.bill
        and now.decision == entry.decision)
  }
}

internal spec fn keeps_settlements(before: Ledger, after: Ledger) -> Bool {
  every id, entry in before.entries {
    entry.decision is none or after.entries.get(id)?.settlements == entry.settlements
  }
}

internal spec fn keeps_marks(before: Ledger, after: Ledger) -> Bool {
  every id, machine in before.machines {
    if after.machines.get(id) is some(now) { now.replaced == machine.replaced }
  }
}

// Every machine is as it was, and so is every bill but this one.
spec fn changes_one_bill(before: Ledger, after: Ledger, id: Int) -> Bool {
  identical(after.machines, before.machines) and every other: Int {
    other == id or after.entries.get(other) == before.entries.get(other)
  }
}

// Nothing happens to a letter or its money before its decision, or after today.
fn check_day(day: Date, decision: Decision, today: Date) {
  if day < decision.day { fail Refusal.before_decision }
  if day > today { fail Refusal.in_future }
}
