// Everything that the upkeep team has on record, and the only ways to change it.
import json { Json }
import time { Date }
import ./advice { Share, advised_shares }
import ./bills { Bill, billed }
import ./decisions { Choice, Decision }
import ./entries { Entry, needs_reminder, open_in }
import ./history { History }
import ./machines { Machine }
import ./mailings { Mailing }
import ./names { contractors, is_same_name, is_second_spelling, key_of, parts }
import ./refusals { Refusal }
import ./settlements { Settlement }
import ./soundness {
  follows_installation, had_not_gone, has_own_invoice, has_own_name, is_sound, precedes_replacement,
}
import ./spellings { agree, keeps_spellings, spell_parts_alike, spells_names_once }

pub type Ledger {
  pub readonly machines: Map<Int, Machine> = Map(),
  pub readonly entries: Map<Int, Entry> = Map(),
  pub readonly next_id: Int = 1,
}
  claim every _, entry in @entries { @machines.has(entry.bill.machine_id) }
  claim every id, _ in @machines { id < @next_id }
  claim every id, _ in @entries { id < @next_id }
  claim every method except [
    reopen,
    mark_sent,
    correct_sent_day,
    mark_reminded,
    undo_reminder,
    settle,
    remove_settlement,
  ] { keeps_decided_entries(old self, self) }
  claim every method except [reopen] { keeps_decisions(old self, self) }
  claim every method except [settle, remove_settlement] { keeps_settlements(old self, self) }
  claim every method except [mark_replaced, undo_replaced] { keeps_marks(old self, self) }
  claim every method {
    if is_sound(old self) { is_sound(self) }
  }
  claim every method {
    if spells_names_once(old self) { spells_names_once(self) }
  }

pub Ledger is Json

pub fn Ledger.new() -> Ledger {
  claim is_sound(result) and spells_names_once(result)

  Ledger {}
}

pub fn Ledger.history(self, machine_id: Int) -> History {
  require @machines.has(machine_id)
  claim result.machine == @machines.get(machine_id)
  claim every _, entry in @entries {
    result.bills.has(entry.bill) == (entry.bill.machine_id == machine_id)
  }

  claim every bill in result.bills {
    any _, entry in @entries { entry.bill == bill }
  }

  var bills = List<Bill>()
  for _, entry in @entries {
    if entry.bill.machine_id == machine_id { bills.push(entry.bill) }
  }

  History { machine: @machines[machine_id], bills }
}

pub fn Ledger.advice(self, bill: Bill) -> List<Share> {
  advised_shares(bill, @history(bill.machine_id))
}

// Whether a decision on this bill would now be made on other cover.
pub fn Ledger.is_outdated(self, bill: Bill, decision: Decision) -> Bool {
  decision.is_outdated(bill, @history(bill.machine_id))
}

// The ids of the bills that are waiting, with the oldest fault first, and a day's visits in order.
pub fn Ledger.queue(self) -> List<Int> {
  claim is_permutation(result, @entries.keys().filter(id => @entries[id].is_waiting()))
  claim every at in 1..result.size {
    (before, after) = (@entries[result[at - 1]].bill, @entries[result[at]].bill)
    before.reported < after.reported
      or (before.reported == after.reported and before.visit <= after.visit)
  }

  waiting = @entries.keys().filter(id => @entries[id].is_waiting())
  waiting.sorted_by(id => (@entries[id].bill.reported, @entries[id].bill.visit))
}

// The ids of a machine's bills, with the newest fault first.
pub fn Ledger.bills_for(self, machine_id: Int) -> List<Int> {
  claim every id: Int {
    result.has(id) == (@entries.get(id)?.bill.machine_id == machine_id)
  }

  ids = @entries.keys().filter(id => @entries[id].bill.machine_id == machine_id)
  ids.sorted_by(id => (@entries[id].bill.reported, @entries[id].bill.visit)).reversed()
}

// The ids of the other bills that this one may repeat, however their contractors and invoice
// numbers were typed.
pub fn Ledger.lookalikes(self, id: Int) -> List<Int> {
  require @entries.has(id)
  claim every other_id: Int {
    result.has(other_id)
      == (other_id != id
        and @entries.get(other_id) is some(other)
        and look_alike(@entries[id].bill, other.bill))
  }

  bill = @entries[id].bill
  var found = List<Int>()
  for other_id, entry in @entries {
    other = entry.bill
    if other.machine_id != bill.machine_id or other.reported != bill.reported or other_id == id {
      continue
    }

    shares_part = bill.lines.any(line => other.lines.any(it => is_same_name(it.part, line.part)))
    if shares_part or other.total() == bill.total() { found.push(other_id) }
  }

  found
}

spec fn look_alike(bill: Bill, other: Bill) -> Bool {
  (bill.machine_id, bill.reported) == (other.machine_id, other.reported)
    and (billed(bill) == billed(other) or any line in bill.lines {
      any other_line in other.lines { key_of(line.part) == key_of(other_line.part) }
    })
}

pub fn Ledger.add_machine(edit self, machine: Machine) -> Int {
  claim succeeds == admits_machine(old self, old @next_id, machine)
  claim if fails {
    identical(self, old self)
  } else {
    not (old @machines).has(result) and changes_one_machine(old self, self, result, machine)
  }

  id = @next_id
  @check_machine(id, machine)
  @next_id += 1
  @machines[id] = machine
  id
}

// Here and below, `seen` is the record as the reviewer saw it, which another tab may have changed.
// A correction leaves the machine's mark as it is.
pub fn Ledger.revise_machine(edit self, id: Int, seen: Machine, revised: Machine) {
  spec now = Machine { ..revised, replaced: seen.replaced }
  claim succeeds == ((old @machines).get(id) == seen and admits_machine(old self, id, now))
  claim if fails {
    identical(self, old self)
  } else {
    (old @machines).get(id) == seen and changes_one_machine(old self, self, id, now)
  }

  if @machines.get(id) != seen { fail Refusal.changed }
  machine = Machine { ..revised, replaced: seen.replaced }
  @check_machine(id, machine)
  @machines[id] = machine
}

pub fn Ledger.mark_replaced(edit self, id: Int, seen: Machine, day: Date, today: Date) {
  claim succeeds
    == ((old @machines).get(id) == seen
      and seen.installed <= day <= today
      and every _, entry in old @entries {
        entry.bill.machine_id != id or entry.bill.reported <= day
      })

  claim if fails {
    identical(self, old self)
  } else {
    changes_one_machine(old self, self, id, Machine { ..seen, replaced: day })
  }

  // No bill, letter or settlement is lost.
  claim identical(@entries, old @entries)

  if @machines.get(id) != seen { fail Refusal.changed }
  if day > today { fail Refusal.in_future }
  if day < seen.installed { fail Refusal.replaced_too_soon }
  if @entries.any((_, entry) => entry.bill.machine_id == id and entry.bill.reported > day) {
    fail Refusal.before_fault
  }

  @machines[id] = Machine { ..seen, replaced: day }
}

// A new machine may have taken the name, and two in service can't share it.
pub fn Ledger.undo_replaced(edit self, id: Int, seen: Machine) {
  spec now = Machine { ..seen, replaced: none }
  claim succeeds == ((old @machines).get(id) == seen and has_own_name(old self, id, now))
  claim if fails { identical(self, old self) } else { changes_one_machine(old self, self, id, now) }

  // No bill, letter or settlement is lost.
  claim identical(@entries, old @entries)

  if @machines.get(id) != seen { fail Refusal.changed }
  machine = Machine { ..seen, replaced: none }
  if @is_name_taken(id, machine) { fail Refusal.name_taken }
  @machines[id] = machine
}

pub fn Ledger.remove_machine(edit self, id: Int, seen: Machine) {
  claim succeeds
    == ((old @machines).get(id) == seen
      and every _, entry in old @entries { entry.bill.machine_id != id })
  claim if fails {
    identical(self, old self)
  } else {
    changes_one_machine(old self, self, id, none)
  }

  if @machines.get(id) != seen { fail Refusal.changed }
  if @entries.any((_, entry) => entry.bill.machine_id == id) { fail Refusal.has_bills }
  @machines.retain((other, _) => other != id)
}

pub fn Ledger.add_bill(edit self, bill: Bill) -> Int {
  claim succeeds == admits_bill(old self, old @next_id, bill)
  claim if fails {
    identical(self, old self)
  } else {
    not (old @entries).has(result)
      and changes_one_bill(old self, self, result)
      and starts_afresh(self, result, bill)
  }

  id = @next_id
  @check_bill(id, bill)
  @next_id += 1
  @entries[id] = Entry(bill)
  id
}

pub fn Ledger.revise_bill(edit self, id: Int, seen: Bill, revised: Bill) {
  claim succeeds == (is_undecided(old self, id, seen) and admits_bill(old self, id, revised))
  claim if fails {
    identical(self, old self)
  } else {
    is_undecided(old self, id, seen)
      and changes_one_bill(old self, self, id)
      and starts_afresh(self, id, revised)
  }

  @check_undecided(id, seen)
  @check_bill(id, revised)
  @entries[id] = Entry(revised)
}

pub fn Ledger.remove_bill(edit self, id: Int, seen: Bill) {
  claim succeeds == is_undecided(old self, id, seen)
  claim if fails {
    identical(self, old self)
  } else {
    changes_one_bill(old self, self, id) and not @entries.has(id)
  }

  @check_undecided(id, seen)
  @entries.retain((other, _) => other != id)
  proof keeps_spellings(old self, self)
}

// `shown` is the advice that the reviewer had before them.
pub fn Ledger.decide(
  edit self,
  id: Int,
  seen: Bill,
  shown: [Share],
  choice: Choice,
  reason: Str,
  day: Date,
) {
  claim if fails {
    identical(self, old self)
  } else {
    is_undecided(old self, id, seen) and changes_one_bill(old self, self, id)
  }

  // What's saved is the decision that was chosen, made on that machine's history, with no letter
  // sent.
  claim if succeeds {
    @entries.get(id) is some(entry)
      and entry.bill == seen
      and entry.decision
        == decisions.decide(seen, (old self).history(seen.machine_id), choice, reason, day)
      and entry.sent_to.is_empty()
  }

  // Nobody is paid or written to on cover that the reviewer hasn't seen.
  claim if succeeds {
    shown == advised_shares(seen, (old self).history(seen.machine_id))
  }

  // Otherwise a waiting bill is refused only if the choice itself is.
  claim if is_undecided(old self, id, seen)
      and billed(seen) > 0
      and shown == advised_shares(seen, (old self).history(seen.machine_id)) {
    if decisions.decide(seen, (old self).history(seen.machine_id), choice, reason, day) returns _ {
      succeeds
    }
  }

  @check_undecided(id, seen)
  if seen.is_free() { fail Refusal.no_charge }
  if @advice(seen) != shown { fail Refusal.changed }
  decision = decisions.decide(seen, @history(seen.machine_id), choice, reason, day)
  @entries[id] = Entry.decided(seen, decision)
}

pub fn Ledger.reopen(edit self, id: Int, seen: Entry) {
  claim succeeds == ((old @entries).get(id) == seen and seen.settlements.is_empty())
  claim if fails {
    identical(self, old self)
  } else {
    changes_one_bill(old self, self, id) and starts_afresh(self, id, seen.bill)
  }

  if @entries.get(id) != seen { fail Refusal.changed }
  if not seen.settlements.is_empty() { fail Refusal.has_settlements }
  @entries[id] = Entry(seen.bill)
}

// A letter that another tab has already ticked keeps its day.
pub fn Ledger.mark_sent(edit self, id: Int, seen: Decision, to: Text, is_sent: Bool, today: Date) {
  spec was = mailing_in(old self, id, seen, to)
  claim succeeds
    == ((old @entries).get(id)?.decision == seen
      and if was is some(mailing) {
        is_sent or mailing.reminders.is_empty()
      } else {
        not is_sent or seen.day <= today
      })

  claim if fails { identical(self, old self) } else { changes_one_mailing(old self, self, id, to) }
  claim if succeeds and is_sent {
    @entries[id].mailing(to) is some(now)
      and if was is some(kept) {
        now == kept
      } else {
        now.sent == today and now.reminders.is_empty()
      }
  }

  claim if succeeds {
    (before, after) = ((old @entries)[id], @entries[id])
    after.bill == before.bill and after.decision == before.decision and every name: Text {
      after.sent_to.has(name) == if name == to { is_sent } else { before.sent_to.has(name) }
    }
  }

  edit entry = @entries.get(id) else fail Refusal.changed
  if entry.decision != seen { fail Refusal.changed }
  mailing = entry.mailing(to)
  if (mailing is not none) == is_sent { return }
  if mailing is some(sent) {
    if not sent.reminders.is_empty() { fail Refusal.has_reminder }
    entry.clear_mailing(to)
  } else {
    check_day(today, seen, today)
    entry.set_mailing(to, Mailing { sent: today })
  }
}

pub fn Ledger.correct_sent_day(
  edit self,
  id: Int,
  seen: Decision,
  to: Text,
  day: Date,
  today: Date,
) {
  spec was = mailing_in(old self, id, seen, to)
  claim succeeds
    == (was is some(mailing)
      and seen.day <= day <= today
      and every reminder in mailing.reminders { day <= reminder })
  claim if fails { identical(self, old self) } else { changes_one_mailing(old self, self, id, to) }
  claim if succeeds {
    @entries[id].mailing(to) is some(now) and now.sent == day and now.reminders == was?.reminders
  }

  edit entry = @entries.get(id) else fail Refusal.changed
  mailing = checked_mailing(entry, seen, to)
  check_day(day, seen, today)
  if mailing.reminders.any(reminder => reminder < day) { fail Refusal.past_reminder }
  entry.set_mailing(to, Mailing { ..mailing, sent: day })
}

pub fn Ledger.mark_reminded(edit self, id: Int, seen: Decision, to: Text, today: Date) {
  spec was = mailing_in(old self, id, seen, to)
  claim succeeds == (was is not none and needs_reminder((old @entries)[id], to, today))
  claim if fails { identical(self, old self) } else { changes_one_mailing(old self, self, id, to) }
  claim if succeeds and was is some(before) {
    @entries[id].mailing(to) is some(now)
      and now.sent == before.sent
      and now.reminders == before.reminders + [today]
  }

  edit entry = @entries.get(id) else fail Refusal.changed
  var mailing = checked_mailing(entry, seen, to)
  if not entry.is_reminder_due(to, today) { fail Refusal.not_due }
  mailing.reminders.push(today)
  entry.set_mailing(to, mailing)
  proof keeps_spellings(old self, self)
}

// Only a letter's last reminder can be undone, and `day` is when that was sent.
pub fn Ledger.undo_reminder(edit self, id: Int, seen: Decision, to: Text, day: Date) {
  spec was = mailing_in(old self, id, seen, to)
  claim succeeds == (was is some(mailing) and mailing.reminders.last() == day)
  claim if fails { identical(self, old self) } else { changes_one_mailing(old self, self, id, to) }
  claim if succeeds and was is some(before) {
    @entries[id].mailing(to) is some(now)
      and now.sent == before.sent
      and now.reminders + [day] == before.reminders
  }

  edit entry = @entries.get(id) else fail Refusal.changed
  var mailing = checked_mailing(entry, seen, to)
  if mailing.reminders.pop() != day { fail Refusal.changed }
  entry.set_mailing(to, mailing)
  proof keeps_spellings(old self, self)
}

fn checked_mailing(entry: Entry, seen: Decision, to: Text) -> Mailing {
  if entry.decision != seen { fail Refusal.changed }
  entry.mailing(to) else fail Refusal.changed
}

// It's judged by what's open now, which another tab may have changed.
pub fn Ledger.settle(edit self, id: Int, seen: Decision, settlement: Settlement, today: Date) {
  claim succeeds
    == ((old @entries).get(id) is some(entry)
      and entry.decision == seen
      and 0 < settlement.amount <= open_in(entry, settlement.firm)
      and seen.day <= settlement.day <= today)
  claim if fails {
    identical(self, old self)
  } else {
    changes_settlements(old self, self, id, (old @entries)[id].settlements + [settlement])
  }

  edit entry = @entries.get(id) else fail Refusal.changed
  if entry.decision != seen { fail Refusal.changed }
  open = entry.tally(settlement.firm).open
  if open <= 0 { fail Refusal.nothing_open }
  if settlement.amount <= 0 { fail Refusal.no_amount }
  if settlement.amount > open { fail Refusal.over_open }
  check_day(settlement.day, seen, today)
  entry.add_settlement(settlement)
}

// `at` is the settlement's place among all those on its bill.
pub fn Ledger.remove_settlement(edit self, id: Int, seen: Entry, at: Int) {
  require 0 <= at < seen.settlements.size
  claim succeeds == ((old @entries).get(id) == seen)
  claim if fails {
    identical(self, old self)
  } else {
    changes_settlements(old self, self, id, seen.settlements.without(at))
  }

  edit entry = @entries.get(id) else fail Refusal.changed
  if entry != seen { fail Refusal.changed }
  entry.remove_settlement(at)
}

fn check_day(day: Date, decision: Decision, today: Date) {
  if day < decision.day { fail Refusal.before_decision }
  if day > today { fail Refusal.in_future }
}

spec fn keeps_decided_entries(before: Ledger, after: Ledger) -> Bool {
  every id, entry in before.entries { entry.decision is none or after.entries.get(id) == entry }
}

// A decided bill can't be changed, deleted or decided again until it's reopened.
spec fn keeps_decisions(before: Ledger, after: Ledger) -> Bool {
  every id, entry in before.entries {
    entry.decision is none
      or (after.entries.get(id) is some(now)
        and now.bill == entry.bill
        and now.decision == entry.decision)
  }
}

spec fn keeps_settlements(before: Ledger, after: Ledger) -> Bool {
  every id, entry in before.entries {
    entry.decision is none or after.entries.get(id)?.settlements == entry.settlements
  }
}

spec fn keeps_marks(before: Ledger, after: Ledger) -> Bool {
  every id, machine in before.machines {
    if after.machines.get(id) is some(now) { now.replaced == machine.replaced }
  }
}

// This bill's settlements are `now`, and all else is as it was.
spec fn changes_settlements(before: Ledger, after: Ledger, id: Int, now: [Settlement]) -> Bool {
  changes_one_bill(before, after, id)
    and before.entries.get(id) is some(was)
    and after.entries.get(id) is some(entry)
    and entry.settlements == now
    and entry.bill == was.bill
    and entry.decision == was.decision
    and entry.sent_to == was.sent_to
    and entry.mailings == was.mailings
}

// Every other bill and every other letter is as it was.
spec fn changes_one_mailing(before: Ledger, after: Ledger, id: Int, to: Text) -> Bool {
  changes_one_bill(before, after, id)
    and before.entries.get(id) is some(was)
    and after.entries.get(id) is some(entry)
    and every other: Text { other == to or entry.mailing(other) == was.mailing(other) }
}

// Returns none unless the bill still has the decision that was seen, and this letter has been sent.
spec fn mailing_in(ledger: Ledger, id: Int, seen: Decision, to: Text) -> Mailing? {
  entry = try ledger.entries.get(id)
  if entry.decision == seen { entry.mailing(to) } else { none }
}

spec fn admits_bill(ledger: Ledger, id: Int, bill: Bill) -> Bool {
  follows_installation(ledger, bill)
    and precedes_replacement(ledger, bill)
    and has_own_invoice(ledger, id, bill)
    and not ledger.is_misspelled(id, bill)
}

spec fn admits_machine(ledger: Ledger, id: Int, machine: Machine) -> Bool {
  has_own_name(ledger, id, machine)
    and had_not_gone(machine, machine.installed)
    and not is_second_spelling(machine.installer, contractors(ledger, except_machine: id))
    and every _, entry in ledger.entries {
      entry.bill.machine_id != id
        or (machine.installed <= entry.bill.reported and had_not_gone(machine, entry.bill.reported))
    }
}

spec fn is_undecided(ledger: Ledger, id: Int, bill: Bill) -> Bool {
  ledger.entries.get(id) is some(entry) and entry.bill == bill and entry.decision is none
}

// The bill has no decision, no letter sent and no settlement.
spec fn starts_afresh(ledger: Ledger, id: Int, bill: Bill) -> Bool {
  is_undecided(ledger, id, bill)
    and ledger.entries[id].sent_to.is_empty()
    and ledger.entries[id].mailings.is_empty()
    and ledger.entries[id].settlements.is_empty()
}

// Every machine is as it was, and so is every bill but this one.
spec fn changes_one_bill(before: Ledger, after: Ledger, id: Int) -> Bool {
  identical(after.machines, before.machines) and every other: Int {
    other == id or after.entries.get(other) == before.entries.get(other)
  }
}

// Every bill is as it was, and so is every machine but this one, which is `now`.
spec fn changes_one_machine(before: Ledger, after: Ledger, id: Int, now: Machine?) -> Bool {
  identical(after.entries, before.entries) and every other: Int {
    after.machines.get(other) == if other == id { now } else { before.machines.get(other) }
  }
}

fn Ledger.check_undecided(self, id: Int, seen: Bill) {
  entry = @entries.get(id) else fail Refusal.changed
  if entry.decision is not none { fail Refusal.decided }
  if entry.bill != seen { fail Refusal.changed }
}

fn Ledger.check_bill(self, id: Int, bill: Bill) {
  claim succeeds == admits_bill(self, id, bill)
  claim if succeeds and spells_names_once(self) {
    (every _, machine in @machines { agree(machine.installer, bill.contractor) })
      and every other_id, other in @entries {
        other_id == id or agree(other.bill.contractor, bill.contractor)
      }
  }

  claim if succeeds and spells_names_once(self) {
    spell_parts_alike(bill, bill) and every other_id, other in @entries {
      other_id == id
        or other.bill.machine_id != bill.machine_id
        or spell_parts_alike(bill, other.bill)
    }
  }

  machine = @machines.get(bill.machine_id) else fail Refusal.no_machine
  if bill.reported < machine.installed { fail Refusal.before_installation }
  if machine.was_gone_before(bill.reported) { fail Refusal.after_replacement }
  invoice = key_of(bill.invoice)
  for other_id, other in @entries {
    if other_id == id or key_of(other.bill.invoice) != invoice { continue }
    if is_same_name(other.bill.contractor, bill.contractor) { fail Refusal.duplicate_bill }
  }

  if @is_misspelled(id, bill) { fail Refusal.second_spelling }

  // A part either has the spelling that's on record, which is its only one, or is new.
  spec known = parts(self, bill.machine_id, id)
  prove if spells_names_once(self) {
    every name in known {
      every other in known { agree(name, other) }
    }
  }

  prove if spells_names_once(self) {
    every line in bill.lines {
      every name in known { agree(line.part, name) }
    }
  }
}

fn Ledger.is_misspelled(self, id: Int, bill: Bill) -> Bool {
  known_parts = parts(self, bill.machine_id, id)
  is_second_spelling(bill.contractor, contractors(self, except_bill: id))
    or bill.lines.any(line => {
      is_second_spelling(line.part, known_parts)
        or bill.lines.any(other => other.part != line.part and is_same_name(other.part, line.part))
    })
}

fn Ledger.check_machine(self, id: Int, machine: Machine) {
  claim succeeds == admits_machine(self, id, machine)
  claim if succeeds and spells_names_once(self) {
    (every other_id, other in @machines {
      other_id == id or agree(other.installer, machine.installer)
    }) and every _, entry in @entries { agree(entry.bill.contractor, machine.installer) }
  }

  if @is_name_taken(id, machine) { fail Refusal.duplicate_machine }
  if machine.was_gone_before(machine.installed) { fail Refusal.replaced_too_soon }
  for _, entry in @entries {
    if entry.bill.machine_id != id { continue }
    if entry.bill.reported < machine.installed { fail Refusal.before_installation }
    if machine.was_gone_before(entry.bill.reported) { fail Refusal.after_replacement }
  }

  if is_second_spelling(machine.installer, contractors(self, except_machine: id)) {
    fail Refusal.second_spelling
  }
}

fn Ledger.is_name_taken(self, id: Int, machine: Machine) -> Bool {
  claim result == not has_own_name(self, id, machine)

  machine.is_in_service() and @machines.any((other_id, other) => {
    other_id != id and other.is_in_service() and is_same_name(other.title(), machine.title())
  })
}
