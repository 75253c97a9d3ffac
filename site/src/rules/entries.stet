// One bill on record, with its decision and what has become of its letters and its money.
import json { Json }
import time { Date }
import ./bills { Bill, billed }
import ./decisions { Decision }
import ./letters { asked_of, put_to }
import ./mailings { Mailing, has_waited }
import ./money { Usd }
import ./settlements {
  Settlement, Tally, settled_as, settled_with, stay_within_disputed, tally_for, total_of,
}
import ./soundness { settlements_fit }

// `sent_to` names those whose letters have gone out, and `mailings` says when. Old records have
// only the names, so both are saved. Only this file changes them, and it gives them out as one.
pub type Entry {
  pub readonly bill: Bill,
  pub readonly decision: Decision? = none,
  internal readonly sent_to: List<Text> = [],
  internal readonly mailings: Map<Text, Mailing> = Map(),
  pub readonly settlements: List<Settlement> = [],
}
  // The paid and disputed amounts add up to the bill exactly.
  claim if @decision is some(decision) {
    decision.shares.sum(it => it.charge.amount)
      == @bill.lines.sum(line => line.materials + line.labor) + @bill.call_out + @bill.tax
  }
  // A free visit takes no decision, and so makes no letter.
  claim @decision is none
    or @bill.lines.sum(line => line.materials + line.labor) + @bill.call_out > 0

pub Entry is Json { omits_defaults = true }

internal fn Entry.new(bill: Bill) -> Entry { Entry { bill } }

internal fn Entry.decided(bill: Bill, decision: Decision) -> Entry {
  proved require decision.shares.sum(it => it.charge.amount) == billed(bill) and billed(bill) > 0

  Entry { bill, decision }
}

pub fn Entry.is_waiting(self) -> Bool {
  claim result == (@decision is none and billed(@bill) > 0)

  @decision is none and not @bill.is_free()
}

// What's conceded moves from disputed to paid, and what's recovered stays disputed.
pub fn Entry.paid(self) -> Usd {
  claim result == paid_on(self)

  (@decision?.paid() else 0) + total_of(:conceded, @settlements)
}

pub fn Entry.disputed(self) -> Usd {
  claim result == disputed_on(self)

  (@decision?.disputed() else 0) - total_of(:conceded, @settlements)
}

pub fn Entry.recovered(self) -> Usd {
  claim result == settled_as(:recovered, @settlements)

  total_of(:recovered, @settlements)
}

pub fn Entry.open(self) -> Usd {
  claim result == disputed_on(self) - settled_as(:recovered, @settlements)

  @disputed() - @recovered()
}

pub spec fn paid_on(entry: Entry) -> Usd {
  conceded = settled_as(:conceded, entry.settlements)
  made = entry.decision else return conceded
  made.shares.sum(it => it.charge.amount - it.disputed) + conceded
}

pub spec fn disputed_on(entry: Entry) -> Usd {
  conceded = settled_as(:conceded, entry.settlements)
  made = entry.decision else return -conceded
  made.shares.sum(it => it.disputed) - conceded
}

// Where the money that this firm was asked for stands.
pub fn Entry.tally(self, firm: Text) -> Tally {
  claim result.asked == asked_in(self, firm)
  claim result.open == open_in(self, firm)
  claim result.conceded == settled_as(:conceded, @settlements.filter(it => it.firm == firm))
  claim result.recovered + result.conceded + result.open == result.asked
  claim if settlements_fit(self) {
    result.recovered >= 0 and result.conceded >= 0 and result.open >= 0
  }

  asked = if @decision is some(decision) { asked_of(firm, @bill, decision) } else { 0 }
  tally_for(firm, asked, @settlements)
}

pub spec fn asked_in(entry: Entry, firm: Text) -> Usd {
  if entry.decision is some(decision) { put_to(firm, entry.bill, decision.shares) } else { 0 }
}

pub spec fn open_in(entry: Entry, firm: Text) -> Usd {
  asked_in(entry, firm) - settled_with(firm, entry.settlements)
}

// Returns none unless this firm's letter has been sent. An old tick counts from the decision's day.
pub fn Entry.mailing(self, to: Text) -> Mailing? {
  claim (result is not none) == (@decision is not none and @sent_to.has(to))
  claim if result is some(found) and @decision is some(decision) {
    if @mailings.get(to) is some(kept) {
      found == kept
    } else {
      found.sent == decision.day and found.reminders.is_empty()
    }
  }

  decision = try @decision
  if not @sent_to.has(to) { return none }
  @mailings.get(to) else Mailing { sent: decision.day }
}

// The firms whose letters have been sent, in the order that they were ticked.
pub fn Entry.written_to(self) -> List<Text> { @sent_to }

pub fn Entry.has_reminders(self) -> Bool {
  @mailings.any((_, mailing) => not mailing.reminders.is_empty())
}

pub fn Entry.is_reminder_due(self, to: Text, today: Date) -> Bool {
  claim result == needs_reminder(self, to, today)

  @mailing(to) is some(mailing) and mailing.is_overdue(today) and @tally(to).open > 0
}

pub spec fn needs_reminder(entry: Entry, to: Text, today: Date) -> Bool {
  entry.mailing(to) is some(mailing) and has_waited(mailing, today) and open_in(entry, to) > 0
}

// This change and those below refuse nothing. It's the ledger that decides when they're allowed.
internal fn Entry.set_mailing(edit self, to: Text, mailing: Mailing) {
  if not @sent_to.has(to) { @sent_to.push(to) }
  @mailings[to] = mailing
}

internal fn Entry.clear_mailing(edit self, to: Text) {
  @sent_to.retain(name => name != to)
  _ = @mailings.swap_remove(to)
}

internal fn Entry.add_settlement(edit self, settlement: Settlement) {
  @settlements.push(settlement)
}

internal fn Entry.remove_settlement(edit self, at: Int) { _ = @settlements.remove(at) }

pub proof fn paid_and_disputed_add_up(entry: Entry) {
  claim if entry.decision is some(decision) {
    decision.paid() + decision.disputed() == entry.bill.total()
      and decision.paid() >= 0
      and decision.disputed() >= 0
  }
}

// They still do after any settlements, and the bank never gives up or gets back more than it held.
pub proof fn settled_amounts_add_up(entry: Entry) {
  require entry.decision is not none
  claim paid_on(entry) + disputed_on(entry) == billed(entry.bill)
  claim if settlements_fit(entry) {
    paid_on(entry) >= 0 and 0 <= settled_as(:recovered, entry.settlements) <= disputed_on(entry)
  }

  if entry.decision is some(decision) and settlements_fit(entry) {
    stay_within_disputed(entry.settlements, entry.bill, decision.shares)
  }
}
