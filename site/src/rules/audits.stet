// Holds a ledger that comes from outside, such as a backup, to the rules that the page's own keep.
import time { Date }
import ./advice { Share, cites_fairly }
import ./bills { Bill }
import ./decisions { Decision, is_justified, means_its_verdict, needs_reason }
import ./entries { Entry }
import ./guarantees { Cost }
import ./ledgers { Ledger }
import ./letters { asked_of }
import ./machines { Machine }
import ./mailings { Mailing }
import ./names { key_of }
import ./soundness {
  follows_installation, had_not_gone, has_own_invoice, has_own_name, is_in_order, is_sound,
  mailings_fit, precedes_replacement, settlements_fit,
}

// Ids are counted up from 1, so only a file that was edited by hand could get past this.
const highest_id = Int.max_value() / 2

pub table Defect      | phrase: Str {
  repeated            | "is on record twice"
  in_future           | "has a date in the future"
  before_installation | "is for a fault from before its machine was installed"
  replaced_too_soon   | "is marked as replaced before it was installed"
  replaced_in_use     | "is marked as replaced before its latest reported fault"
  wrong_charges       | "was decided on charges that it doesn't have"
  wrong_verdict       | "has an outcome that doesn't match what's disputed"
  wrong_cover         | "cites a guarantee that didn't cover it"
  no_grounds          | "is disputed with no guarantee and no reason"
  sent_too_soon       | "has a letter marked as sent, but no decision"
  undisputed          | "has a settlement with a firm that wasn't asked for money"
  no_amount           | "has a settlement that isn't above $0"
  oversettled         | "has settlements for more than its letter asked"
  before_decision     | "has a settlement from before its decision"
  not_ticked          | "has a day for a letter that isn't marked as sent"
  sent_early          | "has a letter that was sent before its decision"
  reminded_early      | "has a reminder from before its letter, or too soon after another"
  reminded_of_nothing | "has a reminder to a firm that wasn't asked for money"
  second_spelling     | "is spelled in two ways"
  too_high            | "is impossibly high"
}

// `subject` names the machine, bill, contractor or part that's at fault.
pub data Flaw { subject: Text, defect: Defect }

pub Flaw is Shown {
  fn text(self) -> Text { "{@subject} {@defect.phrase}." }
}

pub spec fn has_no_future(ledger: Ledger, today: Date) -> Bool {
  (every _, machine in ledger.machines { has_past_days(machine, today) })
    and every _, entry in ledger.entries {
      entry.bill.reported <= today
        and entry.bill.finished <= today
        and (if entry.decision is some(decision) { decision.day <= today })
        and (every settlement in entry.settlements { settlement.day <= today })
        and every _, mailing in entry.mailings { is_past(mailing, today) }
    }
}

spec fn has_past_days(machine: Machine, today: Date) -> Bool {
  machine.installed <= today and if machine.replaced is some(out) { out <= today }
}

spec fn is_past(mailing: Mailing, today: Date) -> Bool {
  mailing.sent <= today and every day in mailing.reminders { day <= today }
}

// Fails with the first flaw that it finds.
pub fn audit(ledger: Ledger, today: Date) {
  claim if succeeds { is_sound(ledger) and has_no_future(ledger, today) }

  // There's room for more records than anyone could enter.
  claim if succeeds { ledger.next_id + 1_000_000_000_000 <= Int.max_value() }

  check_records(ledger, today)
  check_spellings(ledger)
  if ledger.next_id > highest_id {
    fail Flaw { subject: "Its count of records", defect: :too_high }
  }
}

fn check_records(ledger: Ledger, today: Date) {
  claim succeeds == (is_sound(ledger) and has_no_future(ledger, today))

  check_names(ledger)
  check_invoices(ledger)
  check_machines(ledger, today)
  for _, entry in ledger.entries {
    if defect_in(entry, ledger, today) is some(defect) { fail flaw_in(entry.bill, defect) }
    if defect_in_settlements(entry, today) is some(defect) { fail flaw_in(entry.bill, defect) }
    if defect_in_mailings(entry, today) is some(defect) { fail flaw_in(entry.bill, defect) }
  }
}

fn check_names(ledger: Ledger) {
  claim succeeds == every id, machine in ledger.machines { has_own_name(ledger, id, machine) }

  var owners = Map<Text, Int>()
  for id, machine in ledger.machines {
    invariant every done, it in ledger.machines {
      _rest.has(done) or it.replaced is not none or owners.get(key_of(it.title())) == done
    }

    invariant every taken, owner in owners {
      not _rest.has(owner)
        and ledger.machines.get(owner) is some(it)
        and it.replaced is none
        and key_of(it.title()) == taken
    }

    if not machine.is_in_service() { continue }
    name = key_of(machine.title())
    if owners.has(name) { fail Flaw { subject: machine.title(), defect: :repeated } }
    owners[name] = id
  }
}

fn check_machines(ledger: Ledger, today: Date) {
  claim succeeds
    == ((every _, machine in ledger.machines {
      had_not_gone(machine, machine.installed) and has_past_days(machine, today)
    }) and every _, entry in ledger.entries { precedes_replacement(ledger, entry.bill) })

  for _, machine in ledger.machines {
    if defect_in_machine(machine, today) is some(defect) {
      fail Flaw { subject: machine.title(), defect }
    }
  }

  for _, entry in ledger.entries {
    machine = ledger.machines[entry.bill.machine_id]
    if machine.was_gone_before(entry.bill.reported) {
      fail Flaw { subject: machine.title(), defect: :replaced_in_use }
    }
  }
}

fn check_invoices(ledger: Ledger) {
  claim succeeds == every id, entry in ledger.entries { has_own_invoice(ledger, id, entry.bill) }

  var owners = Map<(Text, Text), Int>()
  for id, entry in ledger.entries {
    invariant every done, it in ledger.entries {
      _rest.has(done) or owners.get((key_of(it.bill.contractor), key_of(it.bill.invoice))) == done
    }

    invariant every taken, owner in owners {
      not _rest.has(owner)
        and ledger.entries.get(owner) is some(it)
        and (key_of(it.bill.contractor), key_of(it.bill.invoice)) == taken
    }

    invoice = (key_of(entry.bill.contractor), key_of(entry.bill.invoice))
    if owners.has(invoice) { fail flaw_in(entry.bill, :repeated) }
    owners[invoice] = id
  }
}

fn flaw_in(bill: Bill, defect: Defect) -> Flaw {
  Flaw { subject: "Invoice {bill.invoice} from {bill.contractor}", defect }
}

fn defect_in_machine(machine: Machine, today: Date) -> Defect? {
  if machine.installed > today { return :in_future }
  out = try machine.replaced
  if out > today { return :in_future }
  if out < machine.installed { :replaced_too_soon } else { none }
}

fn defect_in(entry: Entry, ledger: Ledger, today: Date) -> Defect? {
  require ledger.machines.has(entry.bill.machine_id)

  bill = entry.bill
  if bill.finished > today { return :in_future }
  if bill.reported < ledger.machines[bill.machine_id].installed { return :before_installation }
  decision = entry.decision else return if entry.sent_to.is_empty() { none } else { :sent_too_soon }
  if decision.day > today { return :in_future }
  defect_in_decision(decision, bill)
}

fn defect_in_decision(decision: Decision, bill: Bill) -> Defect? {
  claim (result is none) == is_justified(decision, bill)

  shares = decision.shares
  if shares.map(share => share.charge) != bill.charges() { return :wrong_charges }
  matches_verdict = match decision.verdict {
    :pay => shares.all(share => share.disputed == 0)
    :split => shares.any(share => share.disputed > 0)
    :repeat => shares.all(share => share.paid() == 0 and share.answerable(bill) == bill.contractor)
  }

  if not matches_verdict { return :wrong_verdict }
  if shares.any(share => is_miscited(share, bill)) { return :wrong_cover }
  if decision.reason.is_blank() and needs_reason(shares) { return :no_grounds }
  none
}

fn defect_in_settlements(entry: Entry, today: Date) -> Defect? {
  claim (result is none)
    == (settlements_fit(entry)
      and every settlement in entry.settlements { settlement.day <= today })

  // Each amount is checked before any are added up, since a file can have ones that would overflow.
  for settlement in entry.settlements {
    decision = entry.decision else return :undisputed
    asked = asked_of(settlement.firm, entry.bill, decision)
    if asked == 0 { return :undisputed }
    if settlement.amount <= 0 { return :no_amount }
    if settlement.amount > asked { return :oversettled }
    if settlement.day < decision.day { return :before_decision }
    if settlement.day > today { return :in_future }
  }

  for firm in Set.of(entry.settlements.map(it => it.firm)) {
    if entry.tally(firm).open < 0 { return :oversettled }
  }

  none
}

fn defect_in_mailings(entry: Entry, today: Date) -> Defect? {
  claim (result is none)
    == (mailings_fit(entry) and every _, mailing in entry.mailings { is_past(mailing, today) })

  for to, mailing in entry.mailings {
    decision = entry.decision else return :sent_too_soon
    if not entry.sent_to.has(to) { return :not_ticked }
    if mailing.sent < decision.day { return :sent_early }
    if mailing.sent > today or mailing.reminders.any(day => day > today) { return :in_future }
    if mailing.has_early_reminder() { return :reminded_early }
    if not mailing.reminders.is_empty() and asked_of(to, entry.bill, decision) == 0 {
      return :reminded_of_nothing
    }
  }

  none
}

// The cited work isn't looked up, since a correction may fairly have changed or deleted it.
fn is_miscited(share: Share, bill: Bill) -> Bool {
  claim result == not cites_fairly(share, bill)

  cover = share.cover else return false
  cost: Cost = match share.charge.item {
    :work(_, charged) => charged
    :call_out => :labor
  }

  cover.cost != cost
    or cover.work.last_day(cost) != cover.last_day
    or (cover.work.kind != :installed
      and (cover.work.reported, cover.work.visit) >= (bill.reported, bill.visit))
    or not (cover.work.finished <= bill.reported <= cover.last_day)
}

// The forms give each name one spelling, and the rules rely on that to trace a part or a firm.
fn check_spellings(ledger: Ledger) {
  check_spelled_once(names.contractors(ledger))
  for id, _ in ledger.machines { check_spelled_once(names.parts(ledger, id, none)) }
}

fn check_spelled_once(spellings: [Text]) {
  var seen = Set<Text>()
  for name in spellings {
    if not seen.add(key_of(name)) { fail Flaw { subject: "“{name}”", defect: :second_spelling } }
  }
}
