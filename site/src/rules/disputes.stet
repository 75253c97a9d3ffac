// Every letter that asks for money, and what each firm still has open.
import fields
import time { Date, days_between }
import extra/text_order { sort_key }
import ./entries { Entry, asked_in, needs_reminder, open_in }
import ./ledgers { Ledger }
import ./letters { letters_for }
import ./money { Usd }
import ./names { key_of }
import ./settlements { Tally }

// How long ago a letter was sent. A reminder doesn't make it any younger.
pub table Age | label: Str {
  unsent      | "Not sent"
  under_30    | "Under 30 days"
  under_60    | "30 to 59 days"
  older       | "60 days or more"
}

// `number` is the letter's place among those for its bill.
pub data Dispute {
  bill_id: Int,
  number: Int,
  firm: Text,
  tally: Tally,
  sent: Date?,
  age: Age,
  is_reminder_due: Bool,
}

// The last four divide what's open by its age.
pub data Totals {
  recovered: Usd,
  conceded: Usd,
  open: Usd,
  unsent: Usd,
  under_30: Usd,
  under_60: Usd,
  older: Usd,
}

pub data Account { firm: Text, totals: Totals }

pub Account is fields.Fields

fn age_of(sent: Date?, today: Date) -> Age {
  claim (result == :unsent) == (sent is none)
  claim if sent is some(day) {
    (result == :under_30) == (days_between(day, today) <= 29)
      and (result == :older) == (days_between(day, today) >= 60)
  }

  days = days_between(sent else return :unsent, today)
  if days < 30 { :under_30 } else if days < 60 { :under_60 } else { :older }
}

pub fn disputes_in(ledger: Ledger, today: Date) -> List<Dispute> {
  claim every dispute in result {
    ledger.entries.get(dispute.bill_id) is some(entry) and describes(dispute, entry, today)
  }

  claim every id, entry in ledger.entries {
    every firm: Text {
      asked_in(entry, firm) == 0 or any it in result { it.bill_id == id and it.firm == firm }
    }
  }

  claim every later in 0..result.size {
    every earlier in 0..later {
      result[earlier].bill_id != result[later].bill_id or result[earlier].firm != result[later].firm
    }
  }

  var found = List<Dispute>()
  for id, entry in ledger.entries {
    invariant every it in found { not _rest.has(it.bill_id) }
    invariant every later in 0..found.size {
      every earlier in 0..later {
        found[earlier].bill_id != found[later].bill_id or found[earlier].firm != found[later].firm
      }
    }

    found += disputes_on(id, entry, today)
  }

  found
}

spec fn describes(dispute: Dispute, entry: Entry, today: Date) -> Bool {
  dispute.tally.asked > 0
    and dispute.tally == entry.tally(dispute.firm)
    and dispute.sent == entry.mailing(dispute.firm)?.sent
    and dispute.age == age_of(dispute.sent, today)
    and dispute.is_reminder_due == needs_reminder(entry, dispute.firm, today)
}

fn disputes_on(bill_id: Int, entry: Entry, today: Date) -> List<Dispute> {
  claim every dispute in result {
    dispute.bill_id == bill_id and describes(dispute, entry, today)
  }

  claim every firm: Text {
    asked_in(entry, firm) == 0 or any it in result { it.firm == firm }
  }

  claim every later in 0..result.size {
    every earlier in 0..later { result[earlier].firm != result[later].firm }
  }

  decision = entry.decision else return []
  var found = List<Dispute>()
  for number, letter in letters_for(entry.bill, decision) {
    (firm, tally) = (letter.to, entry.tally(letter.to))
    if tally.asked == 0 { continue }
    sent = entry.mailing(firm)?.sent
    is_reminder_due = entry.is_reminder_due(firm, today)
    found.push(Dispute {
      bill_id,
      number,
      firm,
      tally,
      sent,
      age: age_of(sent, today),
      is_reminder_due,
    })
  }

  found
}

// Once a bill's disputes have all ended, what its notice says is out of date.
pub fn all_have_ended(entry: Entry) -> Bool {
  claim result == every firm: Text { asked_in(entry, firm) == 0 or open_in(entry, firm) <= 0 }

  decision = entry.decision else return true
  decision.shares.all(it => it.disputed == 0 or entry.tally(it.answerable(entry.bill)).open <= 0)
}

// Those that are unsent come first, and then the longest sent. Of those that tie, the most open.
pub fn still_open(disputes: [Dispute]) -> List<Dispute> {
  claim is_permutation(result, disputes.filter(it => it.tally.open > 0))
  claim every at in 1..result.size {
    if result[at - 1].sent is some(before) { result[at].sent is some(after) and before <= after }
  }

  disputes.filter(it => it.tally.open > 0).sorted_by(it => {
    (it.sent is not none, it.sent else Date { year: 1, month: 1, day: 1 }, -it.tally.open)
  })
}

pub fn totals_of(disputes: [Dispute]) -> Totals {
  claim adds_up(result, disputes)
  claim result.unsent + result.under_30 + result.under_60 + result.older == result.open

  Totals {
    recovered: disputes.sum(it => it.tally.recovered),
    conceded: disputes.sum(it => it.tally.conceded),
    open: disputes.sum(it => it.tally.open),
    unsent: open_at(:unsent, disputes),
    under_30: open_at(:under_30, disputes),
    under_60: open_at(:under_60, disputes),
    older: open_at(:older, disputes),
  }
}

fn open_at(age: Age, disputes: [Dispute]) -> Usd {
  disputes.sum(it => if it.age == age { it.tally.open } else { 0 })
}

spec fn adds_up(totals: Totals, disputes: [Dispute]) -> Bool {
  totals.recovered == disputes.sum(it => it.tally.recovered)
    and totals.conceded == disputes.sum(it => it.tally.conceded)
    and totals.open == disputes.sum(it => it.tally.open)
    and totals.unsent == disputes.sum(it => if it.age == :unsent { it.tally.open } else { 0 })
    and totals.under_30 == disputes.sum(it => if it.age == :under_30 { it.tally.open } else { 0 })
    and totals.under_60 == disputes.sum(it => if it.age == :under_60 { it.tally.open } else { 0 })
    and totals.older == disputes.sum(it => if it.age == :older { it.tally.open } else { 0 })
}

// The most open comes first, with ties by name. A decision keeps the spelling that it was made
// with, so one firm can have several, of which the last entered is shown.
pub fn accounts_of(disputes: [Dispute]) -> List<Account> {
  claim every at in 1..result.size { result[at - 1].totals.open >= result[at].totals.open }
  claim every account in result { is_account_in(account, disputes) }
  claim every dispute in disputes {
    any account in result { key_of(account.firm) == key_of(dispute.firm) }
  }

  var by_firm = Map<Text, List<Dispute>>()
  for at, dispute in disputes {
    invariant every done in disputes[..at] { by_firm.has(key_of(done.firm)) }
    invariant every name, own in by_firm {
      own.size > 0 and own == disputes[..at].filter(it => key_of(it.firm) == name)
    }

    by_firm.get_or_insert(key_of(dispute.firm), []).push(dispute)
  }

  var accounts = List<Account>()
  for name, own in by_firm {
    invariant every account in accounts { is_account_in(account, disputes) }
    invariant every done, _ in by_firm {
      _rest.has(done) or any account in accounts { key_of(account.firm) == done }
    }

    firm = own[own.size - 1].firm
    prove key_of(firm) == name
    accounts.push(Account { firm, totals: totals_of(own) })
  }

  accounts.sorted_by(it => (-it.totals.open, sort_key(it.firm)))
}

spec fn is_account_in(account: Account, disputes: [Dispute]) -> Bool {
  adds_up(account.totals, disputes.filter(it => key_of(it.firm) == key_of(account.firm)))
}
