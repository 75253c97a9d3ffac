// What each firm still has open. A dispute is a letter that asks for money, which a notice doesn't.
import fields
import time { Date }
import extra/text_order { sort_key }
import ./entries { asked_in }
import ./envelopes { Age, Envelope, describes, envelopes_in }
import ./ledgers { Ledger }
import ./money { Usd }
import ./names { key_of }

// The last four divide what's open by its age.
pub data Totals {
  recovered: Usd,
  conceded: Usd,
  open: Usd,
  unsent: Usd,
  under_30: Usd,
  under_60: Usd,
  older: Usd,
}

pub data Account { firm: Text, totals: Totals }

pub Account is fields.Fields

pub fn disputes_among(envelopes: [Envelope]) -> List<Envelope> {
  envelopes.filter(it => it.tally.asked > 0)
}

// Each letter that asks for money is listed once, as it stands, and no notice is.
pub proof fn lists_each_dispute_once(ledger: Ledger, today: Date) {
  spec listed = disputes_among(envelopes_in(ledger, today))
  claim every dispute in listed {
    dispute.tally.asked > 0
      and ledger.entries.get(dispute.bill_id) is some(entry)
      and describes(dispute, entry, today)
  }

  claim every id, entry in ledger.entries {
    every firm: Text {
      asked_in(entry, firm) == 0 or any it in listed { it.bill_id == id and it.letter.to == firm }
    }
  }

  claim every later in 0..listed.size {
    every earlier in 0..later {
      listed[earlier].bill_id != listed[later].bill_id
        or listed[earlier].letter.to != listed[later].letter.to
    }
  }
}

// Those that are unsent come first, and then the longest sent. Of those that tie, the most open.
pub fn still_open(disputes: [Envelope]) -> List<Envelope> {
  claim is_permutation(result, disputes.filter(it => it.tally.open > 0))
  claim every at in 1..result.size {
    if result[at - 1].sent() is some(before) {
      result[at].sent() is some(after) and before <= after
    }
  }

  disputes.filter(it => it.tally.open > 0).sorted_by(it => {
    (it.sent() is not none, it.sent() else Date { year: 1, month: 1, day: 1 }, -it.tally.open)
  })
}

pub fn totals_of(disputes: [Envelope]) -> Totals {
  claim adds_up(result, disputes)
  claim result.unsent + result.under_30 + result.under_60 + result.older == result.open

  Totals {
    recovered: disputes.sum(it => it.tally.recovered),
    conceded: disputes.sum(it => it.tally.conceded),
    open: disputes.sum(it => it.tally.open),
    unsent: open_at(:unsent, disputes),
    under_30: open_at(:under_30, disputes),
    under_60: open_at(:under_60, disputes),
    older: open_at(:older, disputes),
  }
}

fn open_at(age: Age, disputes: [Envelope]) -> Usd {
  disputes.sum(it => if it.age == age { it.tally.open } else { 0 })
}

spec fn adds_up(totals: Totals, disputes: [Envelope]) -> Bool {
  totals.recovered == disputes.sum(it => it.tally.recovered)
    and totals.conceded == disputes.sum(it => it.tally.conceded)
    and totals.open == disputes.sum(it => it.tally.open)
    and totals.unsent == disputes.sum(it => if it.age == :unsent { it.tally.open } else { 0 })
    and totals.under_30 == disputes.sum(it => if it.age == :under_30 { it.tally.open } else { 0 })
    and totals.under_60 == disputes.sum(it => if it.age == :under_60 { it.tally.open } else { 0 })
    and totals.older == disputes.sum(it => if it.age == :older { it.tally.open } else { 0 })
}

// The most open comes first, with ties by name. A decision keeps the spelling that it was made
// with, so one firm can have several, of which the last entered is shown.
pub fn accounts_of(disputes: [Envelope]) -> List<Account> {
  claim every at in 1..result.size { result[at - 1].totals.open >= result[at].totals.open }
  claim every account in result { is_account_in(account, disputes) }
  claim every dispute in disputes {
    any account in result { key_of(account.firm) == key_of(dispute.letter.to) }
  }

  var by_firm = Map<Text, List<Envelope>>()
  for at, dispute in disputes {
    invariant every done in disputes[..at] { by_firm.has(key_of(done.letter.to)) }
    invariant every name, own in by_firm {
      own.size > 0 and own == disputes[..at].filter(it => key_of(it.letter.to) == name)
    }

    by_firm.get_or_insert(key_of(dispute.letter.to), []).push(dispute)
  }

  var accounts = List<Account>()
  for name, own in by_firm {
    invariant every account in accounts { is_account_in(account, disputes) }
    invariant every done, _ in by_firm {
      _rest.has(done) or any account in accounts { key_of(account.firm) == done }
    }

    firm = own[own.size - 1].letter.to
    prove key_of(firm) == name
    accounts.push(Account { firm, totals: totals_of(own) })
  }

  accounts.sorted_by(it => (-it.totals.open, sort_key(it.firm)))
}

spec fn is_account_in(account: Account, disputes: [Envelope]) -> Bool {
  adds_up(account.totals, disputes.filter(it => key_of(it.letter.to) == key_of(account.firm)))
}
