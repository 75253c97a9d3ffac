// Where each letter stands: whether it has gone, what's open on it, and whether to chase it.
import time { Date, days_between }
import ./bills { Bill }
import ./decisions { Decision }
import ./entries { Entry, asked_in, needs_reminder, open_in }
import ./ledgers { Ledger }
import ./letters { Letter, letters_for }
import ./mailings { Mailing }
import ./settlements { Tally }

// How long ago a letter was sent. A reminder doesn't make it any younger.
pub table Age | label: Str {
  unsent      | "Not sent"
  under_30    | "Under 30 days"
  under_60    | "30 to 59 days"
  older       | "60 days or more"
}

// A letter or a notice, with all that's known of it today. `number` is its place among its bill's.
pub data Envelope {
  bill_id: Int,
  number: Int,
  bill: Bill,
  decision: Decision,
  letter: Letter,
  tally: Tally,
  mailing: Mailing?,
  age: Age,
  is_reminder_due: Bool,
  is_needed: Bool,
}

pub fn Envelope.sent(self) -> Date? { @mailing?.sent }

pub fn Envelope.is_to_send(self) -> Bool { @mailing is none and @is_needed }

// A reminder can be opened while it's due, and on the day that it's ticked off.
pub fn Envelope.has_reminder(self, today: Date) -> Bool {
  @is_reminder_due or (@tally.open > 0 and @mailing?.reminders.last() == today)
}

// Those that are still to send come first, and then the newest.
pub fn in_sending_order(envelopes: [Envelope]) -> List<Envelope> {
  envelopes.sorted_by(it => (not it.is_to_send(), -Int(it.decision.day.day_number())))
}

// Lists every letter once, in the order that their bills were entered.
pub fn envelopes_in(ledger: Ledger, today: Date) -> List<Envelope> {
  claim every envelope in result {
    ledger.entries.get(envelope.bill_id) is some(entry) and describes(envelope, entry, today)
  }

  claim every id, entry in ledger.entries {
    every firm: Text {
      asked_in(entry, firm) == 0
        or any it in result { it.bill_id == id and asks_money_of(it, firm) }
    }
  }

  claim every later in 0..result.size {
    every earlier in 0..later {
      result[earlier].bill_id != result[later].bill_id
        or result[earlier].letter.to != result[later].letter.to
    }
  }

  var found = List<Envelope>()
  for id, entry in ledger.entries {
    invariant every it in found { not _rest.has(it.bill_id) }
    invariant every later in 0..found.size {
      every earlier in 0..later {
        found[earlier].bill_id != found[later].bill_id
          or found[earlier].letter.to != found[later].letter.to
      }
    }

    found += envelopes_on(id, entry, today)
  }

  found
}

internal spec fn describes(envelope: Envelope, entry: Entry, today: Date) -> Bool {
  firm = envelope.letter.to
  envelope.tally == entry.tally(firm)
    and envelope.sent() == entry.mailing(firm)?.sent
    and envelope.age == age_of(envelope.sent(), today)
    and envelope.is_reminder_due == needs_reminder(entry, firm, today)
}

spec fn asks_money_of(envelope: Envelope, firm: Text) -> Bool {
  envelope.letter.to == firm and envelope.tally.asked > 0
}

fn envelopes_on(bill_id: Int, entry: Entry, today: Date) -> List<Envelope> {
  claim every envelope in result {
    envelope.bill_id == bill_id and describes(envelope, entry, today)
  }

  claim every firm: Text {
    asked_in(entry, firm) == 0 or any it in result { asks_money_of(it, firm) }
  }

  claim every later in 0..result.size {
    every earlier in 0..later { result[earlier].letter.to != result[later].letter.to }
  }

  decision = entry.decision else return []
  letters = letters_for(entry.bill, decision)
  prove every firm: Text {
    asked_in(entry, firm) == 0 or any it in letters { it.to == firm }
  }

  var found = List<Envelope>()
  for number, letter in letters {
    invariant every done in letters[..number] {
      asked_in(entry, done.to) == 0 or any it in found { asks_money_of(it, done.to) }
    }

    (tally, mailing) = (entry.tally(letter.to), entry.mailing(letter.to))
    found.push(Envelope {
      bill_id,
      number,
      bill: entry.bill,
      decision,
      letter,
      tally,
      mailing,
      age: age_of(mailing?.sent, today),
      is_reminder_due: entry.is_reminder_due(letter.to, today),
      is_needed: if tally.asked > 0 { tally.ending() is none } else { not all_have_ended(entry) },
    })
  }

  found
}

fn age_of(sent: Date?, today: Date) -> Age {
  claim (result == :unsent) == (sent is none)
  claim if sent is some(day) {
    (result == :under_30) == (days_between(day, today) <= 29)
      and (result == :older) == (days_between(day, today) >= 60)
  }

  days = days_between(sent else return :unsent, today)
  if days < 30 { :under_30 } else if days < 60 { :under_60 } else { :older }
}

// Once a bill's disputes have all ended, what its notice says is out of date.
pub fn all_have_ended(entry: Entry) -> Bool {
  claim result == every firm: Text { asked_in(entry, firm) == 0 or open_in(entry, firm) <= 0 }

  decision = entry.decision else return true
  decision.shares.all(it => it.disputed == 0 or entry.tally(it.answerable(entry.bill)).open <= 0)
}
