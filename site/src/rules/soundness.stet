// The rules that every change keeps, and that a backup has to meet. They aren't claims of the type,
// which would be tested whenever the records are read, and lock someone out over one old mistake.
import time { Date }
import ./bills { Bill }
import ./decisions { is_justified }
import ./entries { Entry, asked_in, open_in }
import ./ledgers { Ledger }
import ./machines { Machine }
import ./mailings { is_in_sequence }
import ./names { key_of }

pub spec fn is_sound(ledger: Ledger) -> Bool {
  (every id, machine in ledger.machines { has_own_name(ledger, id, machine) })
    and (every _, machine in ledger.machines { had_not_gone(machine, machine.installed) })
    and every id, entry in ledger.entries {
      has_own_invoice(ledger, id, entry.bill)
        and follows_installation(ledger, entry.bill)
        and precedes_replacement(ledger, entry.bill)
        and is_in_order(entry)
        and settlements_fit(entry)
        and mailings_fit(entry)
    }
}

// Only a machine that's in service holds its name.
pub spec fn has_own_name(ledger: Ledger, id: Int, machine: Machine) -> Bool {
  machine.replaced is not none or every other_id, other in ledger.machines {
    other_id == id or other.replaced is not none or key_of(other.title()) != key_of(machine.title())
  }
}

pub spec fn has_own_invoice(ledger: Ledger, id: Int, bill: Bill) -> Bool {
  every other_id, other in ledger.entries {
    other_id == id
      or key_of(other.bill.contractor) != key_of(bill.contractor)
      or key_of(other.bill.invoice) != key_of(bill.invoice)
  }
}

pub spec fn follows_installation(ledger: Ledger, bill: Bill) -> Bool {
  ledger.machines.get(bill.machine_id) is some(machine) and machine.installed <= bill.reported
}

pub spec fn precedes_replacement(ledger: Ledger, bill: Bill) -> Bool {
  ledger.machines.get(bill.machine_id) is some(machine) and had_not_gone(machine, bill.reported)
}

// A machine was still there on the day that it was taken out.
pub spec fn had_not_gone(machine: Machine, day: Date) -> Bool {
  if machine.replaced is some(out) { day <= out }
}

pub spec fn is_in_order(entry: Entry) -> Bool {
  if entry.decision is some(decision) {
    is_justified(decision, entry.bill)
  } else {
    entry.sent_to.is_empty()
  }
}

// No firm has settled more than it was asked for, so a notice has no settlement.
pub spec fn settlements_fit(entry: Entry) -> Bool {
  every settlement in entry.settlements {
    entry.decision is some(decision)
      and decision.day <= settlement.day
      and settlement.amount > 0
      and open_in(entry, settlement.firm) >= 0
  }
}

// Only a letter that's ticked has a day, and only one that asks for money has reminders.
pub spec fn mailings_fit(entry: Entry) -> Bool {
  every to, mailing in entry.mailings {
    entry.decision is some(decision)
      and entry.sent_to.has(to)
      and decision.day <= mailing.sent
      and is_in_sequence(mailing)
      and (mailing.reminders.is_empty() or asked_in(entry, to) > 0)
  }
}
