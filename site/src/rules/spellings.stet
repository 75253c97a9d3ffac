// A trace compares names letter for letter, so a contractor has one spelling, and so has each part
// of a machine.
import ./bills { Bill }
import ./ledgers { Ledger }
import ./names { key_of }

internal spec fn spells_names_once(ledger: Ledger) -> Bool {
  (every _, machine in ledger.machines { is_only_spelling(ledger, machine.installer) })
    and every _, entry in ledger.entries {
      is_only_spelling(ledger, entry.bill.contractor) and every _, other in ledger.entries {
        other.bill.machine_id != entry.bill.machine_id or spell_parts_alike(entry.bill, other.bill)
      }
    }
}

// A change that brings no new bill or machine brings no new spelling. Every change is proved to
// keep the spellings, whether or not it calls this. It's only a hint, for those where the prover
// doesn't find the argument by itself.
internal proof fn keeps_spellings(before: Ledger, after: Ledger) {
  require identical(after.machines, before.machines)
  require every id, entry in after.entries {
    before.entries.get(id) is some(was) and identical(was.bill, entry.bill)
  }

  claim if spells_names_once(before) { spells_names_once(after) }

  prove every name: Text {
    if is_only_spelling(before, name) { is_only_spelling(after, name) }
  }
}

spec fn is_only_spelling(ledger: Ledger, contractor: Str) -> Bool {
  (every _, machine in ledger.machines { agree(machine.installer, contractor) })
    and every _, entry in ledger.entries { agree(entry.bill.contractor, contractor) }
}

internal spec fn spell_parts_alike(bill: Bill, other: Bill) -> Bool {
  every line in bill.lines {
    every other_line in other.lines { agree(line.part, other_line.part) }
  }
}

internal spec fn agree(name: Str, other: Str) -> Bool {
  name == other or key_of(name) != key_of(other)
}
