// Entering, correcting and deleting a bill, and deciding or reopening it.
part of ledgers

pub fn Ledger.add_bill(edit self, bill: Bill) -> Int {
  claim succeeds == admits_bill(old self, old @next_id, bill)
  claim if fails {
    identical(self, old self)
  } else {
    not (old @entries).has(result)
      and changes_one_bill(old self, self, result)
      and starts_afresh(self, result, bill)
  }

  id = @next_id
  @check_bill(id, bill)
  @next_id += 1
  @entries[id] = Entry(bill)
  id
}

pub fn Ledger.revise_bill(edit self, id: Int, seen: Bill, revised: Bill) {
  claim succeeds == (is_undecided(old self, id, seen) and admits_bill(old self, id, revised))
  claim if fails {
    identical(self, old self)
  } else {
    is_undecided(old self, id, seen)
      and changes_one_bill(old self, self, id)
      and starts_afresh(self, id, revised)
  }

  @check_undecided(id, seen)
  @check_bill(id, revised)
  @entries[id] = Entry(revised)
}

pub fn Ledger.remove_bill(edit self, id: Int, seen: Bill) {
  claim succeeds == is_undecided(old self, id, seen)
  claim if fails {
    identical(self, old self)
  } else {
    changes_one_bill(old self, self, id) and not @entries.has(id)
  }

  @check_undecided(id, seen)
  @entries.retain((other, _) => other != id)
  proof keeps_spellings(old self, self)
}

spec fn admits_bill(ledger: Ledger, id: Int, bill: Bill) -> Bool {
  follows_installation(ledger, bill)
    and precedes_replacement(ledger, bill)
    and has_own_invoice(ledger, id, bill)
    and not ledger.is_misspelled(id, bill)
}

fn Ledger.check_bill(self, id: Int, bill: Bill) {
  claim succeeds == admits_bill(self, id, bill)
  claim if succeeds and spells_names_once(self) {
    (every _, machine in @machines { agree(machine.installer, bill.contractor) })
      and every other_id, other in @entries {
        other_id == id or agree(other.bill.contractor, bill.contractor)
      }
  }

  claim if succeeds and spells_names_once(self) {
    spell_parts_alike(bill, bill) and every other_id, other in @entries {
      other_id == id
        or other.bill.machine_id != bill.machine_id
        or spell_parts_alike(bill, other.bill)
    }
  }

  machine = @machines.get(bill.machine_id) else fail Refusal.no_machine
  if bill.reported < machine.installed { fail Refusal.before_installation }
  if machine.was_gone_before(bill.reported) { fail Refusal.after_replacement }
  invoice = key_of(bill.invoice)
  for other_id, other in @entries {
    if other_id == id or key_of(other.bill.invoice) != invoice { continue }
    if is_same_name(other.bill.contractor, bill.contractor) { fail Refusal.duplicate_bill }
  }

  if @is_misspelled(id, bill) { fail Refusal.second_spelling }

  // A part either has the spelling that's on record, which is its only one, or is new.
  spec known = parts(self, bill.machine_id, id)
  prove if spells_names_once(self) {
    every name in known {
      every other in known { agree(name, other) }
    }
  }

  prove if spells_names_once(self) {
    every line in bill.lines {
      every name in known { agree(line.part, name) }
    }
  }
}

fn Ledger.is_misspelled(self, id: Int, bill: Bill) -> Bool {
  known_parts = parts(self, bill.machine_id, id)
  is_second_spelling(bill.contractor, contractors(self, except_bill: id))
    or bill.lines.any(line => {
      is_second_spelling(line.part, known_parts)
        or bill.lines.any(other => other.part != line.part and is_same_name(other.part, line.part))
    })
}

// `shown` is the advice that the reviewer had before them.
pub fn Ledger.decide(
  edit self,
  id: Int,
  seen: Bill,
  shown: [Share],
  choice: Choice,
  reason: Str,
  day: Date,
) {
  claim if fails {
    identical(self, old self)
  } else {
    is_undecided(old self, id, seen) and changes_one_bill(old self, self, id)
  }

  // What's saved is the decision that was chosen, made on that machine's history, with no letter
  // sent.
  claim if succeeds {
    @entries.get(id) is some(entry)
      and entry.bill == seen
      and entry.decision
        == decisions.decide(seen, (old self).history(seen.machine_id), choice, reason, day)
      and entry.sent_to.is_empty()
  }

  // Nobody is paid or written to on cover that the reviewer hasn't seen.
  claim if succeeds {
    shown == advised_shares(seen, (old self).history(seen.machine_id))
  }

  // Otherwise a waiting bill is refused only if the choice itself is.
  claim if is_undecided(old self, id, seen)
      and billed(seen) > 0
      and shown == advised_shares(seen, (old self).history(seen.machine_id)) {
    if decisions.decide(seen, (old self).history(seen.machine_id), choice, reason, day) returns _ {
      succeeds
    }
  }

  @check_undecided(id, seen)
  if seen.is_free() { fail Refusal.no_charge }
  if @advice(seen) != shown { fail Refusal.changed }
  decision = decisions.decide(seen, @history(seen.machine_id), choice, reason, day)
  @entries[id] = Entry.decided(seen, decision)
}

pub fn Ledger.reopen(edit self, id: Int, seen: Entry) {
  claim succeeds == ((old @entries).get(id) == seen and seen.settlements.is_empty())
  claim if fails {
    identical(self, old self)
  } else {
    changes_one_bill(old self, self, id) and starts_afresh(self, id, seen.bill)
  }

  if @entries.get(id) != seen { fail Refusal.changed }
  if not seen.settlements.is_empty() { fail Refusal.has_settlements }
  @entries[id] = Entry(seen.bill)
}

spec fn is_undecided(ledger: Ledger, id: Int, bill: Bill) -> Bool {
  ledger.entries.get(id) is some(entry) and entry.bill == bill and entry.decision is none
}

// The bill has no decision, no letter sent and no settlement.
spec fn starts_afresh(ledger: Ledger, id: Int, bill: Bill) -> Bool {
  is_undecided(ledger, id, bill)
    and ledger.entries[id].sent_to.is_empty()
    and ledger.entries[id].mailings.is_empty()
    and ledger.entries[id].settlements.is_empty()
}

fn Ledger.check_undecided(self, id: Int, seen: Bill) {
  entry = @entries.get(id) else fail Refusal.changed
  if entry.decision is not none { fail Refusal.decided }
  if entry.bill != seen { fail Refusal.changed }
}
