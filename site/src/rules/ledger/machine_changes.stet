// Adding, correcting and deleting a machine, and marking it as replaced.
part of ledgers

pub fn Ledger.add_machine(edit self, machine: Machine) -> Int {
  claim succeeds == admits_machine(old self, old @next_id, machine)
  claim if fails {
    identical(self, old self)
  } else {
    not (old @machines).has(result) and changes_one_machine(old self, self, result, machine)
  }

  id = @next_id
  @check_machine(id, machine)
  @next_id += 1
  @machines[id] = machine
  id
}

// A correction leaves the machine's mark as it is.
pub fn Ledger.revise_machine(edit self, id: Int, seen: Machine, revised: Machine) {
  spec now = Machine { ..revised, replaced: seen.replaced }
  claim succeeds == ((old @machines).get(id) == seen and admits_machine(old self, id, now))
  claim if fails {
    identical(self, old self)
  } else {
    (old @machines).get(id) == seen and changes_one_machine(old self, self, id, now)
  }

  if @machines.get(id) != seen { fail Refusal.changed }
  machine = Machine { ..revised, replaced: seen.replaced }
  @check_machine(id, machine)
  @machines[id] = machine
}

spec fn admits_machine(ledger: Ledger, id: Int, machine: Machine) -> Bool {
  has_own_name(ledger, id, machine)
    and had_not_gone(machine, machine.installed)
    and not is_second_spelling(machine.installer, contractors(ledger, except_machine: id))
    and every _, entry in ledger.entries {
      entry.bill.machine_id != id
        or (machine.installed <= entry.bill.reported and had_not_gone(machine, entry.bill.reported))
    }
}

fn Ledger.check_machine(self, id: Int, machine: Machine) {
  claim succeeds == admits_machine(self, id, machine)
  claim if succeeds and spells_names_once(self) {
    (every other_id, other in @machines {
      other_id == id or agree(other.installer, machine.installer)
    }) and every _, entry in @entries { agree(entry.bill.contractor, machine.installer) }
  }

  if @is_name_taken(id, machine) { fail Refusal.duplicate_machine }
  if machine.was_gone_before(machine.installed) { fail Refusal.replaced_too_soon }
  for _, entry in @entries {
    if entry.bill.machine_id != id { continue }
    if entry.bill.reported < machine.installed { fail Refusal.before_installation }
    if machine.was_gone_before(entry.bill.reported) { fail Refusal.after_replacement }
  }

  if is_second_spelling(machine.installer, contractors(self, except_machine: id)) {
    fail Refusal.second_spelling
  }
}

fn Ledger.is_name_taken(self, id: Int, machine: Machine) -> Bool {
  claim result == not has_own_name(self, id, machine)

  machine.is_in_service() and @machines.any((other_id, other) => {
    other_id != id and other.is_in_service() and is_same_name(other.title(), machine.title())
  })
}

pub fn Ledger.mark_replaced(edit self, id: Int, seen: Machine, day: Date, today: Date) {
  claim succeeds
    == ((old @machines).get(id) == seen
      and seen.installed <= day <= today
      and every _, entry in old @entries {
        entry.bill.machine_id != id or entry.bill.reported <= day
      })

  claim if fails {
    identical(self, old self)
  } else {
    changes_one_machine(old self, self, id, Machine { ..seen, replaced: day })
  }

  // No bill, letter or settlement is lost.
  claim identical(@entries, old @entries)

  if @machines.get(id) != seen { fail Refusal.changed }
  if day > today { fail Refusal.in_future }
  if day < seen.installed { fail Refusal.replaced_too_soon }
  if @entries.any((_, entry) => entry.bill.machine_id == id and entry.bill.reported > day) {
    fail Refusal.before_fault
  }

  @machines[id] = Machine { ..seen, replaced: day }
}

// A new machine may have taken the name, and two in service can't share it.
pub fn Ledger.undo_replaced(edit self, id: Int, seen: Machine) {
  spec now = Machine { ..seen, replaced: none }
  claim succeeds == ((old @machines).get(id) == seen and has_own_name(old self, id, now))
  claim if fails { identical(self, old self) } else { changes_one_machine(old self, self, id, now) }

  // No bill, letter or settlement is lost.
  claim identical(@entries, old @entries)

  if @machines.get(id) != seen { fail Refusal.changed }
  machine = Machine { ..seen, replaced: none }
  if @is_name_taken(id, machine) { fail Refusal.name_taken }
  @machines[id] = machine
}

pub fn Ledger.remove_machine(edit self, id: Int, seen: Machine) {
  claim succeeds
    == ((old @machines).get(id) == seen
      and every _, entry in old @entries { entry.bill.machine_id != id })
  claim if fails {
    identical(self, old self)
  } else {
    changes_one_machine(old self, self, id, none)
  }

  if @machines.get(id) != seen { fail Refusal.changed }
  if @entries.any((_, entry) => entry.bill.machine_id == id) { fail Refusal.has_bills }
  @machines.retain((other, _) => other != id)
}

// Every bill is as it was, and so is every machine but this one, which is `now`.
spec fn changes_one_machine(before: Ledger, after: Ledger, id: Int, now: Machine?) -> Bool {
  identical(after.entries, before.entries) and every other: Int {
    after.machines.get(other) == if other == id { now } else { before.machines.get(other) }
  }
}
