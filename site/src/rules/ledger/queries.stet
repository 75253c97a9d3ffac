// What the page looks up in the ledger.
part of ledgers

pub fn Ledger.history(self, machine_id: Int) -> History {
  require @machines.has(machine_id)
  claim result.machine == @machines.get(machine_id)
  claim every _, entry in @entries {
    result.bills.has(entry.bill) == (entry.bill.machine_id == machine_id)
  }

  claim every bill in result.bills {
    any _, entry in @entries { entry.bill == bill }
  }

  var bills = List<Bill>()
  for _, entry in @entries {
    if entry.bill.machine_id == machine_id { bills.push(entry.bill) }
  }

  History { machine: @machines[machine_id], bills }
}

pub fn Ledger.advice(self, bill: Bill) -> List<Share> {
  advised_shares(bill, @history(bill.machine_id))
}

// Whether a decision on this bill would now be made on other cover.
pub fn Ledger.is_outdated(self, bill: Bill, decision: Decision) -> Bool {
  decision.is_outdated(bill, @history(bill.machine_id))
}

// The ids of the bills that are waiting, with the oldest fault first, and a day's visits in order.
pub fn Ledger.queue(self) -> List<Int> {
  claim is_permutation(result, @entries.keys().filter(id => @entries[id].is_waiting()))
  claim every at in 1..result.size {
    (before, after) = (@entries[result[at - 1]].bill, @entries[result[at]].bill)
    before.reported < after.reported
      or (before.reported == after.reported and before.visit <= after.visit)
  }

  waiting = @entries.keys().filter(id => @entries[id].is_waiting())
  waiting.sorted_by(id => (@entries[id].bill.reported, @entries[id].bill.visit))
}

// The ids of a machine's bills, with the newest fault first.
pub fn Ledger.bills_for(self, machine_id: Int) -> List<Int> {
  claim every id: Int {
    result.has(id) == (@entries.get(id)?.bill.machine_id == machine_id)
  }

  ids = @entries.keys().filter(id => @entries[id].bill.machine_id == machine_id)
  ids.sorted_by(id => (@entries[id].bill.reported, @entries[id].bill.visit)).reversed()
}

// The ids of the other bills that this one may repeat, however their contractors and invoice
// numbers were typed.
pub fn Ledger.lookalikes(self, id: Int) -> List<Int> {
  require @entries.has(id)
  claim every other_id: Int {
    result.has(other_id)
      == (other_id != id
        and @entries.get(other_id) is some(other)
        and look_alike(@entries[id].bill, other.bill))
  }

  bill = @entries[id].bill
  var found = List<Int>()
  for other_id, entry in @entries {
    other = entry.bill
    if other.machine_id != bill.machine_id or other.reported != bill.reported or other_id == id {
      continue
    }

    shares_part = bill.lines.any(line => other.lines.any(it => is_same_name(it.part, line.part)))
    if shares_part or other.total() == bill.total() { found.push(other_id) }
  }

  found
}

spec fn look_alike(bill: Bill, other: Bill) -> Bool {
  (bill.machine_id, bill.reported) == (other.machine_id, other.reported)
    and (billed(bill) == billed(other) or any line in bill.lines {
      any other_line in other.lines { key_of(line.part) == key_of(other_line.part) }
    })
}
