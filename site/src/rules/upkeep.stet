// What each machine has cost to mend, against the price of a new one.
import ./advice { advised_shares }
import ./entries { Entry, disputed_on, paid_on }
import ./history { History }
import ./ledgers { Ledger }
import ./money { Usd }

// `owed` is the bank's share of the waiting bills, if they're decided as advised.
pub data Upkeep { machine_id: Int, price: Usd, paid: Usd, owed: Usd, disputed: Usd }

pub type Outlook = keep | watch | replace

// What's disputed isn't the bank's cost, so it never counts against a machine.
pub fn Upkeep.cost(self) -> Usd { @paid + @owed }

// A machine is watched once its repairs reach three quarters of its price.
pub fn Upkeep.outlook(self) -> Outlook {
  claim (result == :replace) == (@paid + @owed > @price)
  claim (result == :watch) == (@price * 3 <= (@paid + @owed) * 4 <= @price * 4)

  if @cost() > @price { return :replace }
  if @cost() * 4 >= @price * 3 { :watch } else { :keep }
}

pub fn upkeep_of(ledger: Ledger, machine_id: Int) -> Upkeep {
  spec own = ledger.entries.values().filter(entry => entry.bill.machine_id == machine_id)
  claim result.machine_id == machine_id
    and result.price == ledger.machines[machine_id].replacement_price
  claim result.paid == own.sum(entry => paid_on(entry))
  claim result.disputed == own.sum(entry => disputed_on(entry))
  claim if ledger.history(machine_id) returns past {
    if every entry in own { advised_shares(entry.bill, past) returns _ } {
      result.owed == own.sum(entry => owed_on(entry, past))
    }
  }

  price = ledger.machines[machine_id].replacement_price
  history = ledger.history(machine_id)
  var upkeep = Upkeep { machine_id, price, paid: 0, owed: 0, disputed: 0 }
  for _, entry in ledger.entries {
    if entry.bill.machine_id != machine_id { continue }
    upkeep.paid += entry.paid()
    upkeep.disputed += entry.disputed()
    if entry.decision is none {
      upkeep.owed += advised_shares(entry.bill, history).sum(share => share.paid())
    }
  }

  upkeep
}

spec fn owed_on(entry: Entry, history: History) -> Usd {
  if entry.decision is not none { return 0 }
  advised_shares(entry.bill, history).sum(it => it.charge.amount - it.disputed)
}

// Lists the machines in service with this outlook, from the one that's furthest over its price.
pub fn machines_to(outlook: Outlook, ledger: Ledger) -> List<Upkeep> {
  claim every id, machine in ledger.machines {
    if machine.replaced is none {
      if upkeep_of(ledger, id) returns upkeep {
        result.has(upkeep) == (upkeep.outlook() == outlook)
      }
    }
  }

  claim every listed in result {
    ledger.machines.has(listed.machine_id) and listed == upkeep_of(ledger, listed.machine_id)
  }

  // Nobody is told to replace a machine that's already gone.
  claim every listed in result { ledger.machines[listed.machine_id].replaced is none }

  in_service = ledger.machines.keys().filter(id => ledger.machines[id].is_in_service())
  all = in_service.map(id => upkeep_of(ledger, id))
  all.filter(upkeep => upkeep.outlook() == outlook).sorted_by(it => it.price - it.cost())
}
