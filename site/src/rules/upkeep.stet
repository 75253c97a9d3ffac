// What each machine has cost to mend, against the price of a new one.
import ./advice { advised_shares }
import ./ledgers { Ledger }
import ./money { Usd }

// `owed` is the bank's share of the waiting bills, if they're decided as advised.
pub data Upkeep { machine_id: Int, price: Usd, paid: Usd, owed: Usd, disputed: Usd }

pub type Outlook = keep | watch | replace

// What's disputed isn't the bank's cost, so it never counts against a machine.
pub fn Upkeep.cost(self) -> Usd { @paid + @owed }

// A machine is watched once its repairs reach three quarters of its price.
pub fn Upkeep.outlook(self) -> Outlook {
  if @cost() > @price { return :replace }
  if @cost() * 4 >= @price * 3 { :watch } else { :keep }
}

pub fn upkeep_of(ledger: Ledger, machine_id: Int) -> Upkeep {
  price = ledger.machines[machine_id].replacement_price
  history = ledger.history(machine_id)
  var upkeep = Upkeep { machine_id, price, paid: 0, owed: 0, disputed: 0 }
  for _, entry in ledger.entries {
    if entry.bill.machine_id != machine_id { continue }
    if entry.decision is some(decision) {
      upkeep.paid += decision.paid()
      upkeep.disputed += decision.disputed()
    } else {
      upkeep.owed += advised_shares(entry.bill, history).sum(share => share.paid())
    }
  }

  upkeep
}

// Lists the machines with this outlook, starting with the one that's furthest over its price.
pub fn machines_to(outlook: Outlook, ledger: Ledger) -> List<Upkeep> {
  all = ledger.machines.keys().map(id => upkeep_of(ledger, id))
  all.filter(upkeep => upkeep.outlook() == outlook).sorted_by(it => it.price - it.cost())
}
