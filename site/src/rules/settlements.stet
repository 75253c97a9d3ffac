// What has become of the money that a letter asked for.
import time { Date }
import ./advice { Share }
import ./bills { Bill }
import ./letters { put_to }
import ./money { Usd }

// A firm credits what's recovered, or pays it to the biller. The bank gives up what's conceded.
pub table Kind | label: Str {
  recovered    | "Recovered"
  conceded     | "Conceded"
}

// `firm` is the one that the letter went to. The amount's limits are the ledger's to keep, so that
// a backup which breaks them can be read far enough to name its invoice.
pub data Settlement { firm: Text, kind: Kind, day: Date, amount: Usd, note: Text = "" }

// Where one letter's money stands.
pub data Tally { asked: Usd, recovered: Usd, conceded: Usd, open: Usd }

pub table Ending | label: Str {
  won            | "Won"
  lost           | "Lost"
  settled        | "Settled"
}

pub spec fn settled_with(firm: Text, settlements: [Settlement]) -> Usd {
  settlements.sum(it => if it.firm == firm { it.amount } else { 0 })
}

pub fn tally_for(firm: Text, asked: Usd, settlements: [Settlement]) -> Tally {
  claim result.asked == asked and result.recovered + result.conceded + result.open == asked
  claim result.recovered
    == settlements.sum(it => if it.firm == firm and it.kind == :recovered { it.amount } else { 0 })
  claim result.conceded
    == settlements.sum(it => if it.firm == firm and it.kind == :conceded { it.amount } else { 0 })
  claim result.open == asked - settled_with(firm, settlements)

  own = settlements.filter(it => it.firm == firm)
  (recovered, conceded) = (total_of(:recovered, own), total_of(:conceded, own))
  Tally { asked, recovered, conceded, open: asked - recovered - conceded }
}

pub fn total_of(kind: Kind, settlements: [Settlement]) -> Usd {
  claim result == settled_as(kind, settlements)

  settlements.sum(it => if it.kind == kind { it.amount } else { 0 })
}

pub spec fn settled_as(kind: Kind, settlements: [Settlement]) -> Usd {
  settlements.sum(it => if it.kind == kind { it.amount } else { 0 })
}

// Returns none while something is open, and for a notice, which asked for nothing.
pub fn Tally.ending(self) -> Ending? {
  claim (result is none) == (@open > 0 or @asked == 0)
  claim if result is some(ending) and @recovered + @conceded == @asked {
    (ending == :won) == (@recovered == @asked) and (ending == :lost) == (@conceded == @asked)
  }

  if @open > 0 or @asked == 0 { return none }
  if @conceded == 0 { :won } else if @recovered == 0 { :lost } else { :settled }
}

// If no firm has settled more than it was asked for, then nor have they all together.
pub proof fn stay_within_disputed(settlements: [Settlement], bill: Bill, shares: [Share]) {
  require every it in settlements {
    settled_with(it.firm, settlements) <= put_to(it.firm, bill, shares)
  }

  claim settlements.sum(it => it.amount) <= shares.sum(it => it.disputed)

  firm = settlements.first()?.firm else return
  others = settlements.filter(it => it.firm != firm)
  rest = shares.filter(it => it.answerable(bill) != firm)
  prove settlements.sum(it => it.amount)
    == settled_with(firm, settlements) + others.sum(it => it.amount)
  prove shares.sum(it => it.disputed) == put_to(firm, bill, shares) + rest.sum(it => it.disputed)
  stay_within_disputed(others, bill, rest)
}
