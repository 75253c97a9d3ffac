// Works out who should bear each charge on a bill.
import ./bills { Bill, Charge, Item }
import ./coverage { Cover, call_out_cover, call_out_stays_covered, find_cover, stays_in_force }
import ./guarantees { Cost }
import ./history { History, only_lengthens, work_in }
import ./money { Usd }

pub type Verdict = pay | split | repeat

// How one charge is divided. What's disputed is put to the contractor whose guarantee covers it, or
// to the one who is billing if there's no cover. The bank pays the rest.
pub data Share { charge: Charge, cover: Cover?, disputed: Usd } where 0 <= disputed <= charge.amount

pub fn Share.paid(self) -> Usd {
  claim result + @disputed == @charge.amount

  @charge.amount - @disputed
}

pub fn Share.answerable(self, bill: Bill) -> Text {
  claim result == (@cover?.work.contractor else bill.contractor)

  if @cover is some(cover) { cover.work.contractor } else { bill.contractor }
}

// The guarantee that a share cites, if any, is for that charge's cost, came from earlier work, and
// hadn't run out when the fault was reported. This needs no history, so it outlasts a correction.
pub spec fn cites_fairly(share: Share, bill: Bill) -> Bool {
  cover = share.cover else return true
  cover.cost == (if share.charge.item is :work(_, cost) { cost } else { Cost.labor })
    and (cover.work.kind == :installed
      or (cover.work.reported, cover.work.visit) < (bill.reported, bill.visit))
    and cover.work.finished <= bill.reported <= cover.last_day
    and cover.work.guarantee.term(cover.cost).last_day(cover.work.finished) == cover.last_day
}

// Disputes each charge that a guarantee covers, and pays each of the others.
pub fn advised_shares(bill: Bill, history: History) -> List<Share> {
  claim result.sum(it => it.charge.amount) == bills.billed(bill)
  claim result.map(it => it.charge) == bill.charges()
  claim every share in result { cites_fairly(share, bill) }
  claim every share in result {
    share.disputed == if share.cover is none { 0 } else { share.charge.amount }
  }

  // Cover is judged on the day that the fault was reported, whenever it was mended or reviewed.
  claim every share in result {
    if share.charge.item is :work(part, cost) {
      share.cover == find_cover(history, part, cost, bill.reported, bill.visit, bill.contractor)
    }
  }

  claim every share in result {
    if share.charge.item == :call_out { share.cover == call_out_cover(bill, history) }
  }

  bill.charges().map(charge => {
    cover = cover_for(charge.item, bill, history)
    Share { charge, cover, disputed: if cover is none { 0 } else { charge.amount } }
  })
}

// No two bills cover each other. They may be the same bill, so none is covered by its own work.
pub proof fn cover_goes_one_way(bill: Bill, other: Bill, history: History) {
  claim not (is_covered_by(bill, other, history) and is_covered_by(other, bill, history))
}

spec fn is_covered_by(bill: Bill, other: Bill, history: History) -> Bool {
  any share in advised_shares(bill, history) {
    any line in other.lines { share.cover?.work == work_in(other, line) }
  }
}

// A longer guarantee, or one where there was none, never raises the bank's advised share.
pub proof fn longer_never_costs_more(bill: Bill, shorter: History, longer: History) {
  require only_lengthens(shorter, longer)
  claim advised_shares(bill, longer).sum(it => it.charge.amount - it.disputed)
    <= advised_shares(bill, shorter).sum(it => it.charge.amount - it.disputed)

  prove every charge in bill.charges() {
    cover_for(charge.item, bill, shorter) is none
      or cover_for(charge.item, bill, longer) is not none
  } by {
    match charge.item {
      :work(part, cost) => stays_in_force(part, cost, bill, shorter, longer)
      :call_out => call_out_stays_covered(bill, shorter, longer)
    }
  }

  (short, long) = (advised_shares(bill, shorter), advised_shares(bill, longer))
  prove long.size == short.size and every at in 0..short.size {
    long[at].charge == short[at].charge and long[at].disputed >= short[at].disputed
  }
}

fn cover_for(item: Item, bill: Bill, history: History) -> Cover? {
  match item {
    :work(part, cost) => find_cover(history, part, cost, bill.reported, bill.visit, bill.contractor)
    :call_out => call_out_cover(bill, history)
  }
}

// A repeat visit is one that the biller's own guarantees cover in full.
pub fn advised_verdict(bill: Bill, shares: [Share]) -> Verdict {
  claim (result == :pay) == every share in shares { share.cover is none }
  claim (result == :repeat)
    == (shares.size > 0 and every share in shares {
      share.cover is some(cover) and cover.work.contractor == bill.contractor
    })

  if shares.all(share => share.cover is none) { return :pay }
  is_repeat = shares.all(share => share.cover?.work.contractor == bill.contractor)
  if is_repeat { :repeat } else { :split }
}
