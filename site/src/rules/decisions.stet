// What the reviewer decides about a bill, which needn't be what was advised.
import time { Date }
import ./advice { Share, Verdict, advised_shares, cites_fairly }
import ./bills { Bill }
import ./coverage { Cover, other_cover }
import ./history { History }
import ./money { Usd }
import ./names { key_of }

// A split gives the amount to dispute from each charge, in order.
pub type Choice = pay | split(List<Usd>) | repeat

// The shares keep the cover that was found at the time, so a letter doesn't change if the machine's
// history is corrected later.
pub data Decision { verdict: Verdict, day: Date, reason: Text, shares: List<Share> }

pub table Objection | message: Str {
  out_of_range      | "Each disputed amount has to be between nothing and its charge."
  nothing_disputed  | "Dispute something, or choose to pay the bill."
  needs_reason      | "Give a reason, since you're disputing a charge without a guarantee to cite."
}

pub Objection is Shown {
  fn text(self) -> Text { @message }
}

pub fn Decision.paid(self) -> Usd { @shares.sum(it => it.charge.amount - it.disputed) }
pub fn Decision.disputed(self) -> Usd { @shares.sum(it => it.disputed) }

// What's true of any decision on this bill, whatever has happened to the history since.
pub spec fn is_justified(decision: Decision, bill: Bill) -> Bool {
  decision.shares.map(it => it.charge) == bill.charges()
    and means_its_verdict(decision, bill)
    and every share in decision.shares {
      cites_fairly(share, bill)
        and (share.disputed == 0 or share.cover is not none or not decision.reason.is_blank())
    }
}

pub spec fn means_its_verdict(decision: Decision, bill: Bill) -> Bool {
  match decision.verdict {
    :pay => every share in decision.shares { share.disputed == 0 }
    :split => any share in decision.shares { share.disputed > 0 }
    :repeat => every share in decision.shares {
      share.disputed == share.charge.amount and share.answerable(bill) == bill.contractor
    }
  }
}

// The shares have the advised cover, except that a returned bill cites only the biller's own.
spec fn keeps_cover(shares: [Share], advised: [Share], biller: Str, is_returned: Bool) -> Bool {
  shares.size == advised.size and every at in 0..advised.size {
    is_dropped = is_returned and advised[at].cover?.work.contractor != biller
    shares[at].cover == if is_dropped { none } else { advised[at].cover }
  }
}

// A split has an amount for each charge, from nothing to all of it.
spec fn fits(amounts: [Usd], shares: [Share]) -> Bool {
  amounts.size == shares.size
    and every at in 0..shares.size { 0 <= amounts[at] <= shares[at].charge.amount }
}

pub fn decide(bill: Bill, history: History, choice: Choice, reason: Str, day: Date) -> Decision {
  spec advised = advised_shares(bill, history)
  claim if succeeds { is_justified(result, bill) }
  claim if succeeds {
    keeps_cover(result.shares, advised, bill.contractor, choice is :repeat)
  }

  claim if succeeds {
    (result.verdict == :pay) == (choice is :pay)
      and (result.verdict == :repeat) == (choice is :repeat)
      and result.day == day
      and result.reason == reason.trim()
  }

  claim if succeeds {
    result.shares.sum(it => it.charge.amount) == bills.billed(bill)
  }

  claim if succeeds and choice is :pay { result.paid() == bill.total() }
  claim if succeeds and choice is :split(amounts) {
    result.shares.map(it => it.disputed) == amounts
  }

  claim if succeeds and choice is :repeat { result.disputed() == bill.total() }

  // A bill can always be paid, and nothing is disputed without a guarantee or a reason.
  claim if choice is :pay { never fails }
  claim if succeeds and reason.is_blank() {
    every share in result.shares { share.disputed == 0 or share.cover is not none }
  }

  // Nothing else is refused, but for a split that doesn't fit the charges or disputes nothing.
  claim if choice is :split(amounts) {
    succeeds
      == (fits(amounts, advised)
        and (any amount in amounts { amount > 0 })
        and every at in 0..amounts.size {
          amounts[at] == 0 or advised[at].cover is not none or not reason.is_blank()
        })
  }

  claim if choice is :repeat {
    succeeds
      == (not reason.is_blank() or every share in advised {
        share.charge.amount == 0 or share.cover?.work.contractor == bill.contractor
      })
  }

  shares = divide(bill, history, choice) else fail Objection.out_of_range
  verdict: Verdict = match choice {
    :pay => :pay
    :split(_) if shares.all(share => share.disputed == 0) => fail Objection.nothing_disputed
    :split(_) => :split
    :repeat => :repeat
  }

  if reason.is_blank() and needs_reason(shares) { fail Objection.needs_reason }
  Decision { verdict, day, reason: reason.trim(), shares }
}

// Whether this bill would now get different cover, since the history or a rule has changed.
pub fn Decision.is_outdated(self, bill: Bill, history: History) -> Bool {
  spec advised = advised_shares(bill, history)
  claim result
    == (@shares.size != advised.size or any at in 0..advised.size {
      is_counted = @verdict != :repeat or advised[at].cover?.work.contractor == bill.contractor
      has_changed(@shares[at].cover, if is_counted { advised[at].cover } else { none })
    })

  current = advised_shares(bill, history)
  if current.size != @shares.size { return true }
  for at, share in current {
    now = if @verdict == :repeat { returned_to(bill.contractor, share) } else { share }
    if not is_same_cover(@shares[at].cover, now.cover) { return true }
  }

  false
}

// Most covers are untouched, and comparing them whole is quicker than comparing names.
fn is_same_cover(before: Cover?, after: Cover?) -> Bool {
  claim result == not has_changed(before, after)

  before == after or before?.gist() == after?.gist()
}

// A charge has gained or lost cover, or has another guarantor, last day or work behind it. Capitals
// and spacing don't make another firm or invoice.
spec fn has_changed(before: Cover?, after: Cover?) -> Bool {
  was = before else return after is not none
  now = after else return true
  key_of(was.work.contractor) != key_of(now.work.contractor)
    or was.last_day != now.last_day
    or was.work.kind != now.work.kind
    or was.work.invoice.map(it => key_of(it)) != now.work.invoice.map(it => key_of(it))
    or was.work.finished != now.work.finished
}

// A returned bill cites nobody but its biller. This gives the guarantee that another firm has on
// each of its charges as the history now stands, and is empty for any other decision.
pub fn Decision.uncited_covers(self, bill: Bill, history: History) -> List<Cover?> {
  if @verdict != :repeat { return [] }
  @shares.map(share => other_cover(share.charge.item, bill, history))
}

pub fn needs_reason(shares: [Share]) -> Bool {
  shares.any(share => share.disputed > 0 and share.cover is none)
}

// Returns none if a split's amounts don't fit the charges.
pub fn divide(bill: Bill, history: History, choice: Choice) -> List<Share>? {
  advised = advised_shares(bill, history)
  match choice {
    :pay => advised.map(share => Share { ..share, disputed: 0 })
    :split(amounts) => split(advised, amounts)
    :repeat => advised.map(share => returned_to(bill.contractor, share))
  }
}

fn split(shares: [Share], amounts: [Usd]) -> List<Share>? {
  claim (result is not none) == fits(amounts, shares)
  claim if result is some(divided) {
    divided.size == shares.size and every at in 0..shares.size {
      divided[at].charge == shares[at].charge and divided[at].cover == shares[at].cover
    }
  }

  claim if result is some(divided) {
    divided.sum(it => it.charge.amount) == shares.sum(it => it.charge.amount)
      and divided.map(it => it.disputed) == amounts
  }

  if amounts.size != shares.size { return none }
  var divided = List<Share>()
  for at, share in shares {
    if not (0 <= amounts[at] <= share.charge.amount) { return none }
    divided.push(Share { ..share, disputed: amounts[at] })
  }

  divided
}

// A returned bill goes back whole to whoever sent it, so nobody else's guarantee is cited.
fn returned_to(biller: Str, share: Share) -> Share {
  cover = if share.cover?.work.contractor == biller { share.cover } else { none }
  Share { charge: share.charge, cover, disputed: share.charge.amount }
}
