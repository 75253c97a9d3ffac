// A contractor's bill for one visit, and the separate charges that it's made of.
import json { Json }
import time { Date }
import ./guarantees { Cost, Guarantee }
import ./money { Amount, Usd }

pub table Job | label: Str {
  repaired    | "Repaired"
  replaced    | "Replaced"
}

// The work on one part, and what the contractor promised about it.
pub data Line { part: Text, job: Job, materials: Amount, labor: Amount, guarantee: Guarantee }

// A bill's place among those for its machine that were reported on the same day.
pub type VisitNumber = Int where it >= 1
pub const visit_advice = "Enter a whole number from 1."

// A bill with no charge is for a free visit, which names a part and has no tax.
pub data Bill {
  invoice: Text,
  contractor: Text,
  machine_id: Int,
  fault: Text,
  reported: Date,
  visit: VisitNumber = 1,
  finished: Date,
  lines: List<Line>,
  call_out: Amount,
  tax: Amount,
} where reported <= finished and (work_total(lines) + call_out > 0 or (lines.size > 0 and tax == 0))

pub Bill is Json { omits_defaults = true }

pub type Item = work(part: Text, cost: Cost) | call_out

// One thing that can be paid or disputed. Its amount includes its share of the bill's tax.
pub data Charge { item: Item, amount: Usd } where amount >= 0

pub fn Item.label(self) -> Text {
  match self {
    :work(part, cost) => "{part}, {cost.name}"
    :call_out => "Call-out"
  }
}

pub fn work_total(lines: [Line]) -> Usd { lines.sum(line => line.materials + line.labor) }

pub fn Bill.total(self) -> Usd {
  claim result == billed(self)

  work_total(@lines) + @call_out + @tax
}

pub fn Bill.is_free(self) -> Bool { @total() == 0 }

pub fn Bill.parts(self) -> List<Text> { @lines.map(line => line.part) }

// The total as claims state it, where no sum can overflow.
pub spec fn billed(bill: Bill) -> Usd {
  bill.lines.sum(line => line.materials + line.labor) + bill.call_out + bill.tax
}

// What's written on the bill, in order and before tax. What costs nothing isn't a charge.
pub spec fn itemized(bill: Bill) -> [Charge] {
  bill.lines.flat_map(line => {
    priced(:work(line.part, :materials), line.materials)
      + priced(:work(line.part, :labor), line.labor)
  }) + priced(:call_out, bill.call_out)
}

spec fn priced(item: Item, amount: Amount) -> [Charge] {
  if amount == 0 { [] } else { [Charge { item, amount }] }
}

// The same things are charged for, and none has passed any of its own price to another.
spec fn only_adds_tax(taxed: [Charge], plain: [Charge]) -> Bool {
  taxed.size == plain.size and every at in 0..plain.size {
    taxed[at].item == plain[at].item and taxed[at].amount >= plain[at].amount
  }
}

// Lists what the bill charges for. Tax is spread over the charges in proportion, so that whoever
// bears a charge bears its tax.
pub fn Bill.charges(self) -> List<Charge> {
  claim result.sum(it => it.amount) == billed(self)
  claim only_adds_tax(result, itemized(self))

  with_tax(@charges_before_tax(), @tax)
}

fn Bill.charges_before_tax(self) -> List<Charge> {
  claim result.sum(it => it.amount) == billed(self) - @tax
  claim result == itemized(self)

  var charges = List<Charge>()
  for line in @lines {
    if line.materials > 0 {
      charges.push(Charge { item: :work(line.part, :materials), amount: line.materials })
    }

    if line.labor > 0 {
      charges.push(Charge { item: :work(line.part, :labor), amount: line.labor })
    }
  }

  if @call_out > 0 { charges.push(Charge { item: :call_out, amount: @call_out }) }
  charges
}

// Each charge takes its share of the tax that's still left, so the last takes every odd cent.
fn with_tax(charges: [Charge], tax: Amount) -> List<Charge> {
  require charges.sum(it => it.amount) > 0 or tax == 0
  claim result.sum(it => it.amount) == charges.sum(it => it.amount) + tax
  claim only_adds_tax(result, charges)

  var taxed = List<Charge>()
  var tax_left: Usd = tax, untaxed = charges.sum(it => it.amount)
  for at, charge in charges {
    invariant untaxed == charges[at..].sum(it => it.amount) and (untaxed > 0 or tax_left == 0)
    invariant taxed.sum(it => it.amount) + untaxed + tax_left == charges.sum(it => it.amount) + tax

    share = if charge.amount == untaxed {
      tax_left
    } else {
      tax_left.mul_div_decimal(charge.amount, untaxed, :half_up) else panic("a share always fits")
    }

    taxed.push(Charge { item: charge.item, amount: charge.amount + share })
    tax_left -= share
    untaxed -= charge.amount
  }

  taxed
}
