// Traces a part back through the work that has been done on it.
import json { Json }
import time { Date }
import ./bills { Bill, Line, VisitNumber }
import ./guarantees { Cost, Guarantee }
import ./machines { Machine }

pub table WorkKind | label: Str {
  installed        | "Installed"
  repaired         | "Repaired"
  replaced         | "Replaced"
}

// One piece of work on one part. The machine's installation counts as work on each of its parts,
// and has no invoice.
pub data Work {
  kind: WorkKind,
  contractor: Text,
  invoice: Text?,
  reported: Date,
  visit: VisitNumber = 1,
  finished: Date,
  guarantee: Guarantee,
}

pub Work is Json { omits_defaults = true }

// A machine and all the bills for it, in any order.
pub data History { machine: Machine, bills: List<Bill> }

pub fn installation(machine: Machine) -> Work {
  claim result.kind == :installed and result.invoice is none
  claim result.contractor == machine.installer and result.guarantee == machine.guarantee
  claim result.reported == machine.installed and result.finished == machine.installed

  Work {
    kind: :installed,
    contractor: machine.installer,
    invoice: none,
    reported: machine.installed,
    finished: machine.installed,
    guarantee: machine.guarantee,
  }
}

pub fn work_in(bill: Bill, line: Line) -> Work {
  claim result.kind != :installed and (result.kind == :repaired) == (line.job == :repaired)
  claim result.contractor == bill.contractor and result.invoice == bill.invoice
  claim result.reported == bill.reported and result.finished == bill.finished
  claim result.visit == bill.visit and result.guarantee == line.guarantee

  Work {
    kind: if line.job == :replaced { :replaced } else { :repaired },
    contractor: bill.contractor,
    invoice: bill.invoice,
    reported: bill.reported,
    visit: bill.visit,
    finished: bill.finished,
    guarantee: line.guarantee,
  }
}

// Whether the bill's work was over when a fault was reported on `day`. Of that day's own visits,
// only a lower number counts, or a bill could be held to the guarantee that it gives itself.
pub fn is_earlier(bill: Bill, day: Date, visit: VisitNumber) -> Bool {
  bill.finished <= day and (bill.reported, bill.visit) < (day, visit)
}

// The history as it stood when a fault was reported on `day`, for the visit with this number.
pub fn History.as_of(self, day: Date, visit: VisitNumber) -> History {
  claim result.machine == @machine

  // Work that was finished on that very day counts, unless its own fault was reported on it too
  // and its visit's number isn't lower.
  claim every bill in @bills {
    if bill.finished <= day and (bill.reported != day or bill.visit < visit) {
      result.bills.has(bill)
    }
  }

  claim every bill in result.bills {
    @bills.has(bill) and bill.finished <= day and (bill.reported != day or bill.visit < visit)
  }

  History { machine: @machine, bills: @bills.filter(bill => is_earlier(bill, day, visit)) }
}

// Lists the installation and all the work on this part, and no work on any other part.
pub fn History.work_on(self, part: Str) -> List<Work> {
  claim result.has(installation(@machine))
  claim every bill in @bills {
    every line in bill.lines {
      if line.part == part { result.has(work_in(bill, line)) }
    }
  }

  claim every work in result {
    work == installation(@machine) or any bill in @bills {
      any line in bill.lines { line.part == part and work == work_in(bill, line) }
    }
  }

  var works: List<Work> = [installation(@machine)]
  for bill in @bills {
    for line in bill.lines {
      if line.part == part { works.push(work_in(bill, line)) }
    }
  }

  works
}

pub fn Work.last_day(self, cost: Cost) -> Date? { @guarantee.term(cost).last_day(@finished) }

// Work is in the order that it was finished. Within one day, the installation came first, then the
// job for the older fault, then the visit with the lower number, and then a repair.
pub spec fn came_before(work: Work, other: Work) -> Bool {
  is_same_visit = work.reported == other.reported and work.visit == other.visit
  work.finished < other.finished
    or (work.finished == other.finished
      and other.kind != :installed
      and (work.kind == :installed
        or work.reported < other.reported
        or (work.reported == other.reported and work.visit < other.visit)
        or (is_same_visit and work.kind == :repaired and other.kind == :replaced)))
}

pub fn Work.is_before(self, other: Work) -> Bool {
  claim result == came_before(self, other)

  if @finished != other.finished { return @finished < other.finished }
  if other.kind == :installed { return false }
  if @kind == :installed { return true }
  if @reported != other.reported { return @reported < other.reported }
  if @visit != other.visit { return @visit < other.visit }
  @kind == :repaired and other.kind == :replaced
}

// Whether `other` took out the part that this work was done on.
pub fn Work.is_undone_by(self, other: Work) -> Bool {
  // A repair ends no guarantee, and no replacement ends its own.
  claim result == (other.kind == :replaced and came_before(self, other))
  claim if other == self { not result }

  other.kind == :replaced and @is_before(other)
}

// The histories have the same work, and no guarantee in `longer` ends sooner than in `shorter`.
pub spec fn only_lengthens(shorter: History, longer: History) -> Bool {
  outlasts(installation(longer.machine), installation(shorter.machine))
    and (every short in shorter.bills {
      any long in longer.bills { bill_outlasts(long, short) }
    })
    and every long in longer.bills {
      any short in shorter.bills { bill_outlasts(long, short) }
    }
}

spec fn bill_outlasts(long: Bill, short: Bill) -> Bool {
  (long.reported, long.visit, long.finished) == (short.reported, short.visit, short.finished)
    and long.lines.size == short.lines.size
    and every at in 0..short.lines.size {
      long.lines[at].part == short.lines[at].part
        and outlasts(work_in(long, long.lines[at]), work_in(short, short.lines[at]))
    }
}

// It's the same work, with guarantees that last at least as long.
pub spec fn outlasts(long: Work, short: Work) -> Bool {
  long == Work { ..short, guarantee: long.guarantee } and every cost: Cost {
    if short.last_day(cost) is some(last) { long.last_day(cost) is some(later) and last <= later }
  }
}

// Each job on a part in one such history has its counterpart in the other.
pub proof fn work_pairs_off(part: Text, shorter: History, longer: History) {
  require only_lengthens(shorter, longer)
  claim every short in shorter.work_on(part) {
    any long in longer.work_on(part) { outlasts(long, short) }
  }

  claim every long in longer.work_on(part) {
    any short in shorter.work_on(part) { outlasts(long, short) }
  }

  prove every bill in shorter.bills {
    every at in 0..bill.lines.size {
      bill.lines[at].part != part
        or any long in longer.work_on(part) { outlasts(long, work_in(bill, bill.lines[at])) }
    }
  }

  prove every bill in longer.bills {
    every at in 0..bill.lines.size {
      bill.lines[at].part != part
        or any short in shorter.work_on(part) { outlasts(work_in(bill, bill.lines[at]), short) }
    }
  }
}
