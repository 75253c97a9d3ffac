// Finds the guarantee, if any, that covered a part on the day that its fault was reported.
import time { Date }
import ./bills { Bill, Item, Line, VisitNumber }
import ./guarantees { Cost, has_run_out }
import ./history {
  History, Work, WorkKind, came_before, installation, only_lengthens, work_in, work_pairs_off,
}
import ./names { key_of }

// The guarantee that came with `work` ran through `last_day`.
pub data Cover { work: Work, cost: Cost, last_day: Date }

// Who answers for a charge, until when, and for which work. A correction can change the rest of a
// Cover, such as its work's other term, and make no difference to anyone.
pub data Gist { firm: Text, last_day: Date, job: WorkKind, invoice: Text?, finished: Date }

pub fn Cover.gist(self) -> Gist {
  Gist {
    firm: key_of(@work.contractor),
    last_day: @last_day,
    job: @work.kind,
    invoice: @work.invoice.map(it => key_of(it)),
    finished: @work.finished,
  }
}

// A guarantee lasts for its term, or until the part that it's on is replaced.
spec fn is_in_force(work: Work, works: [Work], cost: Cost, day: Date) -> Bool {
  term = if cost == :materials { work.guarantee.materials } else { work.guarantee.labor }
  term.count > 0
    and work.finished <= day
    and not has_run_out(term, work.finished, day)
    and every other in works { other.kind != :replaced or not came_before(work, other) }
}

// The biller's own guarantee comes before anyone else's, and otherwise a newer before an older.
spec fn outranks(work: Work, other: Work, biller: Str) -> Bool {
  (work.contractor == biller and other.contractor != biller)
    or ((work.contractor == biller or other.contractor != biller) and came_before(other, work))
}

// `day` is when the fault was reported, and `visit` is the bill's number on that day. If several
// guarantees were in force, this picks that of the contractor who is billing, and otherwise the
// newest.
pub fn find_cover(
  history: History,
  part: Str,
  cost: Cost,
  day: Date,
  visit: VisitNumber,
  biller: Str,
) -> Cover? {
  // No guarantee that was in force is missed.
  spec works = history.as_of(day, visit).work_on(part)
  claim (result is none) == every work in works { not is_in_force(work, works, cost, day) }

  // Of those that were in force, none that outranks the chosen one is passed over.
  claim if result is some(cover) {
    is_in_force(cover.work, works, cost, day) and every work in works {
      not (is_in_force(work, works, cost, day) and outranks(work, cover.work, biller))
    }
  }

  // Nobody is held to a guarantee that hadn't begun, had run out, or was for the other cost.
  claim if result is some(cover) {
    cover.cost == cost
      and cover.work.finished <= day <= cover.last_day
      and cover.work.guarantee.term(cost).last_day(cover.work.finished) == cover.last_day
  }

  // Work on one part renews nothing else. A part is covered by the machine's own guarantee, counted
  // from its installation, or else by earlier work on that very part.
  claim if result is some(cover) {
    cover.work == installation(history.machine) or any bill in history.bills {
      (bill.reported, bill.visit) < (day, visit)
        and any line in bill.lines { line.part == part and cover.work == work_in(bill, line) }
    }
  }

  // Nobody answers for a part that had been taken out and replaced since their work.
  claim if result is some(cover) {
    every bill in history.bills {
      if bill.finished <= day and (bill.reported != day or bill.visit < visit) {
        every line in bill.lines {
          line.part != part
            or line.job != :replaced
            or not came_before(cover.work, work_in(bill, line))
        }
      }
    }
  }

  traced = history.as_of(day, visit).work_on(part)

  // Each earlier job on the part is among those that are searched.
  prove every bill in history.bills {
    if bill.finished <= day and (bill.reported != day or bill.visit < visit) {
      every line in bill.lines { line.part != part or traced.has(work_in(bill, line)) }
    }
  }

  best_cover(covers_in_force(traced, cost, day), biller)
}

// The call-out follows the labor. It's covered only if one contractor had guaranteed the labor on
// every part, since otherwise the trip would have been needed anyway.
pub fn call_out_cover(bill: Bill, history: History) -> Cover? {
  claim (result is not none)
    == (bill.lines.size > 0 and any firm: Text { guaranteed_all_labor(firm, bill, history) })

  // Of such firms it goes to the biller, or else by the newest guarantee on the first part.
  claim if result is some(cover) {
    works = earlier_work(bill.lines[0], bill, history)
    works.has(cover.work)
      and is_in_force(cover.work, works, :labor, bill.reported)
      and cover.cost == :labor
      and cover.work.last_day(:labor) == cover.last_day
      and guaranteed_all_labor(cover.work.contractor, bill, history)
      and every work in works {
        not (is_in_force(work, works, :labor, bill.reported)
          and guaranteed_all_labor(work.contractor, bill, history)
          and outranks(work, cover.work, bill.contractor))
      }
  }

  // Every part has been traced, which a proof that compares two histories has to know.
  claim every line in bill.lines {
    history.as_of(bill.reported, bill.visit).work_on(line.part) returns _
  }

  best_cover(call_out_covers(bill, history), bill.contractor)
}

// The labor guarantees on the bill's first part, of each firm that had one on every part.
fn call_out_covers(bill: Bill, history: History) -> List<Cover> {
  claim every firm: Text {
    has_firm(result, firm) == (bill.lines.size > 0 and guaranteed_all_labor(firm, bill, history))
  }

  past = history.as_of(bill.reported, bill.visit)
  by_part = bill.lines.map(line => covers_in_force(past.work_on(line.part), :labor, bill.reported))
  on_first = by_part.first() else return []
  prove every at in 0..bill.lines.size {
    every firm: Text {
      has_firm(by_part[at], firm) == guaranteed_labor(firm, bill.lines[at], bill, history)
    }
  }

  on_first.filter(cover => by_part.all(covers => has_firm(covers, cover.work.contractor)))
}

// The newest guarantee on a charge from any firm but the biller, even if the biller has one too.
pub fn other_cover(item: Item, bill: Bill, history: History) -> Cover? {
  claim result?.work.contractor != bill.contractor

  // No other firm's guarantee is missed, and the one that's found was in force.
  claim if item is :work(part, cost) {
    works = history.as_of(bill.reported, bill.visit).work_on(part)
    if result is some(cover) {
      works.has(cover.work)
        and is_in_force(cover.work, works, cost, bill.reported)
        and cover.work.last_day(cost) == cover.last_day
    } else {
      every work in works {
        work.contractor == bill.contractor or not is_in_force(work, works, cost, bill.reported)
      }
    }
  }

  claim if item == :call_out {
    if result is some(cover) {
      guaranteed_all_labor(cover.work.contractor, bill, history)
    } else {
      bill.lines.is_empty() or every firm: Text {
        firm == bill.contractor or not guaranteed_all_labor(firm, bill, history)
      }
    }
  }

  covers = match item {
    :work(part, cost) => {
      covers_in_force(history.as_of(bill.reported, bill.visit).work_on(part), cost, bill.reported)
    }
    :call_out => call_out_covers(bill, history)
  }

  best_cover(covers.filter(cover => cover.work.contractor != bill.contractor), bill.contractor)
}

fn has_firm(covers: [Cover], firm: Text) -> Bool {
  covers.any(cover => cover.work.contractor == firm)
}

spec fn guaranteed_all_labor(firm: Text, bill: Bill, history: History) -> Bool {
  every line in bill.lines { guaranteed_labor(firm, line, bill, history) }
}

spec fn guaranteed_labor(firm: Text, line: Line, bill: Bill, history: History) -> Bool {
  works = earlier_work(line, bill, history)
  any work in works {
    work.contractor == firm and is_in_force(work, works, :labor, bill.reported)
  }
}

spec fn earlier_work(line: Line, bill: Bill, history: History) -> [Work] {
  history.as_of(bill.reported, bill.visit).work_on(line.part)
}

fn covers_in_force(works: [Work], cost: Cost, day: Date) -> List<Cover> {
  claim every work in works {
    not is_in_force(work, works, cost, day) or any cover in result { cover.work == work }
  }

  claim every cover in result {
    works.has(cover.work)
      and is_in_force(cover.work, works, cost, day)
      and cover.cost == cost
      and cover.work.last_day(cost) == cover.last_day
  }

  var covers = List<Cover>()
  for work in works {
    last_day = work.last_day(cost) else continue
    if day < work.finished or day > last_day { continue }
    if works.any(other => work.is_undone_by(other)) { continue }
    covers.push(Cover { work, cost, last_day })
  }

  covers
}

// Of covers that tie, this picks the first.
fn best_cover(covers: [Cover], biller: Str) -> Cover? {
  claim (result is none) == covers.is_empty()
  claim if result is some(best) {
    covers.has(best) and every cover in covers { not outranks(cover.work, best.work, biller) }
  }

  var best: Cover? = none
  for at, cover in covers {
    invariant every seen in covers[..at] {
      best is some(leader) and not outranks(seen.work, leader.work, biller)
    }

    if best is some(chosen) and not is_preferred(cover.work, chosen.work, biller) { continue }
    best = cover
  }

  best
}

fn is_preferred(work: Work, other: Work, biller: Str) -> Bool {
  is_own = work.contractor == biller
  if is_own == (other.contractor == biller) { other.is_before(work) } else { is_own }
}

// The work whose guarantee for `cost` this line gives up, by replacing its part with no guarantee
// for that cost. `others` is the machine's history without this bill.
pub fn given_up(line: Line, cost: Cost, bill: Bill, others: History) -> List<Work> {
  if line.job != :replaced or line.guarantee.term(cost).count > 0 { return [] }

  repairs = bill.lines.filter(it => it.part == line.part and it.job == :repaired)
  works = others.work_on(line.part) + repairs.map(it => work_in(bill, it))
  ended_by(work_in(bill, line), works, cost)
}

// The work whose guarantee for `cost` was still running when `replacement` took its part out.
fn ended_by(replacement: Work, works: [Work], cost: Cost) -> List<Work> {
  spec so_far = works.filter(work => not came_before(replacement, work))
  claim every work: Work {
    result.has(work)
      == (works.has(work)
        and came_before(work, replacement)
        and is_in_force(work, so_far, cost, replacement.finished))
  }

  works.filter(work => {
    work.is_before(replacement)
      and work.last_day(cost) is some(last)
      and replacement.finished <= last
      and not works.any(other => work.is_undone_by(other) and not replacement.is_before(other))
  })
}

// A call-out that was covered is still covered once guarantees are longer.
pub proof fn call_out_stays_covered(bill: Bill, shorter: History, longer: History) {
  require only_lengthens(shorter, longer)
  claim call_out_cover(bill, shorter) is none or call_out_cover(bill, longer) is not none

  cover = call_out_cover(bill, shorter) else return
  if call_out_cover(bill, longer) is not none { return }
  prove every line in bill.lines {
    guaranteed_labor(cover.work.contractor, line, bill, longer)
  } by {
    prove guaranteed_labor(cover.work.contractor, line, bill, shorter)
    stays_in_force(line.part, :labor, bill, shorter, longer)
  }
}

// A firm that had a guarantee in force on a part still has one once guarantees are longer.
pub proof fn stays_in_force(part: Text, cost: Cost, bill: Bill, shorter: History, longer: History) {
  require only_lengthens(shorter, longer)

  spec short = shorter.as_of(bill.reported, bill.visit).work_on(part)
  spec long = longer.as_of(bill.reported, bill.visit).work_on(part)
  claim every work in short {
    not is_in_force(work, short, cost, bill.reported) or any kept in long {
      kept.contractor == work.contractor and is_in_force(kept, long, cost, bill.reported)
    }
  }

  work_pairs_off(
    part,
    shorter.as_of(bill.reported, bill.visit),
    longer.as_of(bill.reported, bill.visit),
  )
}
