// A bill as it stands in its form. An amount that's left blank is nothing.
import time { Date }
import ../rules/bills { Bill, Job, Line, VisitNumber, work_total }
import ../rules/coverage { given_up }
import ../rules/guarantees { Cost }
import ../rules/ledgers { Ledger }
import ../rules/machines { Machine }
import ../rules/money { Amount, Usd }
import ../rules/names
import ./drafts { GuaranteeDraft, Problem, keeps_terms, past_date, required_name }
import ./machine_field { MachineField, is_no_guess }
import ./numbers { Typed, is_saved_as }

pub data LineDraft {
  key id: Int,
  part: Text = "",
  job: Job = :replaced,
  materials: Typed<Amount> = :blank,
  labor: Typed<Amount> = :blank,
  guarantee: GuaranteeDraft = GuaranteeDraft {},
}

// A new bill has no id yet.
pub data BillDraft {
  id: Int? = none,
  machine: MachineField = MachineField {},
  fault: Text = "",
  contractor: Text = "",
  invoice: Text = "",
  reported: Date? = none,
  visit: Typed<VisitNumber> = :blank,
  finished: Date? = none,
  lines: List<LineDraft> = [LineDraft { id: 0 }],
  call_out: Typed<Amount> = :blank,
  tax: Typed<Amount> = :blank,
}

pub fn BillDraft.for_machine(machine_id: Int, machine: Machine) -> BillDraft {
  BillDraft { machine: MachineField.of(machine_id, machine) }
}

pub fn BillDraft.of(id: Int, bill: Bill, ledger: Ledger) -> BillDraft {
  BillDraft {
    ..BillDraft.for_machine(bill.machine_id, ledger.machines[bill.machine_id]),
    id,
    fault: bill.fault,
    contractor: bill.contractor,
    invoice: bill.invoice,
    reported: bill.reported,
    visit: :number(bill.visit),
    finished: bill.finished,
    lines: List.filled_by(bill.lines.size, at => LineDraft.of(at, bill.lines[at])),
    call_out: :number(bill.call_out),
    tax: :number(bill.tax),
  }
}

fn LineDraft.of(id: Int, line: Line) -> LineDraft {
  Line { part, job, materials, labor, guarantee } = line
  LineDraft {
    id,
    part,
    job,
    materials: :number(materials),
    labor: :number(labor),
    guarantee: GuaranteeDraft.of(guarantee),
  }
}

pub fn BillDraft.add_line(edit self) {
  @lines.push(LineDraft { id: (@lines.last()?.id else 0) + 1 })
}

pub fn BillDraft.total(self) -> Usd {
  work = @lines.sum(line => (line.materials.so_far() else 0) + (line.labor.so_far() else 0))
  work + (@call_out.so_far() else 0) + (@tax.so_far() else 0)
}

// The parts that the chosen machine's other bills name.
pub fn BillDraft.known_parts(self, ledger: Ledger) -> List<Text> {
  names.parts(ledger, @machine.meant(ledger, @reported) else return [], @id)
}

pub fn BillDraft.finish(self, ledger: Ledger, today: Date) -> Bill {
  claim if succeeds {
    result.reported == @reported and result.finished == @finished and result.finished <= today
  }

  // The form never guesses between machines.
  claim if succeeds {
    is_no_guess(@machine, result.machine_id, result.reported, ledger)
  }

  // Nothing is saved without a number that was typed.
  claim if succeeds {
    is_saved_as(@visit, result.visit, 1)
      and is_saved_as(@call_out, result.call_out, 0)
      and is_saved_as(@tax, result.tax, 0)
      and keeps_lines(@lines, result.lines)
  }

  machine_id = @machine.finish(ledger, @reported)
  fault = required_name(@fault, "the fault that was reported")
  contractor =
    required_name(@contractor, "the contractor", known: names.contractors(ledger, except_bill: @id))
  invoice = required_name(@invoice, "the invoice number")

  reported = past_date(@reported, "the fault was reported", today)
  finished = past_date(@finished, "the work was finished", today)
  if finished < reported {
    fail Problem { message: "The work can't be finished before the fault was reported." }
  }

  lines = finish_lines(@lines, @known_parts(ledger))
  (call_out, tax) = (@call_out.finish() else 0, @tax.finish() else 0)
  if work_total(lines) + call_out == 0 {
    if lines.is_empty() { fail Problem { message: "Enter at least one charge." } }
    if tax > 0 {
      fail Problem {
        message: "Tax alone isn't a bill. Enter a charge, or clear the tax for a free visit.",
      }
    }
  }

  visit = @visit.finish() else 1
  Bill { invoice, contractor, machine_id, fault, reported, visit, finished, lines, call_out, tax }
}

pub data LostGuarantee { guarantor: Text, part: Text, cost: Cost }

// Each guarantee that would be given up by saving this. A draft that can't be saved yet gives up
// nothing, and nor does work that was finished once its machine had gone.
pub fn BillDraft.lost_guarantees(self, ledger: Ledger, today: Date) -> List<LostGuarantee> {
  bill = @finish(ledger, today) catch _ { return [] }
  var others = ledger.history(bill.machine_id)
  if others.machine.was_gone_before(bill.finished) { return [] }
  if @id is some(id) {
    others.bills.retain(other => other != ledger.entries.get(id)?.bill)
  }

  var lost = Set<LostGuarantee>()
  for line in bill.lines {
    for cost in Cost.all {
      for work in given_up(line, cost, bill, others) {
        lost.add(LostGuarantee { guarantor: work.contractor, part: line.part, cost })
      }
    }
  }

  lost.keys()
}

// A line that hasn't been touched is left out, which suits a bill that's only for a call-out.
fn finish_lines(drafted: [LineDraft], take known_parts: List<Text>) -> List<Line> {
  claim if succeeds { keeps_lines(drafted, result) }

  var lines = List<Line>()
  for line in drafted {
    if line == (LineDraft { id: line.id }) { continue }
    part = required_name(line.part, "the name of each part", known: known_parts)
    known_parts.push(part)
    (materials, labor) = (line.materials.finish() else 0, line.labor.finish() else 0)
    lines.push(Line { part, job: line.job, materials, labor, guarantee: line.guarantee.finish() })
  }

  lines
}

// Each line that has anything in it is saved, in order, with its own charges and guarantees.
spec fn keeps_lines(drafted: [LineDraft], saved: [Line]) -> Bool {
  touched = drafted.filter(line => line != (LineDraft { id: line.id }))
  touched.size == saved.size and every at in 0..saved.size {
    is_saved_as(touched[at].materials, saved[at].materials, 0)
      and is_saved_as(touched[at].labor, saved[at].labor, 0)
      and keeps_terms(touched[at].guarantee, saved[at].guarantee)
  }
}
