// A bill as it stands in its form. An amount that's left blank is nothing.
import time { Date }
import ../rules/bills { Bill, Job, Line, VisitNumber, work_total }
import ../rules/coverage { given_up }
import ../rules/guarantees { Cost }
import ../rules/ledgers { Ledger }
import ../rules/machines { Machine }
import ../rules/money { Amount, Usd }
import ../rules/names { is_same_name, key_of }
import ./drafts { GuaranteeDraft, Problem, keeps_terms, past_date, required_name }
import ./numbers { Typed, is_saved_as }

pub data LineDraft {
  key id: Int,
  part: Text = "",
  job: Job = :replaced,
  materials: Typed<Amount> = :blank,
  labor: Typed<Amount> = :blank,
  guarantee: GuaranteeDraft = GuaranteeDraft {},
}

// A new bill has no id yet. `machine` is the machine's title, and `opened_on` is the one that the
// form started with. `chosen` is the id of the one that was chosen from several with that title.
pub data BillDraft {
  id: Int? = none,
  machine: Text = "",
  opened_on: (Int, Machine)? = none,
  chosen: Int? = none,
  fault: Text = "",
  contractor: Text = "",
  invoice: Text = "",
  reported: Date? = none,
  visit: Typed<VisitNumber> = :blank,
  finished: Date? = none,
  lines: List<LineDraft> = [LineDraft { id: 0 }],
  call_out: Typed<Amount> = :blank,
  tax: Typed<Amount> = :blank,
}

pub fn BillDraft.for_machine(machine_id: Int, machine: Machine) -> BillDraft {
  BillDraft { machine: label_of(machine), opened_on: (machine_id, machine) }
}

// A replaced machine may share its title with the one that took its place.
fn label_of(machine: Machine) -> Text {
  if machine.is_in_service() { machine.title() } else { "{machine.title()} (replaced)" }
}

pub fn BillDraft.of(id: Int, bill: Bill, ledger: Ledger) -> BillDraft {
  BillDraft {
    ..BillDraft.for_machine(bill.machine_id, ledger.machines[bill.machine_id]),
    id,
    fault: bill.fault,
    contractor: bill.contractor,
    invoice: bill.invoice,
    reported: bill.reported,
    visit: :number(bill.visit),
    finished: bill.finished,
    lines: List.filled_by(bill.lines.size, at => LineDraft.of(at, bill.lines[at])),
    call_out: :number(bill.call_out),
    tax: :number(bill.tax),
  }
}

fn LineDraft.of(id: Int, line: Line) -> LineDraft {
  Line { part, job, materials, labor, guarantee } = line
  LineDraft {
    id,
    part,
    job,
    materials: :number(materials),
    labor: :number(labor),
    guarantee: GuaranteeDraft.of(guarantee),
  }
}

pub fn BillDraft.add_line(edit self) {
  @lines.push(LineDraft { id: (@lines.last()?.id else 0) + 1 })
}

pub fn BillDraft.total(self) -> Usd {
  work = @lines.sum(line => (line.materials.so_far() else 0) + (line.labor.so_far() else 0))
  work + (@call_out.so_far() else 0) + (@tax.so_far() else 0)
}

// Returns none if the Machine field names no machine, or one still has to be chosen.
pub fn BillDraft.machine_id(self, ledger: Ledger) -> Int? {
  // A correction never moves an old machine's bill to the new one of the same name, unasked.
  claim if @opened_on is some((id, seen)) and ledger.machines.get(id) == seen {
    if @machine == label_of(seen) { result == id or (result is not none and result == @chosen) }
  }

  choices = @choices(ledger)
  if choices.is_empty() { return @named(ledger) }
  if @chosen is some(id) and choices.has(id) { id } else { @kept(ledger) }
}

// The machine that the field names, and each other of its name that was in place on the report day,
// in the order that they were entered. It's empty if there's no other, and so nothing to choose.
pub fn BillDraft.choices(self, ledger: Ledger) -> List<Int> {
  claim if @named(ledger) is some(named) and @reported is some(day) {
    result.is_empty()
        == (every id, _ in ledger.machines { not could_be_meant(ledger, id, named, day) })
      and every id: Int {
        result.has(id)
          == (not result.is_empty() and (id == named or could_be_meant(ledger, id, named, day)))
      }
  }

  day = @reported else return []
  named = @named(ledger) else return []
  title = key_of(ledger.machines[named].title())
  found = ledger.machines.keys().filter(id => {
    id == named
      or (ledger.machines[id].was_in_place(day) and key_of(ledger.machines[id].title()) == title)
  })

  if found.any(id => id != named) { found } else { [] }
}

// The machine that the form started with, until the field is changed.
fn BillDraft.kept(self, ledger: Ledger) -> Int? {
  (id, seen) = try @opened_on
  is_kept =
    is_same_name(label_of(seen), @machine) and ledger.machines.get(id)?.title() == seen.title()
  if is_kept { id } else { none }
}

// A title that's typed means the machine in service, or else the last that was replaced.
fn BillDraft.named(self, ledger: Ledger) -> Int? {
  claim if result is some(id) { ledger.machines.has(id) }

  if @kept(ledger) is some(id) { return id }

  var last: (Date, Int)? = none
  for id, machine in ledger.machines {
    if not is_same_name(machine.title(), @machine) { continue }
    out = machine.replaced else return id
    if last is some((latest, _)) and out < latest { continue }
    last = (out, id)
  }

  last?.1
}

// The parts that the chosen machine's other bills name.
pub fn BillDraft.known_parts(self, ledger: Ledger) -> List<Text> {
  names.parts(ledger, @machine_id(ledger) else return [], @id)
}

pub fn BillDraft.finish(self, ledger: Ledger, today: Date) -> Bill {
  claim if succeeds {
    result.reported == @reported and result.finished == @finished and result.finished <= today
  }

  // The form never guesses between machines. If another of that name could have had the fault, the
  // bill's is the one that was chosen, or the one that the form was opened on and still names.
  claim if succeeds {
    result.machine_id == @chosen
      or (@opened_on is some((id, seen))
        and result.machine_id == id
        and key_of(@machine) == key_of(label_of(seen)))
      or every id, _ in ledger.machines {
        not could_be_meant(ledger, id, result.machine_id, result.reported)
      }
  }

  // Nothing is saved without a number that was typed.
  claim if succeeds {
    is_saved_as(@visit, result.visit, 1)
      and is_saved_as(@call_out, result.call_out, 0)
      and is_saved_as(@tax, result.tax, 0)
      and keeps_lines(@lines, result.lines)
  }

  if @named(ledger) is none {
    fail Problem { message: "Choose a machine from the list, or add it under Machines first." }
  }

  machine_id = @machine_id(ledger)
    else fail Problem { message: "Choose which machine had the fault." }
  fault = required_name(@fault, "the fault that was reported")
  contractor =
    required_name(@contractor, "the contractor", known: names.contractors(ledger, except_bill: @id))
  invoice = required_name(@invoice, "the invoice number")

  reported = past_date(@reported, "the fault was reported", today)
  finished = past_date(@finished, "the work was finished", today)
  if finished < reported {
    fail Problem { message: "The work can't be finished before the fault was reported." }
  }

  lines = finish_lines(@lines, @known_parts(ledger))
  (call_out, tax) = (@call_out.finish() else 0, @tax.finish() else 0)
  if work_total(lines) + call_out == 0 {
    if lines.is_empty() { fail Problem { message: "Enter at least one charge." } }
    if tax > 0 {
      fail Problem {
        message: "Tax alone isn't a bill. Enter a charge, or clear the tax for a free visit.",
      }
    }
  }

  visit = @visit.finish() else 1
  Bill { invoice, contractor, machine_id, fault, reported, visit, finished, lines, call_out, tax }
}

// Machine `id` is another with the name and branch of machine `named`, and was in place on `day`.
spec fn could_be_meant(ledger: Ledger, id: Int, named: Int, day: Date) -> Bool {
  id != named
    and ledger.machines.get(id) is some(other)
    and ledger.machines.get(named) is some(machine)
    and key_of(other.title()) == key_of(machine.title())
    and other.installed <= day <= (other.replaced else day)
}

pub data LostGuarantee { guarantor: Text, part: Text, cost: Cost }

// Each guarantee that would be given up by saving this. A draft that can't be saved yet gives up
// nothing, and nor does work that was finished once its machine had gone.
pub fn BillDraft.lost_guarantees(self, ledger: Ledger, today: Date) -> List<LostGuarantee> {
  bill = @finish(ledger, today) catch _ { return [] }
  var others = ledger.history(bill.machine_id)
  if others.machine.was_gone_before(bill.finished) { return [] }
  if @id is some(id) {
    others.bills.retain(other => other != ledger.entries.get(id)?.bill)
  }

  var lost = Set<LostGuarantee>()
  for line in bill.lines {
    for cost in Cost.all {
      for work in given_up(line, cost, bill, others) {
        lost.add(LostGuarantee { guarantor: work.contractor, part: line.part, cost })
      }
    }
  }

  lost.keys()
}

// A line that hasn't been touched is left out, which suits a bill that's only for a call-out.
fn finish_lines(drafted: [LineDraft], take known_parts: List<Text>) -> List<Line> {
  claim if succeeds { keeps_lines(drafted, result) }

  var lines = List<Line>()
  for line in drafted {
    if line == (LineDraft { id: line.id }) { continue }
    part = required_name(line.part, "the name of each part", known: known_parts)
    known_parts.push(part)
    (materials, labor) = (line.materials.finish() else 0, line.labor.finish() else 0)
    lines.push(Line { part, job: line.job, materials, labor, guarantee: line.guarantee.finish() })
  }

  lines
}

// Each line that has anything in it is saved, in order, with its own charges and guarantees.
spec fn keeps_lines(drafted: [LineDraft], saved: [Line]) -> Bool {
  touched = drafted.filter(line => line != (LineDraft { id: line.id }))
  touched.size == saved.size and every at in 0..saved.size {
    is_saved_as(touched[at].materials, saved[at].materials, 0)
      and is_saved_as(touched[at].labor, saved[at].labor, 0)
      and keeps_terms(touched[at].guarantee, saved[at].guarantee)
  }
}
