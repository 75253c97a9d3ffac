// Which machine a bill's form means, given that several can have had one name at one branch.
import time { Date }
import ../rules/ledgers { Ledger }
import ../rules/machines { Machine }
import ../rules/names { is_same_name, key_of }
import ./drafts { Problem }

pub data MachineField {
  text: Text = "",
  // The machine that the form started with, as it stood then.
  opened_on: (Int, Machine)? = none,
  // The answer to "Which had the fault?", which counts only while it's among the choices.
  chosen: Int? = none,
}

pub fn MachineField.of(id: Int, machine: Machine) -> MachineField {
  MachineField { text: label_of(machine), opened_on: (id, machine) }
}

// A replaced machine may share its title with the one that took its place.
fn label_of(machine: Machine) -> Text {
  if machine.is_in_service() { machine.title() } else { "{machine.title()} (replaced)" }
}

// The machine that was chosen, or else the one that the form was opened on, or else the one whose
// title was typed. Returns none if the text names no machine, or one still has to be chosen.
pub fn MachineField.meant(self, ledger: Ledger, reported: Date?) -> Int? {
  // A correction never moves an old machine's bill to the new one of the same name, unasked.
  claim if @opened_on is some((id, seen)) and ledger.machines.get(id) == seen {
    if @text == label_of(seen) { result == id or (result is not none and result == @chosen) }
  }

  choices = @choices(ledger, reported)
  if @chosen is some(id) and choices.has(id) { return id }
  if @original(ledger) is some(id) { return id }
  if choices.is_empty() { titled(@text, ledger) } else { none }
}

pub fn MachineField.finish(self, ledger: Ledger, reported: Date?) -> Int {
  claim if succeeds and reported is some(day) { is_no_guess(self, result, day, ledger) }

  if @named(ledger) is none {
    fail Problem { message: "Choose a machine from the list, or add it under Machines first." }
  }

  @meant(ledger, reported) else fail Problem { message: "Choose which machine had the fault." }
}

// If another of that name could have had the fault, the machine is the one that was chosen, or the
// one that the form was opened on and still names.
internal spec fn is_no_guess(field: MachineField, meant: Int, day: Date, ledger: Ledger) -> Bool {
  meant == field.chosen
    or (field.opened_on is some((id, seen))
      and meant == id
      and key_of(field.text) == key_of(label_of(seen)))
    or every id, _ in ledger.machines { not could_be_meant(ledger, id, meant, day) }
}

// The machine that the text names, and each other of its name that was in place on the report day,
// in the order that they were entered. It's empty if there's no other, and so nothing to choose.
pub fn MachineField.choices(self, ledger: Ledger, reported: Date?) -> List<Int> {
  claim if @named(ledger) is some(named) and reported is some(day) {
    result.is_empty()
        == (every id, _ in ledger.machines { not could_be_meant(ledger, id, named, day) })
      and every id: Int {
        result.has(id)
          == (not result.is_empty() and (id == named or could_be_meant(ledger, id, named, day)))
      }
  }

  day = reported else return []
  named = @named(ledger) else return []
  title = key_of(ledger.machines[named].title())
  found = ledger.machines.keys().filter(id => {
    id == named
      or (ledger.machines[id].was_in_place(day) and key_of(ledger.machines[id].title()) == title)
  })

  if found.any(id => id != named) { found } else { [] }
}

// Machine `id` is another with the name and branch of machine `named`, and was in place on `day`.
spec fn could_be_meant(ledger: Ledger, id: Int, named: Int, day: Date) -> Bool {
  id != named
    and ledger.machines.get(id) is some(other)
    and ledger.machines.get(named) is some(machine)
    and key_of(other.title()) == key_of(machine.title())
    and other.installed <= day <= (other.replaced else day)
}

// What the text says by itself, before any choice.
fn MachineField.named(self, ledger: Ledger) -> Int? {
  claim if result is some(id) { ledger.machines.has(id) }

  if @original(ledger) is some(id) { id } else { titled(@text, ledger) }
}

// The machine that the form was opened on, until the text or that machine's title is changed.
fn MachineField.original(self, ledger: Ledger) -> Int? {
  (id, seen) = try @opened_on
  is_kept = is_same_name(label_of(seen), @text) and ledger.machines.get(id)?.title() == seen.title()
  if is_kept { id } else { none }
}

// A title means the machine in service, or else the last that was replaced.
fn titled(title: Str, ledger: Ledger) -> Int? {
  var last: (Date, Int)? = none
  for id, machine in ledger.machines {
    if not is_same_name(machine.title(), title) { continue }
    out = machine.replaced else return id
    if last is some((latest, _)) and out < latest { continue }
    last = (out, id)
  }

  last?.1
}
