// Runs marks, new machines and their bills against a plain model. The model counts days as plain
// numbers, and calls none of the rules.
import json
import time { Date }
import ./forms/bill_draft { BillDraft }
import ./forms/machine_draft { MachineDraft }
import ./forms/machine_field { MachineField }
import ./rules/audits { audit }
import ./rules/examples { day, front_door }
import ./rules/ledgers { Ledger }
import ./rules/upkeep { machines_to }

const today = 3

type Day = Int where 0 <= it <= 4
type Pick = Int where 0 <= it <= 2
type Name = front | back

// A Pick is a door's place in the list. A bill is entered either from a door's own screen, or by
// typing its name, and its form may have a door chosen.
type Step =
  | add(Name, Day)
  | correct(Pick, Name, Day)
  | mark(Pick, Day)
  | undo(Pick)
  | bill_on(Pick, Day, Pick?)
  | bill_for(Name, Day, Pick?)

type Steps = List<Step> where it.size <= 25

// Each fault costs the bank $50, and a new door $60. So one is getting close, and two are over.
data Door { name: Name, installed: Int, out: Int? = none, faults: List<Int> = [] }

fn is_possible(doors: [Door]) -> Bool {
  Name.all.all(name => doors.count(it => it.name == name and it.out is none) <= 1)
    and doors.all(door => {
      last = door.out else today
      door.installed <= last <= today and door.faults.all(it => door.installed <= it <= last)
    })
}

// The other doors with this one's name that were in place on a day.
fn others(doors: [Door], own: Int, on: Int) -> List<Int> {
  var found = List<Int>()
  for at, door in doors {
    if at != own and door.name == doors[own].name and door.installed <= on <= (door.out else 99) {
      found.push(at)
    }
  }

  found
}

// Returns the doors as the step would leave them, whether or not that's possible.
fn after(step: Step, take doors: List<Door>) -> List<Door>? {
  match step {
    :add(name, installed) => doors.push(Door { name, installed })
    :correct(at, name, installed) => doors[at] = Door { ..doors[at], name, installed }
    :mark(at, out) => doors[at].out = out
    :undo(at) => doors[at].out = none
    :bill_on(own, reported, chosen) => {
      at = if chosen is some(pick) and others(doors, own, reported).has(pick) { pick } else { own }
      doors[at].faults.push(reported)
    }
    :bill_for(name, reported, chosen) => {
      latest = try doors.filter(it => it.name == name).map(it => it.out else 99).max()
      usual = try doors.find_last_where(it => it.name == name and (it.out else 99) == latest)
      rest = others(doors, usual, reported)
      at = if rest.is_empty() { usual } else { try chosen }
      if at != usual and not rest.has(at) { return none }
      doors[at].faults.push(reported)
    }
  }

  doors
}

fn date_of(number: Int) -> Date { day("2024-02-27").plus_days(number) else panic("too late") }

fn enter_bill(edit ledger: Ledger, field: MachineField, reported: Day, pick: Pick?) {
  on = date_of(reported)
  chosen = if pick is some(at) { ledger.machines.keys().get(at) } else { none }
  draft = BillDraft {
    machine: MachineField { ..field, chosen },
    fault: "Stuck",
    contractor: "Bolt",
    invoice: "{ledger.next_id}",
    reported: on,
    finished: on,
    call_out: :number(50),
  }

  _ = ledger.add_bill(draft.finish(ledger, date_of(today)))
}

fn try_on(edit ledger: Ledger, step: Step) {
  (ids, machines, now) = (ledger.machines.keys(), ledger.machines.values(), date_of(today))
  plain = MachineDraft { ..MachineDraft.of(0, front_door()), id: none, price: :number(60) }
  match step {
    :add(name, installed) => {
      draft = MachineDraft { ..plain, name: name.name, installed: date_of(installed) }
      _ = ledger.add_machine(draft.finish(ledger, now))
    }
    :correct(at, name, installed) => {
      draft = MachineDraft { ..plain, id: ids[at], name: name.name, installed: date_of(installed) }
      ledger.revise_machine(ids[at], machines[at], draft.finish(ledger, now))
    }
    :mark(at, out) => ledger.mark_replaced(ids[at], machines[at], date_of(out), now)
    :undo(at) => ledger.undo_replaced(ids[at], machines[at])
    :bill_on(at, reported, pick) =>
      enter_bill(edit ledger, BillDraft.for_machine(ids[at], machines[at]).machine, reported, pick)
    :bill_for(name, reported, pick) =>
      enter_bill(edit ledger, MachineField { text: "{name.name}, Elm Street" }, reported, pick)
  }
}

fn compare(ledger: Ledger, doors: [Door]) {
  expect ledger.machines.size == doors.size
  worn_out = machines_to(:replace, ledger).map(it => it.machine_id)
  watched = machines_to(:watch, ledger).map(it => it.machine_id)
  for at, id in ledger.machines.keys() {
    (door, history) = (doors[at], ledger.history(id))
    expect history.machine.replaced == door.out.map(date_of)
    expect history.bills.map(it => it.reported) == door.faults.map(date_of)
    expect worn_out.has(id) == (door.out is none and door.faults.size >= 2)
    expect watched.has(id) == (door.out is none and door.faults.size == 1)
  }
}

test "marks, names and faults agree with a plain model" (steps: Steps) {
  set_time_limit(120s)
  var ledger = Ledger(), doors = List<Door>()
  for step in [Step.add(:front, 0)] + steps {
    if step is :correct(at, _, _) | :mark(at, _) | :undo(at) | :bill_on(at, _, _)
        and at >= doors.size {
      continue
    }

    if after(step, doors) is some(next) and is_possible(next) {
      expect try_on(edit ledger, step) succeeds
      doors = next
    } else {
      expect try_on(edit ledger, step) fails _
    }

    compare(ledger, doors)
  }

  // Whatever the page can build, it can also restore.
  expect json.try_decode<Ledger>(json.encode(ledger)) == ledger
  expect audit(ledger, date_of(today)) succeeds
}
