// Runs the forms, the ledger and the letters against a plain model, in a world that's small enough
// for reports, repairs and last days to keep falling on the same day. The model counts days as
// plain numbers, and calls none of the rules.
import json
import time { Date }
import ./forms/bill_draft { BillDraft, LineDraft }
import ./forms/drafts { GuaranteeDraft, TermDraft }
import ./forms/machine_field { MachineField }
import ./rules/audits { audit }
import ./rules/decisions { Choice, decide }
import ./rules/examples { day, front_door }
import ./rules/guarantees { Guarantee, days }
import ./rules/ledgers { Ledger }
import ./rules/letters { letters_for }
import ./rules/machines { Machine }
import ./rules/money { Usd }
import ./rules/refusals { Refusal }
import ./rules/settlements { Kind, Settlement }
import ./rules/upkeep { upkeep_of }

type Few = Int where 0 <= it <= 5
type Number = Int where 1 <= it <= 3
type Firm = apex | bolt | cole
type Part = motor | belt

// `materials` and `labor` are the days that they're guaranteed for.
data Task { part: Part, is_replaced: Bool, materials: Few, labor: Few }

data Call {
  firm: Firm,
  is_back_door: Bool,
  reported: Few,
  visit: Number,
  took: Few,
  first: Task,
  second: Task?,
  rate: Few,
  is_shouted: Bool,
}

type Step =
  | enter(Call)
  | correct(Few, Call)
  | delete(Few)
  | pay(Few)
  | dispute(Few)
  | send_back(Few)
  | settle(Few, Firm, Kind)
  | reopen(Few)

type Calls = List<Call> where it.size <= 8
type Steps = List<Step> where it.size <= 12

// `debts` has the dollars that each firm was asked for, once the bill is decided. Each
// settlement is for $50.
data Row { id: Int, call: Call, debts: List<Int>? = none, settled: List<(Firm, Kind)> = [] }
data Promise { firm: Firm, last_day: Int }

fn Call.finished(self) -> Int { @reported + @took / 2 }
fn Call.tasks(self) -> List<Task> { [some(@first), @second].filter_map(task => task) }

// Each task has $300 of materials and $100 of labor, and the call-out is $50, all times the rate.
// So a rate of 0 is a free visit, which has no charges.
fn Call.prices(self) -> List<Int> {
  prices = @tasks().flat_map(_ => [300, 100]) + [50]
  prices.map(price => price * @rate).filter(price => price > 0)
}

fn in_dollars(price: Int) -> Usd { Usd.units(price * 100) }

// The calls share their days and their number. Their repairs come first, and then their
// replacements. The newest promises are at the front.
fn after_visit(
  calls: [Call],
  part: Part,
  is_labor: Bool,
  take standing: List<Promise>,
) -> List<Promise> {
  for is_replaced in [false, true] {
    var given = List<Promise>()
    for call in calls {
      for task in call.tasks().filter(it => it.part == part and it.is_replaced == is_replaced) {
        if is_replaced { standing.clear() }
        term = if is_labor { task.labor } else { task.materials }
        if term > 0 {
          given.push(Promise { firm: call.firm, last_day: call.finished() + term })
        }
      }
    }

    standing = given + standing
  }

  standing
}

// Replays the machine's life up to the report, and lists whose promises still stand on the part
// that's in it, with the newest first.
fn promisers(call: Call, part: Part, is_labor: Bool, rows: [Row]) -> List<Firm> {
  var standing: List<Promise> = [Promise { firm: :apex, last_day: if is_labor { 2 } else { 4 } }]
  for finished in 0..=call.reported {
    for reported in 0..=finished {
      for visit in 1..=3 {
        if reported == call.reported and visit >= call.visit { continue }
        calls = rows.map(row => row.call).filter(it => {
          (it.is_back_door, it.reported, it.visit, it.finished())
            == (call.is_back_door, reported, visit, finished)
        })

        standing = after_visit(calls, part, is_labor, standing)
      }
    }
  }

  standing.filter(promise => call.reported <= promise.last_day).map(it => it.firm)
}

// Who answers for each of the bill's charges, in order.
fn guarantors(call: Call, rows: [Row]) -> List<Firm?> {
  all_guarantors(call, rows)
    .map(firms => if firms.has(call.firm) { some(call.firm) } else { firms.first() })
}

// Every firm that guaranteed each of the bill's charges, with the newest first.
fn all_guarantors(call: Call, rows: [Row]) -> List<List<Firm>> {
  if call.rate == 0 { return [] }
  var found = List<List<Firm>>()
  for task in call.tasks() {
    for is_labor in [false, true] { found.push(promisers(call, task.part, is_labor, rows)) }
  }

  labor = call.tasks().map(task => promisers(call, task.part, true, rows))
  found.push(labor[0].filter(firm => labor.all(firms => firms.has(firm))))
  found
}

// Adds up the charges for each firm, given who bears each one.
fn debts_of(call: Call, bearers: [Firm?]) -> List<Int> {
  var debts = List.filled(3, 0)
  for at, price in call.prices() {
    if bearers[at] is some(firm) { debts[Int(firm)] += price }
  }

  debts
}

fn date_of(number: Int) -> Date { day("2024-02-26").plus_days(number) else panic("too late") }

fn two_doors() -> Ledger {
  guarantee = Guarantee { materials: days(4), labor: days(2) }
  var ledger = Ledger()
  for name in ["Front door", "Back door"] {
    _ = ledger.add_machine(Machine { ..front_door(), name, installed: date_of(0), guarantee })
  }

  ledger
}

fn Call.typed(self, name: Str) -> Text {
  if @is_shouted { " {name.upper_ascii()} " } else { name }
}

fn Call.draft(self, invoice: Int) -> BillDraft {
  tasks = @tasks()
  lines = List.filled_by(tasks.size, id => LineDraft {
    id,
    part: @typed(tasks[id].part.name),
    job: if tasks[id].is_replaced { :replaced } else { :repaired },
    materials: :number(in_dollars(300 * @rate)),
    labor: :number(in_dollars(100 * @rate)),
    guarantee: GuaranteeDraft {
      materials: TermDraft { count: :number(tasks[id].materials), unit: :days },
      labor: TermDraft { count: :number(tasks[id].labor), unit: :days },
    },
  })

  BillDraft {
    machine: MachineField {
      text: @typed(if @is_back_door { "back door, elm street" } else { "front door, elm street" }),
    },
    fault: "Stuck",
    contractor: @typed(@firm.name),
    invoice: "{invoice}",
    reported: date_of(@reported),
    visit: :number(@visit),
    finished: date_of(@finished()),
    lines,
    call_out: :number(in_dollars(50 * @rate)),
  }
}

fn take_step(step: Step, number: Int, edit ledger: Ledger, edit rows: List<Row>) {
  today = date_of(7)
  at = match step {
    :enter(call) => {
      id = ledger.add_bill(call.draft(number).finish(ledger, today))
      return rows.push(Row { id, call })
    }
    :correct(n, _) | :delete(n) | :pay(n) | :dispute(n) | :send_back(n) | :reopen(n) => n
    :settle(n, _, _) => n
  }

  Row { id, call, debts, settled } = copy rows.get(at) else return
  entry = copy ledger.entries[id]
  if debts is not none and step is not :reopen(_) | :settle(_, _, _) { return }
  if call.rate == 0 and step is :pay(_) | :dispute(_) | :send_back(_) {
    choice: Choice = if step is :pay(_) {
      :pay
    } else if step is :dispute(_) {
      :split([])
    } else {
      :repeat
    }

    expect ledger.decide(id, entry.bill, [], choice, "Poor work.", today) fails Refusal.no_charge
    return
  }

  match step {
    :enter(_) => panic("that's been done")
    :correct(_, revised) => {
      bill = BillDraft { ..revised.draft(number), id }.finish(ledger, today)
      ledger.revise_bill(id, entry.bill, bill)
      rows[at].call = revised
    }
    :delete(_) => {
      ledger.remove_bill(id, entry.bill)
      rows.remove(at)
    }
    :pay(_) => {
      ledger.decide(id, entry.bill, ledger.advice(entry.bill), :pay, "", today)
      rows[at].debts = [0, 0, 0]
    }
    :dispute(_) => {
      choice: Choice = :split(call.prices().map(in_dollars))
      ledger.decide(id, entry.bill, ledger.advice(entry.bill), choice, "Poor work.", today)
      rows[at].debts = debts_of(call, guarantors(call, rows).map(firm => some(firm else call.firm)))
    }
    :send_back(_) => {
      ledger.decide(id, entry.bill, ledger.advice(entry.bill), :repeat, "Poor work.", today)
      rows[at].debts = debts_of(call, call.prices().map(_ => some(call.firm)))
    }
    :settle(_, firm, kind) => {
      decision = entry.decision else return
      letters = letters_for(entry.bill, decision)
      name = letters.first_where(it => firm_named(it.to) == firm)?.to else firm.name
      settlement = Settlement { firm: name, kind, day: today, amount: 50 }
      if debts is some(asked) and asked[Int(firm)] > 50 * settled.count(it => it.0 == firm) {
        ledger.settle(id, decision, settlement, today)
        rows[at].settled.push((firm, kind))
      } else {
        expect ledger.settle(id, decision, settlement, today) fails Refusal.nothing_open
      }
    }
    :reopen(_) if not settled.is_empty() => {
      expect ledger.reopen(id, entry) fails Refusal.has_settlements
    }
    :reopen(_) => {
      ledger.reopen(id, entry)
      rows[at].debts = none
    }
  }
}

fn firm_named(name: Str) -> Firm {
  Firm.from_name(name.lower_ascii()) else panic("there's no such firm")
}

test "the advice, the letters and the costs agree with a plain model" (
  calls: Calls,
  steps: Steps,
  is_marked: Bool,
) {
  set_time_limit(120s)
  var ledger = two_doors(), rows = List<Row>()
  for number, step in calls.map(call => Step.enter(call)) + steps {
    take_step(step, number, edit ledger, edit rows)
  }

  // The model knows of no marks, so this one mustn't change any advice, letter or cost.
  if is_marked {
    out = rows.filter(row => not row.call.is_back_door).map(row => row.call.reported).max() else 0
    ledger.mark_replaced(1, copy ledger.machines[1], date_of(out), date_of(7))
  }

  var costs = [0, 0]
  for row in rows {
    entry = ledger.entries[row.id]
    expected = guarantors(row.call, rows)
    advised = ledger.advice(entry.bill)
    expect advised.map(share => share.cover.map(it => firm_named(it.work.contractor))) == expected

    // If it were returned, its page would name the newest of the other firms.
    history = ledger.history(entry.bill.machine_id)
    returned = decide(entry.bill, history, :repeat, "Poor work.", date_of(7))
    uncited = returned.uncited_covers(entry.bill, history)
    expect uncited.map(cover => cover.map(it => firm_named(it.work.contractor)))
      == all_guarantors(row.call, rows).map(firms => firms.first_where(it => it != row.call.firm))

    var asked: List<Int>? = none
    if entry.decision is some(decision) {
      letters = letters_for(entry.bill, decision)
      asked = Firm.all.map(firm => {
        letters.filter(it => firm_named(it.to) == firm).sum(it => it.asked().units / 100)
      })
    }

    expect asked == row.debts
    held_back = (row.debts else debts_of(row.call, expected)).sum()
      - 50 * row.settled.count(it => it.1 == :conceded)
    costs[if row.call.is_back_door { 1 } else { 0 }] += row.call.prices().sum() - held_back
  }

  expect upkeep_of(ledger, 1).cost().units == costs[0] * 100
  expect upkeep_of(ledger, 2).cost().units == costs[1] * 100
  expect ledger.entries.size == rows.size
  waiting = rows.filter(row => row.debts is none and row.call.rate > 0)
  expect ledger.queue()
    == waiting.sorted_by(row => (row.call.reported, row.call.visit)).map(row => row.id)

  // Whatever the page can build, it can also restore.
  expect json.try_decode<Ledger>(json.encode(ledger)) == ledger
  expect audit(ledger, date_of(7)) succeeds
}
