// A made-up bank for the first visit. Its dates are counted back from today, so it never goes
// stale, and each waiting bill shows a different rule at work.
import time { Date }
import ./rules/advice { Verdict, advised_shares }
import ./rules/bills { Bill, Line }
import ./rules/decisions { Choice }
import ./rules/guarantees { Count, Guarantee, days, no_term, years }
import ./rules/ledgers { Ledger }
import ./rules/machines { Kind, Machine }
import ./rules/money { Amount }
import ./rules/settlements { Settlement }

table Firm | title: Str            | prefix: Str | call_out: Amount {
  keystone | "Keystone Doors"      | "KD"        | 85
  sentinel | "Sentinel Entrances"  | "SE"        | 95
  bright   | "Brightline Electric" | "BE"        | 70
  polar    | "Polar Air"           | "PA"        | 120
  county   | "County Mechanical"   | "CM"        | 110
}

// `age` is in days, and `term` is the years for which materials were guaranteed.
table Asset | title: Str | branch: Str | kind: Kind | age: Int | firm: Firm | term: Count
    | price: Amount {
  sliding | "Front sliding door"      | "Harbor Street" | :door     | 840  | :sentinel | 2 | 6800
  rooftop | "Rooftop air conditioner" | "Old Mill"      | :cooling  | 1010 | :polar    | 5 | 14500
  lobby   | "Lobby ceiling lights"    | "Northgate"     | :lighting | 1500 | :bright   | 3 | 3900
  server  | "Server room cooler"      | "Union Square"  | :cooling  | 1700 | :county   | 2 | 4200
  atm     | "ATM lobby door"          | "Cedar Falls"   | :door     | 210  | :sentinel | 2 | 5200
  parking | "Parking lot lights"      | "Old Mill"      | :lighting | 2600 | :bright   | 2 | 2100
  staff   | "Staff entrance door"     | "Union Square"  | :door     | 3100 | :keystone | 1 | 1900
  canopy  | "Drive-up canopy lights"  | "Harbor Street" | :lighting | 320  | :bright   | 5 | 3100
}

// Keystone mends every door, whoever put it in. The other machines go back to their installers.
fn Asset.mender(self) -> Firm {
  if @kind == :door { :keystone } else { @firm }
}

// `ago` is the days since the fault was reported, and `took` is the days until it was mended.
data Visit { asset: Asset, ago: Int, fault: Text, lines: List<Line>, took: Int, tax: Amount }

fn visit(asset: Asset, ago: Int, fault: Str, line: Line, took: Int = 2, tax: Amount = 0) -> Visit {
  Visit { asset, ago, fault, lines: [line], took, tax }
}

fn replaced(part: Str, materials: Amount, labor: Amount) -> Line {
  guarantee = Guarantee { materials: years(1), labor: days(90) }
  Line { part, job: :replaced, materials, labor, guarantee }
}

fn repaired(part: Str, materials: Amount, labor: Amount) -> Line {
  guarantee = Guarantee { materials: no_term, labor: days(30) }
  Line { part, job: :repaired, materials, labor, guarantee }
}

fn decided_visits() -> List<(Verdict, Visit)> {
  [
    (:pay, visit(:server, 820, "No cooling at all", replaced("Compressor", 1240, 620))),
    (:pay, visit(:parking, 700, "Two poles are dark", replaced("Ballast", 420, 380))),
    (:pay, visit(:staff, 610, "Door slams shut", replaced("Closer", 310, 180))),
    (:split, visit(:rooftop, 480, "Fan hums but won't turn", replaced("Capacitor", 96, 180))),
    (:pay, visit(:server, 470, "Water on the floor", replaced("Drain pump", 185, 240))),
    (:pay, visit(:parking, 330, "Breaker trips in rain", repaired("Wiring", 140, 610))),
    (:pay, visit(:staff, 260, "Lock won't release", replaced("Electric lock", 560, 340))),
    (:pay, visit(:parking, 190, "Lights stay on all day", replaced("Photocell", 64, 150))),
    (:repeat, visit(:parking, 165, "On all day again", repaired("Photocell", 0, 150))),
    (:pay, visit(:lobby, 106, "Teller line flickers", replaced("LED driver", 210, 190))),
    (:pay, visit(:sliding, 99, "Door jumps its track", replaced("Floor track", 240, 190))),
    (:pay, visit(:sliding, 82, "Door won't open", replaced("Drive motor", 780, 320))),
    (:pay, visit(:server, 60, "Shuts itself off", replaced("Control board", 540, 260))),
    (:pay, visit(:sliding, 55, "Door grinds and stalls", repaired("Drive motor", 0, 210))),
  ]
}

fn waiting_visits() -> List<Visit> {
  var two_parts = visit(:parking, 6, "North row is dark", replaced("Photocell", 64, 150))
  two_parts.lines.push(replaced("Ballast", 210, 190))
  [
    visit(:sliding, 19, "Door sticks half open", replaced("Drive motor", 780, 340)),
    visit(:rooftop, 16, "Blowing warm air", replaced("Compressor", 2150, 960), tax: 234.18),
    visit(:lobby, 14, "Teller line flickers again", repaired("LED driver", 38.50, 190), took: 9),
    visit(:server, 11, "Icing up overnight", replaced("Evaporator coil", 690, 480)),
    visit(:atm, 8, "Cards won't unlock the door", replaced("Card reader", 415, 170), took: 0),
    two_parts,
  ]
}

pub fn sample_ledger(today: Date) -> Ledger {
  build(today) catch _ { panic("the sample breaks one of the ledger's rules") }
}

fn build(today: Date) -> Ledger {
  var ledger = Ledger()
  for asset in Asset.all { _ = ledger.add_machine(asset.machine(today)) }
  for (verdict, past) in decided_visits() {
    id = ledger.add_bill(past.bill(today))
    decide(edit ledger, id, verdict, days_before(today, past.ago - 10))

    // The split bill's dispute was won. The returned one's has had no answer, so a reminder is due.
    if verdict == :split { win(edit ledger, id, days_before(today, past.ago - 31)) }
  }

  for waiting in waiting_visits() { _ = ledger.add_bill(waiting.bill(today)) }
  ledger
}

fn decide(edit ledger: Ledger, id: Int, verdict: Verdict, day: Date) {
  bill = ledger.entries[id].bill
  advised = advised_shares(bill, ledger.history(bill.machine_id))
  choice: Choice = match verdict {
    :pay => :pay
    :split => :split(advised.map(share => share.disputed))
    :repeat => :repeat
  }

  ledger.decide(id, bill, advised, choice, "", day)
  decision = ledger.entries[id].decision else panic("it has just been decided")
  ledger.mark_sent(id, decision, bill.contractor, verdict != :pay, day)
}

fn win(edit ledger: Ledger, id: Int, day: Date) {
  entry = copy ledger.entries[id]
  decision = entry.decision else panic("it has just been decided")
  firm = entry.bill.contractor
  won = Settlement { firm, kind: :recovered, day, amount: entry.open(), note: "Credit note 2291" }
  ledger.settle(id, decision, won, day)
}

fn Asset.machine(self, today: Date) -> Machine {
  Machine {
    name: @title,
    branch: @branch,
    kind: @kind,
    installed: days_before(today, @age),
    installer: @firm.title,
    guarantee: Guarantee { materials: years(@term), labor: years(1) },
    replacement_price: @price,
  }
}

fn Visit.bill(self, today: Date) -> Bill {
  firm = @asset.mender()
  Bill {
    invoice: "{firm.prefix}-{4900 - @ago * 3}",
    contractor: firm.title,
    machine_id: Int(@asset) + 1,  // The machines are added first, in the table's order.
    fault: @fault,
    reported: days_before(today, @ago),
    finished: days_before(today, @ago - @took),
    lines: @lines,
    call_out: firm.call_out,
    tax: @tax,
  }
}

fn days_before(today: Date, count: Int) -> Date {
  today.plus_days(-count) else panic("the clock is outside the calendar")
}
