import ./bills { Line }
import ./examples { day, front_door, line_for, visit }

// Returns the verdict, and who should bear each charge.
fn advise(bill: Bill, earlier: List<Bill>) -> (Verdict, Text) {
  shares = advised_shares(bill, History { machine: front_door(), bills: earlier + [bill] })
  bearers = shares.map(share => if share.disputed > 0 { share.answerable(bill) } else { "bank" })
  (advised_verdict(bill, shares), bearers.join(", "))
}

test "a bill with no cover is paid" {
  expect advise(visit("Bolt", "2025-01-01"), []) == (:pay, "bank, bank, bank")
}

test "a second visit within both guarantees is a repeat, call-out and all" {
  expect advise(visit("Bolt", "2025-02-01"), [visit("Bolt", "2025-01-01")])
    == (:repeat, "Bolt, Bolt, Bolt")
}

test "once the labor guarantee has run out, only materials are disputed" {
  expect advise(visit("Bolt", "2025-08-01"), [visit("Bolt", "2025-01-01")])
    == (:split, "Bolt, bank, bank")
}

test "another contractor's guarantee doesn't make it a repeat visit" {
  expect advise(visit("Bolt", "2020-06-01"), []) == (:split, "Apex, Apex, Apex")
}

test "a fault that's reported in time is covered however late it's mended" {
  late = Bill { ..visit("Apex", "2021-01-01"), finished: day("2024-06-01") }
  expect advise(late, []) == (:repeat, "Apex, Apex, Apex")
}

test "the bank pays the call-out unless one contractor guaranteed all the labor" {
  lines: List<Line> = [line_for("Motor", :repaired), line_for("Sensor", :replaced)]
  bill = Bill { ..visit("Bolt", "2025-02-01"), lines }
  motor = visit("Bolt", "2025-01-01")
  expect advise(bill, [motor]) == (:split, "Bolt, Bolt, bank, bank, bank")
  expect advise(bill, [motor, visit("Cole", "2025-01-10", part: "Sensor")])
    == (:split, "Bolt, Bolt, Cole, Cole, bank")
}

test "a call-out with no work on any part is paid" {
  expect advise(Bill { ..visit("Apex", "2020-02-01"), lines: [] }, []) == (:pay, "bank")
}

// A firm, the day of the report and a part.
type Repair = (Text, Text, Text)

// Dell bills for labor on the motor and then the belt. Returns who should bear the call-out.
fn call_out_bearer(earlier: [Repair]) -> Text {
  lines: List<Line> = [line_for("Motor", :repaired), line_for("Belt", :repaired)]
  repairs =
    earlier.map(((firm, reported, part)) => visit(firm, reported, part: part, job: :repaired))
  advise(Bill { ..visit("Dell", "2020-03-01"), lines }, repairs).1.cut_last(' ').1 else ""
}

test "of the firms that guaranteed all the labor, the biller bears the call-out, or else the newest on the first part" {
  bolt: List<Repair> = [("Bolt", "2020-02-01", "Motor"), ("Bolt", "2020-02-20", "Belt")]
  cole: List<Repair> = [("Cole", "2020-02-10", "Motor"), ("Cole", "2020-01-10", "Belt")]
  dell: List<Repair> = [("Dell", "2020-01-05", "Motor"), ("Dell", "2020-01-06", "Belt")]
  expect call_out_bearer(bolt) == "Bolt" and call_out_bearer(bolt + cole) == "Cole"
  expect call_out_bearer(bolt + cole + dell) == "Dell"
  expect call_out_bearer(bolt + cole[..1] + dell[..1]) == "Bolt"

  tied: List<Repair> = [("Cole", "2020-02-01", "Motor"), ("Cole", "2020-02-21", "Belt")]
  expect call_out_bearer(bolt + tied) == "Bolt" and call_out_bearer(tied + bolt) == "Cole"
}
