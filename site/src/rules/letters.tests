import ./bills { Line }
import ./decisions { Choice, decide }
import ./examples { day, front_door, line_for, visit }
import ./history { History }

// Bolt bills for a motor that Apex had guaranteed and a sensor that Cole had, and for a call-out.
fn demands(choice: Choice) -> List<Text> {
  lines: List<Line> = [line_for("Motor", :replaced), line_for("Sensor", :replaced)]
  bill = Bill { ..visit("Bolt", "2020-06-01"), lines }
  history = History { machine: front_door(), bills: [visit("Cole", "2020-05-01", part: "Sensor")] }
  decision = decide(bill, history, choice, "As agreed.", day("2020-07-01"))
  letters_for(bill, decision).map(letter => "{letter.to} {letter.asked()}")
}

test "each contractor gets one letter, for their own part of the dispute" {
  expect demands(:split([300, 100, 250, 0, 20])) == ["Bolt 20.00", "Apex 400.00", "Cole 250.00"]
}

test "the biller is told even when it's asked to bear nothing" {
  expect demands(:split([0, 0, 250, 0, 0])) == ["Bolt 0.00", "Cole 250.00"]
}

test "a returned bill has one letter, and a paid bill has none" {
  expect demands(:repeat) == ["Bolt 850.00"]
  expect demands(:pay).is_empty()
}
