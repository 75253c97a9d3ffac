import ./bills { Bill, Line }
import ./examples { day, front_door, line_for, visit }
import ./guarantees { Guarantee, no_term }

// Says who answers for the motor's materials and for its labor, when Bolt is billing.
fn motor_cover(bills: List<Bill>, reported: Str) -> Text {
  history = History { machine: front_door(), bills }
  covers = Cost.all.map(cost => find_cover(history, "Motor", cost, day(reported), 1, "Bolt"))
  covers.map(cover => cover?.work.contractor else "nobody").join(", ")
}

test "materials and labor run out separately, each after its last day" {
  expect motor_cover([], "2019-12-31") == "nobody, nobody"
  expect motor_cover([], "2020-01-01") == "Apex, Apex"
  expect motor_cover([], "2021-01-01") == "Apex, Apex"
  expect motor_cover([], "2021-01-02") == "Apex, nobody"
  expect motor_cover([], "2022-01-01") == "Apex, nobody"
  expect motor_cover([], "2022-01-02") == "nobody, nobody"
}

test "a new part's guarantee is counted from the day that it was fitted" {
  bills: List<Bill> = [visit("Bolt", "2024-12-30")]
  expect motor_cover(bills, "2025-04-01") == "Bolt, Bolt"
  expect motor_cover(bills, "2025-04-02") == "Bolt, nobody"
  expect motor_cover(bills, "2026-01-01") == "Bolt, nobody"
  expect motor_cover(bills, "2026-01-02") == "nobody, nobody"
}

test "replacing one part neither renews nor ends the cover on another" {
  bills: List<Bill> = [visit("Bolt", "2021-12-01", part: "Sensor")]
  expect motor_cover(bills, "2022-01-01") == "Apex, nobody"
  expect motor_cover(bills, "2022-01-02") == "nobody, nobody"
}

test "a part that's replaced takes its guarantee with it, even if the new one has none" {
  guarantee = Guarantee { materials: no_term, labor: no_term }
  lines: List<Line> = [Line { ..line_for("Motor", :replaced), guarantee }]
  expect motor_cover([Bill { ..visit("Cole", "2020-03-01"), lines }], "2020-06-01")
    == "nobody, nobody"
}

test "a repair leaves the part's earlier guarantee standing" {
  bills: List<Bill> = [visit("Cole", "2020-02-01", job: :repaired)]
  expect motor_cover(bills, "2020-03-01") == "Cole, Cole"
  expect motor_cover(bills, "2020-09-01") == "Cole, Apex"
  expect motor_cover(bills, "2021-09-01") == "Apex, nobody"
}

test "the biller's own guarantee comes before a newer one, whatever the bills' order" {
  (own, newer) = (visit("Bolt", "2025-01-01"), visit("Cole", "2025-02-01", job: :repaired))
  expect motor_cover([own, newer], "2025-03-01") == "Bolt, Bolt"
  expect motor_cover([newer, own], "2025-03-01") == "Bolt, Bolt"
}

test "a part is followed through several replacements, whatever the bills' order" {
  (first, second) = (visit("Bolt", "2025-01-01"), visit("Cole", "2025-02-01"))
  expect motor_cover([first, second], "2025-03-01") == "Cole, Cole"
  expect motor_cover([second, first], "2025-03-01") == "Cole, Cole"
  expect motor_cover([second, first], "2025-01-20") == "Bolt, Bolt"
}

test "work that was still under way neither gives cover nor ends it" {
  bills: List<Bill> = [visit("Cole", "2020-06-01")]
  expect motor_cover(bills, "2020-06-02") == "Apex, Apex"
  expect motor_cover(bills, "2020-06-03") == "Cole, Cole"
}

test "a fault that's mended on the day isn't covered by its own repair" {
  same_day = Bill { ..visit("Bolt", "2025-01-01"), finished: day("2025-01-01") }
  expect motor_cover([same_day], "2025-01-01") == "nobody, nobody"
}

test "of two replacements on one day, the one for the newer fault is in the machine" {
  second = Bill { ..visit("Cole", "2025-01-02"), finished: day("2025-01-03") }
  expect motor_cover([second, visit("Bolt", "2025-01-01")], "2025-02-01") == "Cole, Cole"
}

test "two replacements with the same days and number both stand, and the first entered is used" {
  (cole, dell) = (visit("Cole", "2025-01-01"), visit("Dell", "2025-01-01"))
  expect motor_cover([cole, dell], "2025-02-01") == "Cole, Cole"
  expect motor_cover([dell, cole], "2025-02-01") == "Dell, Dell"
  expect motor_cover([dell, Bill { ..cole, visit: 2 }], "2025-02-01") == "Cole, Cole"
}
