import test_tabs { BrowserTab, css }
import ../rules/examples { ledger_of, visit }
import ./fixture { open_with }

with test_tabs

// Opens a fault in the motor, 200 days after Bolt fitted it.
fn open_motor_fault() -> BrowserTab {
  ledger = ledger_of([
    visit("Bolt", "2021-12-20"),
    visit("Bolt", "2021-06-01"),
    visit("Cole", "2021-11-01", part: "Sensor", job: :repaired),
    visit("Cole", "2022-05-01"),
  ])
  open_with(ledger, address: "/?bill=2")
}

test "the chart traces each part as it stood when the fault was reported" {
  tab = open_motor_fault()
  expect tab.texts(css(".lane h3")) == ["Motor on this bill", "Sensor", "Parts never replaced"]
  expect tab.texts(css(".lane .work")) == [
    "Installed Jan 1, 2020 by Apex",
    "Replaced Jun 3, 2021 by Bolt",
    "Repaired Nov 3, 2021 by Cole",
    "Installed Jan 1, 2020 by Apex",
  ]
  expect tab.texts(css(".materials .standing"))
    == ["removed Jun 3, 2021", "through Jun 3, 2022", "through Nov 3, 2022", "through Jan 1, 2022"]
  expect tab.texts(css(".labor .standing"))
    == ["ended Jan 1, 2021", "ended Sep 1, 2021", "through Feb 1, 2022", "ended Jan 1, 2021"]
  expect tab.count(css(".in-force")) == 4 and tab.is_visible("Reported Dec 20")
}

test "a bar is drawn to scale" {
  set_time_limit(120s)
  tab = open_motor_fault()
  labor = tab.bounding_boxes(css(".billed .labor .bar"))[1]
  flag = tab.bounding_box(css(".flag"))
  pixels_a_day = (flag.x + flag.width / 2.0 - labor.x) / 200.0
  expect (labor.width / pixels_a_day).round() == 90.0
}

test "all the machine's bills are listed, with the newest first" {
  tab = open_motor_fault()
  expect tab.texts(css(".visits small")) == [
    "May 1, 2022 · Motor replaced · Cole",
    "Dec 20, 2021 · Motor replaced · Bolt",
    "Nov 1, 2021 · Sensor repaired · Cole",
    "Jun 1, 2021 · Motor replaced · Bolt",
  ]
  tab.click(css(".visits a", text: "Sensor stopped"))
  expect tab.texts(css("h1")) == ["Sensor stopped"]
}
