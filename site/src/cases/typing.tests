// What becomes of the amounts and numbers that are typed in each form.
import test_tabs { BrowserTab, css, open_blank_tab }
import ../rules/bills { Bill }
import ../rules/examples { bolts_repair, guaranteed_door, ledger_of, worn_door }
import ../rules/guarantees { days }
import ../rules/ledgers { Ledger }
import ../views/fixture { fill_in_bill, open_with, saved_ledger, to_bolt }

with test_tabs

fn is_marked(tab: BrowserTab, field: Str) -> Bool { tab.attribute(field, "aria-invalid") == "true" }

// A new bill for the motor, with no charge yet. It will have the id 2.
fn begun_bill() -> BrowserTab {
  tab = open_with(ledger_of([], door: guaranteed_door()), address: "/?machine=1")
  tab.click("New bill")
  fill_in_bill(tab, "B-7", "Bolt", "2027-02-01", [("Part 1", "Motor")])
  tab
}

// With two parts in the form, a label alone would name two fields.
fn in_first_part(label: Str) -> Text {
  at = ["Materials ($)", "Labor ($)", "Materials guarantee", "Labor guarantee"].find(label)
    else panic("a part has no such field")
  css(`[aria-label="Work on part 1"] .fields > :nth-child(` + "{at + 1}) input")
}

test "charges that begin with a dollar sign are kept when a part is added" {
  tab = begun_bill()
  tab.type("Materials ($)", "$50")
  tab.type("Labor ($)", "$1,200.50")
  tab.click("Add a part")
  tab.type("Call-out ($)", "40")
  expect tab.texts(css("output")) == ["$1,290.50"]
  tab.click("Save")
  expect saved_ledger(tab).entries[2].bill.total() == 1290.50
}

test "a disputed amount may begin with a dollar sign" {
  tab = open_with(ledger_of([bolts_repair()], door: guaranteed_door()))
  tab.type("Dispute from Motor, labor", "$30")
  tab.click("Pay $70.00 and dispute $70.00")
  expect tab.texts(css(".banner p")) == ["$70.00 paid and $70.00 disputed."]
}

test "a settlement may begin with a dollar sign" {
  tab = open_with(worn_door(), address: to_bolt)
  tab.click("Record a settlement")
  tab.type("Amount ($)", "$30")
  tab.click("Save")
  expect saved_ledger(tab).entries[3].tally("Bolt").open == 50
}

test "a charge and a guarantee that can't be read stay, and stop the save until they're corrected" {
  tab = begun_bill()
  (materials, term) = (in_first_part("Materials ($)"), in_first_part("Labor guarantee"))
  tab.type(materials, "fifty")
  tab.type("Labor ($)", "100")
  tab.type(term, "90 days")
  tab.click("Add a part")
  tab.click("Part 1")
  expect tab.value(materials) == "fifty" and is_marked(tab, materials)
  expect tab.value(term) == "90 days" and is_marked(tab, term)

  for (field, corrected) in [(materials, "50"), (term, "90")] {
    tab.click("Save")
    expect saved_ledger(tab).entries.is_empty()
      and tab.has_text(css("form .danger"), tab.value(field))
    tab.type(field, corrected)
    expect not is_marked(tab, field)
  }

  tab.click("Save")
  bill = saved_ledger(tab).entries[2].bill
  expect bill.total() == 150 and bill.lines.map(it => it.guarantee.labor) == [days(90)]
}

test "a split's amount that can't be read doesn't stop Pay, and is still there for Split" {
  tab = open_with(ledger_of([bolts_repair()], door: guaranteed_door()))
  tab.type("Dispute from Motor, labor", "fifty")
  tab.click("Pay")
  tab.click("Split")
  expect tab.value("Dispute from Motor, labor") == "fifty"
  expect is_marked(tab, "Dispute from Motor, labor")
  tab.click("Pay")
  tab.click("Pay $140.00")
  expect tab.texts(css(".banner p")) == ["$140.00 paid and $0.00 disputed."]
  entry = saved_ledger(tab).entries[2]
  expect entry.paid() == 140 and entry.disputed() == 0
}

// Each form that takes a number: where it is, what opens it, and all such fields.
table Form   | address: Str        | opener: Str           | fields: [Str] {
  bill       | "/?bill=4"          | "Edit"                | ["Visit number", "Materials ($)", "Labor ($)", "Materials guarantee", "Labor guarantee", "Call-out ($)", "Tax ($)"]
  machine    | "/?machine=1"       | "Edit"                | ["Materials guarantee", "Labor guarantee", "Price of a new one ($)"]
  settlement | "/?bill=3&letter=1" | "Record a settlement" | ["Amount ($)"]
  decision   | "/?bill=4"          | "Split"               | ["Dispute from Motor, labor", "Dispute from Call-out"]
}

// The worn door also has a waiting bill, with the id 4, that Apex's guarantee covers.
fn opened(form: Form, browser: Str = "tab") -> BrowserTab {
  var ledger = worn_door()
  _ = ledger.add_bill(Bill { ..bolts_repair(), invoice: "B-4" })
  tab = open_with(ledger, address: form.address, browser: browser)
  tab.click(form.opener)
  tab
}

// Clicks on other things that change the page, and comes back.
fn look_away(tab: BrowserTab, form: Form) {
  if form == :decision {
    tab.click("Return")
    tab.click("Split")
    tab.click("Machines")
    return tab.back()
  }

  if form == :bill {
    tab.click("Add a part")
    tab.click("Remove part 2")
  }

  tab.click("Cancel")
  tab.click("Keep editing")
}

test "the forms have no other field for a number" {
  form = each(Form.all)
  within = if form == :decision { ".decision" } else { ".editor" }
  expect opened(form).count(css("{within} input[inputmode]")) == form.fields.size
}

test "in any field, what can't be read stays and is marked, and nothing is saved until it's mended" {
  set_time_limit(5m)
  form = each(Form.all)
  field = each(form.fields)
  tab = opened(form)
  (before, was) = (saved_ledger(tab), tab.value(field))
  for typed in ["fifty", "90 days", "$", "1.234", "99999999999999999999"] {
    tab.type(field, typed)
    look_away(tab, form)
    tab.press_in(field, "enter")
    expect tab.value(field) == typed and is_marked(tab, field) and saved_ledger(tab) == before
  }

  // A machine needs its price, and a settlement its amount, so those can't be left blank.
  is_needed = form == :settlement or field.starts_with("Price")
  tab.type(field, if is_needed { was } else { "" })
  expect not is_marked(tab, field)
  tab.press_in(field, "enter")
  expect not tab.is_visible(field)
}

test "in any field, a number is saved, and an amount is the same with a dollar sign" {
  set_time_limit(5m)
  form = each(Form.all)
  field = each(form.fields)
  is_amount = field.ends_with("($)") or form == :decision
  results = ["17", "$17"].map(typed => {
    tab = opened(form, browser: typed)
    before = saved_ledger(tab)
    tab.type(field, typed)
    tab.press("enter")
    (saved_ledger(tab), saved_ledger(tab) != before)
  })

  expect results[0].1 and if is_amount { results[1] == results[0] } else { not results[1].1 }
}

test "a number is read as the browser's language writes it" {
  set_time_limit(5m)
  (language, cases) = each(
    (
      "en-US",
      [
        ("1,200", "$1,200.00"), ("12,34,567.5", "$1,234,567.50"), (" +.5\u{a0}", "$0.50"),
        ("007.", "$7.00"), ("1e2", "$100.00"), ("\u{200e}٥٠٫٥", "$50.50"), ("５０．５", "$50.50"),
        ("12,50", ""), ("1.200", ""), ("0,500", ""), ("1 200", ""),
      ],
    ),
    (
      "de",
      [
        ("12,50", "$12.50"), ("12.50", "$12.50"), (",5", "$0.50"), ("1200", "$1,200.00"),
        ("5,", "$5.00"), ("−0", "$0.00"), ("1,5e1", "$15.00"),
        ("1,200", ""), ("1.200", ""), ("1.200,50", ""), ("1,200.50", ""),
      ],
    ),
  )
  tab = open_blank_tab()
  tab.set_language(language)
  tab.visit("/")
  tab.click("New bill")
  for (typed, total) in cases {
    tab.type("Call-out ($)", "")
    tab.type("Call-out ($)", typed)
    expect (typed, tab.texts(css("output"))) == (typed, [if total == "" { "$0.00" } else { total }])
  }
}
