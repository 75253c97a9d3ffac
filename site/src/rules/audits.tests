import json
import ./examples {
  day, disputed_door, front_door, ledger_of, march_1, new_door, remind, replaced_door, send, settle,
  visit,
}
import ./machines { Machine }

// Bolt's first bill is split, with $120 put to Apex. Its second is returned, and Cole's is waiting.
fn saved_ledger() -> Text {
  (first, second) = (visit("Bolt", "2021-06-01"), visit("Bolt", "2021-07-01"))
  var ledger = ledger_of([first, second, visit("Cole", "2025-01-01")])
  _ = ledger.add_machine(Machine {
    ..front_door(),
    name: "Back door",
    installed: day("2024-05-05"),
  })

  ledger.decide(2, first, ledger.advice(first), :split([120, 0, 0]), "", day("2021-08-01"))
  ledger.decide(3, second, ledger.advice(second), :repeat, "", day("2021-08-02"))
  json.encode(ledger)
}

// What the audit says on January 3, 2025, once the saved text has been tampered with.
fn finding(right: Str, wrong: Str) -> Text {
  finding_in(saved_ledger(), right, wrong, day("2025-01-03"))
}

fn finding_in(saved: Str, right: Str, wrong: Str, today: Date) -> Text {
  if not saved.contains(right) { return "there's nothing to replace" }
  ledger = json.try_decode<Ledger>(saved.replace(right, wrong)) else return "unreadable"
  audit(ledger, today) catch flaw { return "{flaw}" }
  "accepted"
}

test "a ledger is accepted on the day that its last work was finished" {
  expect finding("Bolt", "Bolt") == "accepted"
}

test "nothing is on record twice, however it's spelled" {
  expect finding(`"Bolt-2021-07-01"`, `"bolt-2021-06-01 "`)
    == "Invoice bolt-2021-06-01  from Bolt is on record twice."
  expect finding(`"Cole-2025-01-01","contractor":"Cole"`, `"Bolt-2021-06-01","contractor":"BOLT"`)
    == "Invoice Bolt-2021-06-01 from BOLT is on record twice."
  expect finding(`"Cole-2025-01-01"`, `"Bolt-2021-06-01"`) == "accepted"
  expect finding("Back door", "FRONT door") == "FRONT door, Elm Street is on record twice."
}

test "no date is in the future, or before its machine" {
  expect finding(`"2025-01-03"`, `"2025-01-04"`)
    == "Invoice Cole-2025-01-01 from Cole has a date in the future."
  expect finding("2024-05-05", "2025-01-04") == "Back door, Elm Street has a date in the future."
  expect finding("2021-08-02", "2025-01-04")
    == "Invoice Bolt-2021-07-01 from Bolt has a date in the future."
  expect finding(`"reported":"2025-01-01"`, `"reported":"2020-01-01"`) == "accepted"
  expect finding(`"reported":"2025-01-01"`, `"reported":"2019-12-31"`)
    == "Invoice Cole-2025-01-01 from Cole is for a fault from before its machine was installed."
}

test "a decision has to be one that could have been made" {
  (right, wrong, phrase) = each(
    (`"verdict":"split"`, `"verdict":"pay"`, "an outcome that doesn't match what's disputed."),
    (`"verdict":"split"`, `"verdict":"repeat"`, "an outcome that doesn't match what's disputed."),
    (`"disputed":120.00`, `"disputed":0`, "an outcome that doesn't match what's disputed."),
    (`"disputed":0.00`, `"disputed":0.01`, "is disputed with no guarantee and no reason."),
    (`"last_day":"2022-01-01"`, `"last_day":"2022-01-02"`, "a guarantee that didn't cover it."),
    (`"cost":"materials","last_day"`, `"cost":"labor","last_day"`, "that didn't cover it."),
    (`"part":"Motor","job"`, `"part":"Belt","job"`, "decided on charges that it doesn't have."),
  )
  found = finding(right, wrong)
  expect found.starts_with("Invoice Bolt-2021-06-01 from Bolt") and found.ends_with(phrase)
}

test "a decision can't cite a visit for a fault of its own day" {
  expect finding(
    `"Bolt-2021-06-01","reported":"2021-06-01"`,
    `"Bolt-2021-06-01","reported":"2021-07-01"`,
  ) == "Invoice Bolt-2021-07-01 from Bolt cites a guarantee that didn't cover it."
}

test "a decision can cite a visit of its own day only if that has a lower number" {
  first = Bill { ..visit("Bolt", "2021-06-01"), finished: day("2021-06-01"), visit: 2 }
  second = Bill { ..first, invoice: "B-2", visit: 3 }
  var ledger = ledger_of([first, second])
  ledger.decide(3, second, ledger.advice(second), :repeat, "", day("2021-08-01"))
  expect audit(ledger, day("2021-08-01")) succeeds

  saved = json.encode(ledger)
  tied = json.decode<Ledger>(saved.replace(`"visit":3`, `"visit":2`))
  expect audit(tied, day("2021-08-01")) fails Flaw { defect: :wrong_cover, .. }
  expect json.try_decode<Ledger>(saved.replace(`"visit":2`, `"visit":0`)) is none
}

test "a waiting bill has no sent letters" {
  expect finding(`"tax":0.00}}`, `"tax":0.00},"sent_to":["Bolt"]}`)
    == "Invoice Cole-2025-01-01 from Cole has a letter marked as sent, but no decision."
}

test "a second spelling, which would break a trace, is refused" {
  expect finding(`"contractor":"Cole"`, `"contractor":"APEX"`) == "“APEX” is spelled in two ways."
  expect finding(`"2025-01-03","lines":[{"part":"Motor"`, `"2025-01-03","lines":[{"part":"motor"`)
    == "“Motor” is spelled in two ways."
}

test "a decision whose cover has since been corrected away is still accepted" {
  expect finding(`"installer":"Apex"`, `"installer":"Acme"`) == "accepted"
}

test "two bills under one id, or a charge too large to add up, can't even be read" {
  expect finding(`[3,{"bill"`, `[2,{"bill"`) == "unreadable"
  expect finding(`"amount":300.00`, `"amount":92233720368547758.07`) == "unreadable"
}

test "records that could take no new bill are refused" {
  expect finding(`"next_id":6`, `"next_id":9223372036854775807`)
    == "Its count of records is impossibly high."
}

test "a settlement has to be one that could have been recorded" {
  var ledger = disputed_door()
  settle(edit ledger, "Apex", :recovered, 30)
  settle(edit ledger, "Apex", :conceded, 70, on: "2027-03-01")
  too_much = "has settlements for more than its letter asked"
  for (right, wrong, phrase) in [
    (`"amount":70.00`, `"amount":70.01`, too_much),
    (`"amount":70.00`, `"amount":92233720368547758.07`, too_much),
    (`"firm":"Apex"`, `"firm":"Bolt"`, too_much),
    (`"firm":"Apex"`, `"firm":"Cole"`, "has a settlement with a firm that wasn't asked for money"),
    (`"amount":70.00`, `"amount":0`, "has a settlement that isn't above $0"),
    (`"amount":70.00`, `"amount":-5`, "has a settlement that isn't above $0"),
    ("2027-01-10", "2026-11-30", "has a settlement from before its decision"),
    ("2027-03-01", "2027-03-02", "has a date in the future"),
  ] {
    expect finding_in(json.encode(ledger), right, wrong, march_1)
      == "Invoice C-2 from Cole {phrase}."
  }

  expect finding_in(json.encode(ledger), "2027-01-10", "2026-12-01", march_1) == "accepted"
}

test "a waiting bill has no settlement" {
  settlement = `{"firm":"Apex","kind":"conceded","day":"2025-01-03","amount":1}`
  expect finding(`"tax":0.00}}`, `"tax":0.00},"settlements":[` + settlement + "]}")
    == "Invoice Cole-2025-01-01 from Cole has a settlement with a firm that wasn't asked for money."
}

test "a letter's day and its reminders have to be ones that could have been recorded" {
  var ledger = disputed_door()
  send(edit ledger, "Apex", "2026-12-31")
  for on in ["2027-01-30", "2027-03-01"] { remind(edit ledger, "Apex", on) }
  saved = json.encode(ledger)
  too_soon = "has a reminder from before its letter, or too soon after another"
  for (right, wrong, phrase) in [
    (`["Apex"]`, `["Bolt"]`, "has a day for a letter that isn't marked as sent"),
    ("2026-12-31", "2026-11-30", "has a letter that was sent before its decision"),
    ("2026-12-31", "2027-03-02", "has a date in the future"),
    ("2027-03-01", "2027-03-02", "has a date in the future"),
    ("2026-12-31", "2027-01-31", too_soon),
    ("2027-03-01", "2027-02-28", too_soon),
    (
      `["Apex"],"mailings":{"Apex"`,
      `["Cole"],"mailings":{"Cole"`,
      "has a reminder to a firm that wasn't asked for money",
    ),
  ] {
    expect finding_in(saved, right, wrong, march_1) == "Invoice C-2 from Cole {phrase}."
  }

  expect finding_in(saved, "2026-12-31", each("2026-12-01", "2027-01-30"), march_1) == "accepted"
}

test "a replaced machine's day has to be one that could have been recorded" {
  var ledger = replaced_door()
  _ = ledger.add_machine(new_door())
  (saved, mark) = (json.encode(ledger), `"replaced":"2027-02-15"`)
  for (out, phrase) in [
    (`"2027-03-02"`, "has a date in the future"),
    (`"2026-01-31"`, "is marked as replaced before its latest reported fault"),
    (`"2025-05-31"`, "is marked as replaced before it was installed"),
    ("null", "is on record twice"),
  ] {
    expect finding_in(saved, mark, `"replaced":` + out, march_1)
      == "Front door, Elm Street {phrase}."
  }

  expect finding_in(saved, mark, `"replaced":` + each(`"2026-02-01"`, `"2027-03-01"`), march_1)
    == "accepted"
}
