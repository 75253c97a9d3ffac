import messages
import ../rules/decisions { Choice, decide }
import ../rules/examples { day, front_door, line_for, visit }
import ../rules/history { History }

with Intl = messages.English {}

fn written(bill: Bill, earlier: List<Bill>, choice: Choice, reason: Str = "") -> List<Wording> {
  history = History { machine: front_door(), bills: earlier }
  decision = decide(bill, history, choice, reason, day("2026-01-05"))
  letters_for(bill, decision).map(letter => Wording(letter, bill, decision, front_door()))
}

test "a split's letter cites the earlier work, and gives the reason for the rest" {
  (bill, earlier) = (visit("Bolt", "2025-08-01"), visit("Bolt", "2025-01-01"))
  letters = written(bill, [earlier], :split([300, 0, 20]), reason: "You were on site already.")
  expect letters[0].plain_text(["Dana"]) == """
    January 5, 2026

    Your invoice Bolt-2025-08-01: Front door, Elm Street

    Dear Bolt,

    On August 1, 2025, our branch reported this fault: “Motor stopped”. You billed us $450.00 for the visit, on invoice Bolt-2025-08-01.

    We are paying $130.00 and disputing $320.00. We ask you to bear these charges:

    - Motor, materials: $300.00. You replaced the part on January 3, 2025 (invoice Bolt-2025-01-01), and guaranteed materials for 1 year, through January 3, 2026.

    - Call-out: $20.00 of $50.00. Our reason is given below.

    You were on site already.

    Please send us a credit note for $320.00.

    Sincerely,
    Dana

    """
}

test "an installer is asked to pay the contractor who came, who is told so" {
  letters = written(Bill { ..visit("Bolt", "2021-06-01"), tax: 45 }, [], :split([330, 0, 0]))
  expect letters[0].opening[1] == "We are paying $165.00 and disputing $330.00."
  expect letters[0].closing == ["We are asking Apex to pay you $330.00 under their guarantee."]
  expect letters[1].points[0].grounds
    == "You installed the machine on January 1, 2020, and guaranteed materials for 2 years, through January 1, 2022."
  expect letters[1].closing == ["Please pay Bolt $330.00, tax included, and tell us when you have."]
}

test "a repeat visit's letter asks for the whole bill back" {
  letters = written(visit("Bolt", "2025-02-01"), [visit("Bolt", "2025-01-01")], :repeat)
  expect letters[0].opening[1].contains("unpaid as a repeat visit")
  expect letters[0].points[2].grounds.ends_with("labor for 90 days, through April 3, 2025.")
  expect letters[0].closing == ["Please send us a credit note for $450.00."]
}

test "when three firms share a dispute, each is asked for its own part alone" {
  lines = [line_for("Motor", :replaced), line_for("Sensor", :replaced)]
  bill = Bill { ..visit("Bolt", "2020-06-01"), lines }
  sensor = visit("Cole", "2020-05-01", part: "Sensor")
  letters = written(bill, [sensor], :split([300, 100, 250, 0, 20]), reason: "As agreed.")
  expect letters.map(letter => letter.to) == ["Bolt", "Apex", "Cole"]
  expect letters[0].opening[1].starts_with("We are paying $180.00 and disputing $670.00.")
  expect letters[0].closing == [
    "As agreed.",
    "Please send us a credit note for $20.00.",
    "We are asking Apex to pay you $400.00 under their guarantee.",
    "We are asking Cole to pay you $250.00 under their guarantee.",
  ]
  expect letters[1].closing == ["Please pay Bolt $400.00, and tell us when you have."]
  expect letters[2].closing == ["Please pay Bolt $250.00, and tell us when you have."]
}
