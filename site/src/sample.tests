import ./rules/disputes { disputes_among }
import ./rules/envelopes { envelopes_in }
import ./rules/examples { day }
import ./rules/settlements { Ending }

test "the sample's queue gets the same advice on any day" {
  ledger = sample_ledger(day(each("2027-01-08", "2028-02-29", "2031-12-31")))
  verdicts = ledger.queue().map(id => {
    bill = ledger.entries[id].bill
    advice.advised_verdict(bill, advised_shares(bill, ledger.history(bill.machine_id)))
  })

  expect verdicts == [:repeat, :split, :repeat, :pay, :split, :split]
}

test "the sample has one dispute won and one with a reminder due, on any day" {
  today = day(each("2027-01-08", "2028-02-29", "2031-12-31"))
  disputes = disputes_among(envelopes_in(sample_ledger(today), today))
  expect disputes.map(it => (it.tally.ending(), it.is_reminder_due))
    == [(some(Ending.won), false), (none, true)]
}
