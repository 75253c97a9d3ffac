import ./rules/examples { day }

test "the sample's queue gets the same advice on any day" {
  ledger = sample_ledger(day(each("2027-01-08", "2028-02-29", "2031-12-31")))
  verdicts = ledger.queue().map(id => {
    bill = ledger.entries[id].bill
    advice.advised_verdict(bill, advised_shares(bill, ledger.history(bill.machine_id)))
  })

  expect verdicts == [:repeat, :split, :repeat, :pay, :split, :split]
}
