{"ledger":{"machines":[[1,{"name":"Front door","branch":"Elm Street","kind":"door","installed":"2025-06-01","installer":"Apex","guarantee":{"materials":{"count":2,"unit":"years"},"labor":{"count":2,"unit":"years"}},"replacement_price":200.00}]],"entries":[[2,{"bill":{"invoice":"B-1","contractor":"Bolt","machine_id":1,"fault":"Motor stopped","reported":"2026-01-05","finished":"2026-01-05","lines":[{"part":"Motor","job":"repaired","materials":0.00,"labor":100.00,"guarantee":{"materials":{"count":0,"unit":"days"},"labor":{"count":90,"unit":"days"}}}],"call_out":40.00,"tax":0.00},"decision":{"verdict":"split","day":"2027-03-01","reason":"Third call this year.","shares":[{"charge":{"item":{"work":["Motor","labor"]},"amount":100.00},"cover":{"work":{"kind":"installed","contractor":"Apex","reported":"2025-06-01","finished":"2025-06-01","guarantee":{"materials":{"count":2,"unit":"years"},"labor":{"count":2,"unit":"years"}}},"cost":"labor","last_day":"2027-06-01"},"disputed":100.00},{"charge":{"item":"call_out","amount":40.00},"cover":{"work":{"kind":"installed","contractor":"Apex","reported":"2025-06-01","finished":"2025-06-01","guarantee":{"materials":{"count":2,"unit":"years"},"labor":{"count":2,"unit":"years"}}},"cost":"labor","last_day":"2027-06-01"},"disputed":40.00}]}}]],"next_id":3},"sender":{"bank":"","name":""},"is_sample":false}
