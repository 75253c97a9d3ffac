{"ledger":{"machines":[[1,{"name":"Front door","branch":"Elm Street","kind":"door","installed":"2025-06-01","installer":"Apex","guarantee":{"materials":{"count":2,"unit":"years"},"labor":{"count":2,"unit":"years"}},"replacement_price":200.00}]],"entries":[[2,{"bill":{"invoice":"B-1","contractor":"Bolt","machine_id":1,"fault":"Motor stopped","reported":"2026-01-05","finished":"2026-01-05","lines":[{"part":"Motor","job":"repaired","materials":0.00,"labor":100.00,"guarantee":{"materials":{"count":0,"unit":"days"},"labor":{"count":90,"unit":"days"}}}],"call_out":40.00,"tax":0.00},"decision":{"verdict":"pay","day":"2026-12-01","reason":"","shares":[{"charge":{"item":{"work":["Motor","labor"]},"amount":100.00},"cover":{"work":{"kind":"installed","contractor":"Apex","reported":"2025-06-01","finished":"2025-06-01","guarantee":{"materials":{"count":2,"unit":"years"},"labor":{"count":2,"unit":"years"}}},"cost":"labor","last_day":"2027-06-01"},"disputed":0.00},{"charge":{"item":"call_out","amount":40.00},"cover":{"work":{"kind":"installed","contractor":"Apex","reported":"2025-06-01","finished":"2025-06-01","guarantee":{"materials":{"count":2,"unit":"years"},"labor":{"count":2,"unit":"years"}}},"cost":"labor","last_day":"2027-06-01"},"disputed":0.00}]}}],[3,{"bill":{"invoice":"C-2","contractor":"Cole","machine_id":1,"fault":"Motor stopped","reported":"2026-02-01","finished":"2026-02-01","lines":[{"part":"Motor","job":"repaired","materials":0.00,"labor":80.00,"guarantee":{"materials":{"count":0,"unit":"days"},"labor":{"count":0,"unit":"days"}}},{"part":"Belt","job":"repaired","materials":0.00,"labor":60.00,"guarantee":{"materials":{"count":0,"unit":"days"},"labor":{"count":0,"unit":"days"}}}],"call_out":40.00,"tax":0.00},"decision":{"verdict":"split","day":"2026-12-01","reason":"","shares":[{"charge":{"item":{"work":["Motor","labor"]},"amount":80.00},"cover":{"work":{"kind":"repaired","contractor":"Bolt","invoice":"B-1","reported":"2026-01-05","finished":"2026-01-05","guarantee":{"materials":{"count":0,"unit":"days"},"labor":{"count":90,"unit":"days"}}},"cost":"labor","last_day":"2026-04-05"},"disputed":80.00},{"charge":{"item":{"work":["Belt","labor"]},"amount":60.00},"cover":{"work":{"kind":"installed","contractor":"Apex","reported":"2025-06-01","finished":"2025-06-01","guarantee":{"materials":{"count":2,"unit":"years"},"labor":{"count":2,"unit":"years"}}},"cost":"labor","last_day":"2027-06-01"},"disputed":60.00},{"charge":{"item":"call_out","amount":40.00},"cover":{"work":{"kind":"installed","contractor":"Apex","reported":"2025-06-01","finished":"2025-06-01","guarantee":{"materials":{"count":2,"unit":"years"},"labor":{"count":2,"unit":"years"}}},"cost":"labor","last_day":"2027-06-01"},"disputed":40.00}]},"settlements":[{"firm":"Apex","kind":"recovered","day":"2027-01-10","amount":30.00,"note":""},{"firm":"Apex","kind":"conceded","day":"2027-01-10","amount":70.00,"note":""}]}]],"next_id":4},"sender":{"bank":"","name":""},"is_sample":false}
