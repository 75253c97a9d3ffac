{"ledger":{"machines":[[1,{"name":"Front door","branch":"Elm Street","kind":"door","installed":"2020-01-01","installer":"Apex","guarantee":{"materials":{"count":2,"unit":"years"},"labor":{"count":1,"unit":"years"}},"replacement_price":1000.00}]],"entries":[[2,{"bill":{"invoice":"Bolt-2021-06-01","contractor":"Bolt","machine_id":1,"fault":"Motor stopped","reported":"2021-06-01","finished":"2021-06-03","lines":[{"part":"Motor","job":"replaced","materials":300.00,"labor":100.00,"guarantee":{"materials":{"count":1,"unit":"years"},"labor":{"count":90,"unit":"days"}}}],"call_out":50.00,"tax":1.00},"decision":{"verdict":"split","day":"2021-08-01","reason":"You were on site.","shares":[{"charge":{"item":{"work":["Motor","materials"]},"amount":300.67},"cover":{"work":{"kind":"installed","contractor":"Apex","reported":"2020-01-01","finished":"2020-01-01","guarantee":{"materials":{"count":2,"unit":"years"},"labor":{"count":1,"unit":"years"}}},"cost":"materials","last_day":"2022-01-01"},"disputed":120.00},{"charge":{"item":{"work":["Motor","labor"]},"amount":100.22},"disputed":0.00},{"charge":{"item":"call_out","amount":50.11},"disputed":20.00}]},"sent_to":["Apex"]}],[3,{"bill":{"invoice":"Bolt-2021-07-01","contractor":"Bolt","machine_id":1,"fault":"Motor stopped","reported":"2021-07-01","finished":"2021-07-03","lines":[{"part":"Motor","job":"replaced","materials":300.00,"labor":100.00,"guarantee":{"materials":{"count":1,"unit":"years"},"labor":{"count":90,"unit":"days"}}}],"call_out":50.00,"tax":0.00},"sent_to":[]}]],"next_id":4},"sender":{"bank":"Elm Bank","name":"Ana"},"is_sample":false}
