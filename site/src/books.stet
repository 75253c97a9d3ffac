// The page's state, which is saved in this browser. Views change it only by the functions here.
import json { Json }
import locale
import storage
import time { Date }
import ./rules/bills { Bill }
import ./rules/decisions { Choice }
import ./rules/ledgers { Entry, Ledger }
import ./sample { sample_ledger }

data Books { ledger: Ledger, is_sample: Bool = false }
Books is Json

var first_books = sample_books()
live store = storage.slot("books", @first_books, area: :unsent)

pub live ledger = @store.value.ledger
pub live queue = @ledger.queue()

pub fn today() -> Date { locale.local_date(Clock.now()) else time.date(Clock.now()) }

fn sample_books() -> Books { Books { ledger: sample_ledger(today()), is_sample: true } }

pub fn decide(id: Int, seen: Bill, choice: Choice, reason: Str) {
  day = today()
  @store.change(it => it.ledger.decide(id, seen, choice, reason, day))
}

pub fn reopen(id: Int, seen: Entry) { @store.change(it => it.ledger.reopen(id, seen)) }
