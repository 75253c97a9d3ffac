// The page's state, which is saved in this browser. Views change it only by the functions here.
import json { Json }
import locale
import storage
import time { Date }
import ./rules/advice { Share }
import ./rules/audits { audit, has_no_future }
import ./rules/bills { Bill }
import ./rules/decisions { Choice, Decision }
import ./rules/entries { Entry }
import ./rules/envelopes { envelopes_in }
import ./rules/ledgers { Ledger }
import ./rules/machines { Machine }
import ./rules/refusals { Refusal }
import ./rules/settlements { Settlement }
import ./rules/soundness { is_sound }
import ./sample { sample_ledger }

const storage_key = "books"

// Who the letters are from.
pub data Sender { bank: Text = "", name: Text = "" }

pub fn Sender.signature(self) -> List<Text> { [@name, @bank].filter(line => not line.is_blank()) }

// The ledger has no default, or any JSON object would pass for an empty backup.
pub data Books { ledger: Ledger, sender: Sender = Sender {}, is_sample: Bool = false }
Books is Json

pub var today = local_date()
var first_books = sample_books()
live store = storage.slot(storage_key, @first_books, area: :unsent, shows_notice: false)

pub live ledger = @store.value.ledger
pub live sender = @store.value.sender
pub live is_sample = @store.value.is_sample
pub live is_unreadable = @store.is_unreadable
pub live is_unsaved = @store.has_failed
pub live queue = @ledger.queue()
pub live envelopes = envelopes_in(@ledger, @today)

task follow_the_calendar {
  loop {
    await sleep(1m)
    @today = local_date()
  }
}

fn local_date() -> Date { locale.local_date(Clock.now()) else time.date(Clock.now()) }

pub fn empty_books() -> Books { Books { ledger: Ledger() } }

pub fn sample_books() -> Books {
  from = Sender { bank: "Marlow Savings Bank", name: "Dana Okafor" }
  Books { ledger: sample_ledger(@today), sender: from, is_sample: true }
}

// While the saved records can't be read, a change would save the sample in their place.
pub fn check_readable() {
  @store.read_again()
  if @store.is_unreadable { fail Refusal.unreadable }
}

fn change<R: Owned, E>(make_change: pure fn(edit Books) -> R fails E) -> R {
  check_readable()
  @store.change(make_change)
}

pub fn add_machine(machine: Machine) -> Int { change(it => it.ledger.add_machine(machine)) }

pub fn revise_machine(id: Int, seen: Machine, revised: Machine) {
  change(it => it.ledger.revise_machine(id, seen, revised))
}

pub fn remove_machine(id: Int, seen: Machine) { change(it => it.ledger.remove_machine(id, seen)) }

pub fn mark_replaced(id: Int, seen: Machine, out: Date) {
  day = @today
  change(it => it.ledger.mark_replaced(id, seen, out, day))
}

pub fn undo_replaced(id: Int, seen: Machine) { change(it => it.ledger.undo_replaced(id, seen)) }

pub fn add_bill(bill: Bill) -> Int { change(it => it.ledger.add_bill(bill)) }

pub fn revise_bill(id: Int, seen: Bill, revised: Bill) {
  change(it => it.ledger.revise_bill(id, seen, revised))
}

pub fn remove_bill(id: Int, seen: Bill) { change(it => it.ledger.remove_bill(id, seen)) }

pub fn decide(id: Int, seen: Bill, shown: [Share], choice: Choice, reason: Str) {
  day = @today
  change(it => it.ledger.decide(id, seen, shown, choice, reason, day))
}

pub fn reopen(id: Int, seen: Entry) { change(it => it.ledger.reopen(id, seen)) }

pub fn mark_sent(id: Int, seen: Decision, to: Str, is_sent: Bool) {
  day = @today
  change(it => it.ledger.mark_sent(id, seen, to, is_sent, day))
}

pub fn correct_sent_day(id: Int, seen: Decision, to: Str, sent: Date) {
  day = @today
  change(it => it.ledger.correct_sent_day(id, seen, to, sent, day))
}

pub fn mark_reminded(id: Int, seen: Decision, to: Str) {
  day = @today
  change(it => it.ledger.mark_reminded(id, seen, to, day))
}

pub fn undo_reminder(id: Int, seen: Decision, to: Str, sent: Date) {
  change(it => it.ledger.undo_reminder(id, seen, to, sent))
}

pub fn settle(id: Int, seen: Decision, settlement: Settlement) {
  day = @today
  change(it => it.ledger.settle(id, seen, settlement, day))
}

pub fn remove_settlement(id: Int, seen: Entry, at: Int) {
  change(it => it.ledger.remove_settlement(id, seen, at))
}

pub fn set_bank(name: Str) { change(it => it.sender.bank = name) }
pub fn set_signer(name: Str) { change(it => it.sender.name = name) }

// Records that can't be read are given as they are, so that someone can mend them.
pub fn backup() -> Text {
  if @is_unreadable and Storage.get(:unsent, storage_key) is some(text) { return text }
  json.encode(@store.value)
}

// Returns none if the text isn't a backup, or breaks a claim of the ledger's types. Fails with a
// Flaw if it fails the audit.
pub fn read_backup(text: Str, day: Date) -> Books? {
  claim if succeeds and result is some(found) {
    is_sound(found.ledger) and has_no_future(found.ledger, day)
  }

  backed_up = try json.try_decode<Books>(text)
  audit(backed_up.ledger, day)
  backed_up
}

pub fn replace_all(next: Books) { @store.set(next) }
