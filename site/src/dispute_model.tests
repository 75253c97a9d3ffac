// Runs settlements, ticks and reminders against a plain model, as the days go by. The model counts
// dollars, and days since the decisions, as plain numbers, and calls none of the rules.
import json
import time { Date }
import ./rules/audits { audit }
import ./rules/disputes { accounts_of, disputes_among, still_open }
import ./rules/envelopes { all_have_ended, envelopes_in }
import ./rules/examples { add_returned_bill, day, decision_on, disputed_door }
import ./rules/ledgers { Ledger }
import ./rules/money { Usd }
import ./rules/settlements { Kind, Settlement }
import ./rules/upkeep { upkeep_of }

table Mail | bill_id: Int | firm: Str | asked: Int {
  apex     | 3            | "Apex"    | 100
  bolt     | 3            | "Bolt"    | 80
  notice   | 3            | "Cole"    | 0
  returned | 4            | "Bolt"    | 120
}

// These fall on each side of the rules' limits.
table Span | days: Int {
  ahead    | -1
  nothing  | 0
  one      | 1
  nearly   | 29
  month    | 30
}

type Twenties = Int where -1 <= it <= 6

// A Span in a settlement or a correction is how long ago it was.
type Step =
  | wait(Span)
  | settle(Mail, Kind, Twenties, Span)
  | remove_last(Mail)
  | tick(Mail)
  | untick(Mail)
  | correct(Mail, Span)
  | remind(Mail)
  | undo(Mail)

type Steps = List<Step> where it.size <= 30

data File {
  mail: Mail,
  sent: Int? = none,
  reminders: List<Int> = [],
  settled: List<(Kind, Int)> = [],
}

fn File.total(self, kind: Kind) -> Int { @settled.filter(it => it.0 == kind).sum(it => it.1) }
fn File.open(self) -> Int { @mail.asked - @settled.sum(it => it.1) }

fn File.is_due(self, today: Int) -> Bool {
  @sent is some(sent) and @open() > 0 and (@reminders + [sent]).all(it => today - it >= 30)
}

fn File.age(self, today: Int) -> Int {
  if @sent is some(sent) { 1 + min((today - sent) / 30, 2) } else { 0 }
}

// Returns whether the step is allowed.
fn File.take_step(edit self, step: Step, today: Int) -> Bool {
  match step {
    :settle(_, kind, twenties, ago) if 0 < twenties * 20 <= @open() and 0 <= ago.days <= today => {
      @settled.push((kind, twenties * 20))
    }
    :remove_last(_) if not @settled.is_empty() => _ = @settled.pop()
    :tick(_) => @sent = @sent else today
    :untick(_) if @reminders.is_empty() => @sent = none
    :correct(_, ago) if @sent is not none and 0 <= ago.days <= today => {
      if @reminders.any(it => it < today - ago.days) { return false }
      @sent = today - ago.days
    }
    :remind(_) if @is_due(today) => @reminders.push(today)
    :undo(_) if not @reminders.is_empty() => _ = @reminders.pop()
    else => return false
  }

  true
}

fn date_of(number: Int) -> Date { day("2026-12-01").plus_days(number) else panic("too late") }
fn in_dollars(amount: Int) -> Usd { Usd.units(amount * 100) }

// Returns whether the ledger took the step.
fn try_on(edit ledger: Ledger, step: Step, mail: Mail, today: Int) -> Bool {
  (id, firm, now) = (mail.bill_id, Text(mail.firm), date_of(today))
  (seen, entry) = (decision_on(ledger, id), copy ledger.entries[id])
  {
    match step {
      :wait(_) => panic("that's no change to the ledger")
      :settle(_, kind, twenties, ago) => {
        amount = in_dollars(twenties * 20)
        ledger.settle(
          id,
          seen,
          Settlement { firm, kind, day: date_of(today - ago.days), amount },
          now,
        )
      }
      :remove_last(_) => {
        at = entry.settlements.find_last_where(it => it.firm == firm) else return false
        ledger.remove_settlement(id, entry, at)
      }
      :tick(_) | :untick(_) => ledger.mark_sent(id, seen, firm, step is :tick(_), now)
      :correct(_, ago) => ledger.correct_sent_day(id, seen, firm, date_of(today - ago.days), now)
      :remind(_) => ledger.mark_reminded(id, seen, firm, now)
      :undo(_) =>
        ledger.undo_reminder(id, seen, firm, entry.mailing(firm)?.reminders.last() else now)
    }
  } catch _ {
    return false
  }

  true
}

fn compare(ledger: Ledger, files: [File], today: Int) {
  disputes = disputes_among(envelopes_in(ledger, date_of(today)))
  open = files.filter(it => it.open() > 0).sorted_by(it => (it.sent else -1, -it.open()))
  expect still_open(disputes).map(it => (it.sent(), it.tally.open))
    == open.map(it => (it.sent.map(date_of), in_dollars(it.open())))
  for file in files {
    found =
      disputes.filter(it => it.bill_id == file.mail.bill_id and it.letter.to == file.mail.firm)
    expect found.map(it => it.is_reminder_due)
      == if file.mail == :notice { [] } else { [file.is_due(today)] }
  }

  for id in [3, 4] {
    expect all_have_ended(ledger.entries[id]) == open.all(it => it.mail.bill_id != id)
  }

  var firms = List<(Text, List<Usd>)>()
  for firm in ["Apex", "Bolt"] {
    own = files.filter(it => it.mail.firm == firm)
    var figures: List<Int> = [own.sum(it => it.open())]
    figures += Kind.all.map(kind => own.sum(it => it.total(kind)))
    figures += List.filled_by(4, age => own.filter(it => it.age(today) == age).sum(it => it.open()))
    firms.push((firm, figures.map(in_dollars)))
  }

  if firms[1].1[0] > firms[0].1[0] { firms.reverse() }
  expect firms == accounts_of(disputes).map(account => {
    it = account.totals
    figures: List<Usd> = [
      it.open,
      it.recovered,
      it.conceded,
      it.unsent,
      it.under_30,
      it.under_60,
      it.older,
    ]
    (account.firm, figures)
  })

  expect upkeep_of(ledger, 1).cost() == in_dollars(140 + files.sum(it => it.total(:conceded)))
}

test "settlements, ticks, reminders and the firms' totals agree with a plain model" (steps: Steps) {
  set_time_limit(120s)
  var ledger = disputed_door(), today = 0
  add_returned_bill(edit ledger)
  var files = Mail.all.map(mail => File { mail, sent: if mail == :returned { 0 } else { none } })
  for step in steps {
    match step {
      :wait(span) => today += span.days.abs()
      :settle(mail, _, _, _)
          | :correct(mail, _)
          | :remove_last(mail)
          | :tick(mail)
          | :untick(mail)
          | :remind(mail)
          | :undo(mail) => {
        expect try_on(edit ledger, step, mail, today) == files[Int(mail)].take_step(step, today)
      }
    }

    compare(ledger, files, today)
  }

  // Whatever the page can build, it can also restore.
  expect json.try_decode<Ledger>(json.encode(ledger)) == ledger
  expect audit(ledger, date_of(today)) succeeds
}
