// The page's phrases for what the rules have found.
import locale
import time { days_between }
import ../rules/advice { Share, Verdict, advised_verdict }
import ../rules/bills { Bill, VisitNumber }
import ../rules/coverage { Cover }
import ../rules/entries { Entry }
import ../rules/history { History }
import ../rules/money { Usd, dollars }

pub table finding(verdict: Verdict) -> Str {
  :pay    => "Not covered"
  :split  => "Has cover"
  :repeat => "Repeat visit"
}

pub table recommendation(verdict: Verdict) -> Str {
  :pay    => "Pay it"
  :split  => "Split it"
  :repeat => "Return it as a repeat visit"
}

pub table outcome(verdict: Verdict) -> Str {
  :pay    => "Paid"
  :split  => "Split"
  :repeat => "Returned"
}

pub fn outcome_of(entry: Entry) -> Str {
  if entry.decision is some(made) { return outcome(made.verdict) }
  if entry.is_waiting() { "Waiting" } else { "No charge" }
}

pub fn dollars_or_dash(amount: Usd) -> Text {
  if amount == 0 { "–" } else { dollars(amount) }
}

// This goes after a day or a name. Most days have one visit, so the first isn't numbered.
pub fn visit_note(visit: VisitNumber) -> Text {
  if visit > 1 { " (visit {visit})" } else { "" }
}

pub fn report_day(bill: Bill) -> Text { "{locale.date(bill.reported)}{visit_note(bill.visit)}" }

pub fn work_done(bill: Bill) -> Text {
  if bill.lines.is_empty() { return "Call-out only" }
  bill.lines.map(line => "{line.part} {line.job.name}").join(", ")
}

// Says who should pay, and how much.
pub fn who_should_pay(bill: Bill, advised: [Share]) -> Text {
  when = "when the fault was reported on {locale.date(bill.reported)}"
  match advised_verdict(bill, advised) {
    :pay => "Nothing on this bill was under guarantee {when}."
    :repeat => "All of it was under guarantee from {bill.contractor} {when}."
    :split => {
      guarantors = Set.of(advised.filter_map(share => share.cover?.work.contractor))
      covered = dollars(advised.sum(share => share.disputed))
      rest = advised.sum(share => share.paid())
      owed = if rest == 0 { "nothing" } else { "the other {dollars(rest)}" }
      "{covered} was under guarantee from {locale.list(guarantors.keys())} {when}. The bank owes {owed}."
    }
  }
}

pub fn cover_note(cover: Cover) -> Text {
  "Guaranteed by {cover.work.contractor} through {locale.date(cover.last_day)}"
}

// Points out each part that has been mended before, whether or not that left any cover.
pub fn recurrences(bill: Bill, history: History) -> List<Text> {
  earlier = history.as_of(bill.reported, bill.visit).bills
  var notes = List<Text>()
  for part in Set.of(bill.parts()) {
    reports = earlier.filter(other => other.parts().has(part)).map(other => other.reported)
    first = reports.min() else continue
    days = days_between(first, bill.reported)
    span = if days == 0 { "one day" } else { days.with_noun("day", "days") }
    notes.push("{part}: {reports.size + 1} visits in {span}")
  }

  notes
}
