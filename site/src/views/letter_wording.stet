// Puts a dispute letter into words, once for the screen, the printer and the clipboard.
import locale
import messages
import time { Date }
import ../rules/advice { Share }
import ../rules/bills { Bill }
import ../rules/decisions { Decision }
import ../rules/letters { Letter, letters_for }
import ../rules/machines { Machine }
import ../rules/money { Usd, dollars }

pub data Point { item: Text, amount: Text, grounds: Text }

pub data Wording {
  date: Text,
  to: Text,
  subject: Text,
  opening: List<Text>,
  points: List<Point>,
  closing: List<Text>,
}

pub fn Wording.new(letter: Letter, bill: Bill, decision: Decision, machine: Machine) -> Wording {
  is_to_biller = letter.to == bill.contractor
  subject = if is_to_biller { "Your invoice {bill.invoice}" } else { "Claim under your guarantee" }
  Wording {
    date: long_date(decision.day),
    to: letter.to,
    subject: "{subject}: {machine.title()}",
    opening: [background(bill, is_to_biller), position(letter, bill, decision)],
    points: letter.shares.map(point_for),
    closing: requests(letter, bill, decision),
  }
}

// No firm but the biller learns anything of the reason, since its letter is the same with any
// other.
pub proof fn reason_is_for_the_biller(
  letter: Letter,
  bill: Bill,
  decision: Decision,
  machine: Machine,
  reason: Text,
) {
  require letter.to != bill.contractor
  claim in_english(letter, bill, Decision { ..decision, reason }, machine)
    == in_english(letter, bill, decision, machine)
}

// A claim can't ask the browser how it writes dates.
fn in_english(letter: Letter, bill: Bill, decision: Decision, machine: Machine) -> Wording {
  with Intl = messages.English {} { Wording(letter, bill, decision, machine) }
}

// Chases what's still `open` on a letter that went out on `sent`.
pub fn Wording.reminder(
  letter: Letter,
  bill: Bill,
  machine: Machine,
  sent: Date,
  open: Usd,
  today: Date,
) -> Wording {
  asked = dollars(letter.asked())
  about = if letter.to == bill.contractor {
    "your invoice {bill.invoice}, and asked for a credit note for {asked}"
  } else {
    "invoice {bill.invoice} from {bill.contractor}, and asked you to pay them {asked} under your guarantee"
  }

  Wording {
    date: long_date(today),
    to: letter.to,
    subject: "Reminder about invoice {bill.invoice}: {machine.title()}",
    opening: [
      "On {long_date(sent)}, we wrote to you about {about}.",
      "{dollars(open)} is still open.",
    ],
    points: [],
    closing: [request(open, letter, bill)],
  }
}

pub fn Wording.plain_text(self, signature: [Text]) -> Text {
  var paragraphs: List<Text> = [@date, @subject, "Dear {@to},"]
  paragraphs += @opening
  paragraphs += @points.map(point => "- {point.item}: {point.amount}. {point.grounds}")
  paragraphs += @closing
  paragraphs.push("Sincerely,\n{signature.join("\n")}")
  "{paragraphs.join("\n\n")}\n"
}

fn background(bill: Bill, is_to_biller: Bool) -> Text {
  biller = if is_to_biller { "You" } else { bill.contractor }
  visit = if bill.visit > 1 { "visit {bill.visit} of that day" } else { "the visit" }
  "On {long_date(bill.reported)}, our branch reported this fault: “{bill.fault}”. "
    + "{biller} billed us {dollars(bill.total())} for {visit}, on invoice {bill.invoice}."
}

fn position(letter: Letter, bill: Bill, decision: Decision) -> Text {
  if letter.to != bill.contractor {
    return "On the day of that report, your guarantee covered these charges:"
  }

  if decision.verdict == :repeat {
    return "We are returning the invoice unpaid as a repeat visit, and dispute each charge:"
  }

  paying = if decision.paid() == 0 { "nothing" } else { dollars(decision.paid()) }
  split = "We are paying {paying} and disputing {dollars(decision.disputed())}."
  if letter.shares.is_empty() { split } else { "{split} We ask you to bear these charges:" }
}

fn point_for(share: Share) -> Point {
  var amount = dollars(share.disputed)
  if share.paid() > 0 { amount += " of {dollars(share.charge.amount)}" }
  Point { item: share.charge.item.label(), amount, grounds: grounds(share) }
}

fn grounds(share: Share) -> Text {
  cover = share.cover else return "Our reason is given below."
  work = cover.work
  done = match work.invoice {
    some(invoice) => "{work.kind.name} the part on {long_date(work.finished)} (invoice {invoice})"
    none => "installed the machine on {long_date(work.finished)}"
  }

  term = work.guarantee.term(cover.cost).in_words()
  "You {done}, and guaranteed {cover.cost.name} for {term}, through {long_date(cover.last_day)}."
}

fn requests(letter: Letter, bill: Bill, decision: Decision) -> List<Text> {
  var paragraphs = List<Text>()
  if not letter.shares.is_empty() { paragraphs.push(request(letter.asked(), letter, bill)) }
  if letter.to != bill.contractor { return paragraphs }

  if not decision.reason.is_empty() { paragraphs.insert(0, decision.reason) }
  for other in letters_for(bill, decision) {
    if other.to == letter.to { continue }
    amount = dollars(other.asked())
    paragraphs.push("We are asking {other.to} to pay you {amount} under their guarantee.")
  }

  paragraphs
}

fn request(amount: Usd, letter: Letter, bill: Bill) -> Text {
  asked = dollars(amount) + (if bill.tax > 0 { ", tax included" } else { "" })
  if letter.to == bill.contractor { return "Please send us a credit note for {asked}." }
  "Please pay {bill.contractor} {asked}, and tell us when you have."
}

fn long_date(day: Date) -> Text { locale.date(day, :long) }
