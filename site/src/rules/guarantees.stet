// What a contractor promises about a piece of work, and how long the promise lasts.
import time { Date, days_between }

// Materials and labor are guaranteed separately.
pub table Cost | label: Str {
  materials    | "Materials"
  labor        | "Labor"
}

pub table Unit | singular: Str {
  days         | "day"
  months       | "month"
  years        | "year"
}

pub type Count = Int where 0 <= it <= 9999
pub const count_advice = "Enter a whole number from 0 to 9999."

// A count of zero means that nothing was promised.
pub data Term { count: Count, unit: Unit }
pub data Guarantee { materials: Term, labor: Term }

const end_of_calendar = Date { year: 9999, month: 12, day: 31 }

pub const no_term = days(0)

pub fn days(count: Count) -> Term { Term { count, unit: :days } }
pub fn months(count: Count) -> Term { Term { count, unit: :months } }
pub fn years(count: Count) -> Term { Term { count, unit: :years } }

// Whether the term has run out by `day`, for work that was finished on `start`. A term of months or
// years runs through the same day of the month, or through the month if that's too short.
pub spec fn has_run_out(term: Term, start: Date, day: Date) -> Bool {
  if term.unit == :days { return days_between(start, day) > term.count }
  months_promised = if term.unit == :years { 12 * term.count } else { term.count }
  months_gone = 12 * (day.year - start.year) + day.month - start.month
  months_gone > months_promised or (months_gone == months_promised and day.day > start.day)
}

// Returns the last day on which a fault can be reported, for work that was finished on `start`.
pub fn Term.last_day(self, start: Date) -> Date? {
  claim (result is none) == (@count == 0)
  claim if result is some(last) {
    every day: Date { (day > last) == has_run_out(self, start, day) }
  }

  if @count == 0 { return none }
  last = match @unit {
    :days => start.plus_days(@count)
    :months => start.plus_months(@count)
    :years => start.plus_months(@count * 12)
  }

  last else end_of_calendar
}

pub fn Term.in_words(self) -> Text { @count.with_noun(@unit.singular, @unit.name) }

pub fn Guarantee.term(self, cost: Cost) -> Term {
  claim result == if cost == :labor { @labor } else { @materials }

  match cost {
    :materials => @materials
    :labor => @labor
  }
}
