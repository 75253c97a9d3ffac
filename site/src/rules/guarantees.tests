import ./examples { day }

test "a term runs through the day that it's counted to" {
  expect days(90).last_day(day("2025-01-01")) == day("2025-04-01")
  expect months(6).last_day(day("2025-01-15")) == day("2025-07-15")
  expect years(2).last_day(day("2025-03-04")) == day("2027-03-04")
}

test "a term that would end on a day that the month lacks ends with the month" {
  expect months(1).last_day(day("2025-01-31")) == day("2025-02-28")
  expect years(1).last_day(day("2024-02-29")) == day("2025-02-28")
}

test "a term of nothing doesn't even cover the day of the work" {
  expect no_term.last_day(day("2025-01-01")) is none
}

test "a term that outlasts the calendar covers all of it" {
  expect years(9999).last_day(day("2025-01-01")) == day("9999-12-31")
}

expect years(1).in_words() == "1 year" and days(90).in_words() == "90 days"
