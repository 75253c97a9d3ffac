import ../rules/names

test "an amount is read back as it's written, with or without a dollar sign" (
  amount: Amount,
  mark: DecimalMark,
) {
  for text in ["{amount}", "${amount}", " $ {amount} "] {
    expect read_amount(text, mark) == :number(amount)
  }

  expect read_amount(money.dollars(amount), :point) == :number(amount)
  expect read_amount("${amount}".replace(".", ","), :comma) == :number(amount)
}

test "only an empty field is blank, and what can't be read is kept whole" (
  text: Text,
  mark: DecimalMark,
) {
  match read_dollars(text, mark) {
    :blank => expect names.key_of(text).is_empty()
    :number(_) => expect text.chars.any(unicode.is_digit)
    :unreadable(kept, _) => expect kept == text
  }
}

test "a number that's out of range or oddly grouped isn't read" {
  for text in [
    "-5", "$-5", "1000000000", "$", "$$5", "5$", "1,20", "1,2345", "1234,567", ",500", "0,500",
    "12,345,67,890", "1,200.5,0", "1.200", "1 200",
  ] {
    expect (text, read_amount(text, :point) is :unreadable(_, _)) == (text, true)
  }

  for text in ["$90", "90.0", "-1", "10000", "90 days"] {
    expect (text, read_count(text, :point) is :unreadable(_, _)) == (text, true)
  }

  expect read_amount("1,23,456,789", :point) == :number(123_456_789)
  expect read_count("1,200", :point) == :number(1200) and read_count(" ", :point) == :blank
}

test "a number that's out of range is told what the range is" {
  expect read_amount("-1", :point) == :unreadable("-1", "Enter an amount from 0 to 999,999,999.99.")
  expect read_count("-1", :point) == :unreadable("-1", "Enter a whole number from 0 to 9999.")
  expect read_visit("0", :point) == :unreadable("0", "Enter a whole number from 1.")
}
