// Reads the amounts and numbers that are typed in a form.
import unicode
import ../rules/bills { VisitNumber, visit_advice }
import ../rules/guarantees { Count, count_advice }
import ../rules/money { Amount, Usd, amount_advice }
import ./drafts { Problem }

// What a field holds. Text that can't be read is kept, so that it's never taken for a blank.
pub type Typed<T> = blank | number(T) | unreadable(text: Text, advice: Text)

// Returns none for a blank field, and fails for one that can't be read.
pub fn Typed.finish<T: Copy + Equal>(self) -> T? {
  claim fails == (self is :unreadable(_, _))
  claim if succeeds {
    self == if result is some(number) { :number(number) } else { :blank }
  }

  if self is :unreadable(text, advice) {
    fail Problem { message: "“{text}” can't be read. {advice}" }
  }

  @so_far()
}

// The field holds this very number, or it was left blank and this is what that means.
pub spec fn is_saved_as<T: Copy + Equal>(field: Typed<T>, saved: T, if_blank: T) -> Bool {
  field == :number(saved) or (field is :blank and saved == if_blank)
}

// This is only for what's shown while a form is being filled in, and never for what's saved.
pub fn Typed.so_far<T: Copy>(self) -> T? {
  if self is :number(number) { number } else { none }
}

// What the reader's language puts before the cents. A point is always taken too.
pub type DecimalMark = point | comma

pub fn read_amount(text: Str, mark: DecimalMark) -> Typed<Amount> {
  amount = if dollars_in(text, mark) is some(number) { Amount.of(number) } else { none }
  typed(text, amount, amount_advice)
}

// For an amount whose range is left to the rules.
pub fn read_dollars(text: Str, mark: DecimalMark) -> Typed<Usd> {
  typed(text, dollars_in(text, mark), "Enter an amount in dollars and cents.")
}

pub fn read_count(text: Str, mark: DecimalMark) -> Typed<Count> {
  count = if whole_number_in(text, mark) is some(number) { Count.of(number) } else { none }
  typed(text, count, count_advice)
}

pub fn read_visit(text: Str, mark: DecimalMark) -> Typed<VisitNumber> {
  visit = if whole_number_in(text, mark) is some(number) { VisitNumber.of(number) } else { none }
  typed(text, visit, visit_advice)
}

fn typed<T: Copy>(text: Str, found: T?, advice: Str) -> Typed<T> {
  if found is some(number) { return :number(number) }
  if plainly(text).is_empty() { :blank } else { :unreadable(text, advice) }
}

fn dollars_in(text: Str, mark: DecimalMark) -> Usd? {
  plain = plainly(text)
  digits = try normalized((plain.strip_prefix("$") else plain).trim(), mark)

  // Even zeros can't follow the cents, since 1.200 may be meant as 1,200.
  if digits.cut('.').1 is some(decimals) and decimals.skip(0, digit) > 2 { return none }
  Usd.read(digits)
}

fn whole_number_in(text: Str, mark: DecimalMark) -> Int? {
  (try normalized(plainly(text), mark)).to_int()
}

const digit = ascii_set("0123456789")

// Writes the digits and signs of other scripts in ASCII, and drops their marks of direction.
fn plainly(text: Str) -> Text {
  var plain = ""
  for letter in text.chars {
    match letter {
      '\u{200e}' | '\u{200f}' | '\u{61c}' | '\u{feff}' => {}
      '−' | '－' => plain.add("-")
      '٫' | '．' => plain.add(".")
      else => if unicode.digit_value(letter) is some(value) {
        plain.add("{value}")
      } else {
        plain.push_char(letter)
      }
    }
  }

  unicode.trim(plain)
}

// Writes a number as it's parsed, with a point before any decimals and no commas.
fn normalized(plain: Str, mark: DecimalMark) -> Text? {
  match mark {
    :comma => plain.replace(",", ".")
    :point => without_thousands_commas(plain)
  }
}

// Where a comma isn't the decimal mark, it can only set off thousands, as in 1,200,000 or India's
// 12,00,000. So a slip such as 1,20 isn't taken for 120.
fn without_thousands_commas(plain: Str) -> Text? {
  if not plain.has(',') { return plain }

  unsigned = plain.strip_prefix("+") else plain.strip_prefix("-") else plain
  end = unsigned.skip(0, digit_or_comma)
  sizes = unsigned[..end].split(',').list().map(group => group.size)
  [first, .., last] = sizes else return none
  later = sizes[1..]
  is_grouped = 1 <= first <= 3 and later[0] >= 2 and later == later.sorted() and last == 3
  if not is_grouped or unsigned.starts_with("0") or unsigned[end..].has(',') { return none }
  plain.replace(",", "")
}

const digit_or_comma = ascii_set("0123456789,")
