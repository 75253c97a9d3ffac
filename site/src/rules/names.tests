type Word = drive | motor | belt

// What can stand between two words, and what can hide anywhere, in text that's pasted.
const gaps: List<Text> = [" ", "  ", "\t", "\n", "\u{a0}", "\u{2009}", "\u{202f}", "\u{3000}"]
const hidden: List<Text> = ["", "\u{ad}", "\u{200b}", "\u{200e}", "\u{2060}", "\u{feff}"]

data Pasted { word: Word, is_shouted: Bool, gap: u8, inside: u8, after: u8 }

fn pick(choices: [Text], number: u8) -> Text { choices[Int(number) % choices.size] }

fn Pasted.text(self) -> Text {
  name = if @is_shouted { @word.name.upper_ascii() } else { "{@word.name}" }
  name[..2] + pick(hidden, @inside) + name[2..] + pick(gaps, @gap) + pick(hidden, @after)
}

fn as_pasted(words: [Pasted]) -> Text { words.map(it => it.text()).join("") }
fn as_read(words: [Pasted]) -> Text { words.map(it => "{it.word.name}").join(" ") }

test "two names are the same just when they read the same" (one: [Pasted], other: [Pasted]) {
  expect respell(as_pasted(one), [as_read(one)]) == as_read(one)
  expect is_same_name(as_pasted(one), as_pasted(other)) == (as_read(one) == as_read(other))
}
