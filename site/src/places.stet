// Which screen is showing. That's kept in the query and not in the path, so that a reload or a
// bookmark works on any host that can serve a folder of files.
import router

pub table Section | label: Str {
  queue           | "Queue"
  letters         | "Letters"
  replace         | "Replace"
}

pub type Place = top(Section) | bill(Int) | letter(bill_id: Int, number: Int)

pub live current = read_address()

pub live section: Section = match @current {
  :top(top) => top
  :bill(_) => :queue
  :letter(_, _) => :letters
}

fn read_address() -> Place {
  if number("bill") is some(id) {
    return if number("letter") is some(at) { :letter(id, at) } else { :bill(id) }
  }

  :top(Section.from_name(router.query("show") else "") else :queue)
}

fn number(name: Str) -> Int? { (try router.query(name)).to_int() }

pub fn Section.link(self) -> Href { "?show={@name}" }
pub fn bill_link(id: Int) -> Href { "?bill={id}" }
pub fn letter_link(bill_id: Int, at: Int) -> Href { "?bill={bill_id}&letter={at}" }
