// Which screen is showing. That's kept in the query and not in the path, so that a reload or a
// bookmark works on any host that can serve a folder of files.
import router

pub table Section | label: Str {
  queue           | "Queue"
  letters         | "Letters"
  disputes        | "Disputes"
  bills           | "Bills"
  machines        | "Machines"
  replace         | "Replace"
}

pub type Place =
  | top(Section)
  | bill(Int)
  | machine(Int)
  | letter(bill_id: Int, number: Int)
  | reminder(bill_id: Int, number: Int)

pub live current = read_address()

pub live section: Section = match @current {
  :top(top) => top
  :bill(_) => :queue
  :machine(_) => :machines
  :letter(_, _) | :reminder(_, _) => :letters
}

fn read_address() -> Place {
  if number("machine") is some(id) { return :machine(id) }
  if number("bill") is some(id) {
    if number("reminder") is some(at) { return :reminder(id, at) }
    return if number("letter") is some(at) { :letter(id, at) } else { :bill(id) }
  }

  :top(Section.from_name(router.query("show") else "") else :queue)
}

fn number(name: Str) -> Int? { (try router.query(name)).to_int() }

pub fn Section.link(self) -> Href { "?show={@name}" }
pub fn bill_link(id: Int) -> Href { "?bill={id}" }
pub fn machine_link(id: Int) -> Href { "?machine={id}" }
pub fn letter_link(bill_id: Int, at: Int) -> Href { "?bill={bill_id}&letter={at}" }
pub fn reminder_link(bill_id: Int, at: Int) -> Href { "?bill={bill_id}&reminder={at}" }
