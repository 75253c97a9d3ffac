// Which screen is showing. That's kept in the query and not in the path, so that a reload or a
// bookmark works on any host that can serve a folder of files.
import router

pub type Place = queue | bill(Int)

pub live current = read_address()

fn read_address() -> Place {
  if number("bill") is some(id) { return :bill(id) }
  :queue
}

fn number(name: Str) -> Int? { (try router.query(name)).to_int() }

pub fn bill_link(id: Int) -> Href { "?bill={id}" }
