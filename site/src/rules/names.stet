// Parts, contractors and branches are known by name. A second spelling would break a part's trace,
// so what's typed is matched to the names that are already on record.
import unicode
import ./ledgers { Ledger }

// Returns the known name that differs only in capitals or spacing, or else what was typed, tidied.
pub fn respell(typed: Str, known: [Text]) -> Text {
  known.first_where(name => is_same_name(name, typed)) else tidy(typed)
}

pub fn is_same_name(a: Str, b: Str) -> Bool { key_of(a) == key_of(b) }

// What's left of a name without its capitals, its extra spaces and whatever can't be seen.
pub fn key_of(name: Str) -> Text {
  var visible = ""
  for letter in name.chars {
    if not unicode.is_default_ignorable(letter) { visible.push_char(letter) }
  }

  unicode.name_key(tidy(visible))
}

// Pasted text may have tabs or no-break spaces between its words.
pub fn tidy(typed: Str) -> Text { unicode.words(typed).join(" ") }

// Here and below, `except` is the record that's being edited, so that its spelling can be mended.
pub fn contractors(ledger: Ledger, except: Int?) -> List<Text> {
  var found = Set<Text>()
  for id, machine in ledger.machines {
    if id != except { found.add(machine.installer) }
  }

  for id, entry in ledger.entries {
    if id != except { found.add(entry.bill.contractor) }
  }

  found.keys()
}

pub fn branches(ledger: Ledger, except: Int?) -> List<Text> {
  var found = Set<Text>()
  for id, machine in ledger.machines {
    if id != except { found.add(machine.branch) }
  }

  found.keys()
}

pub fn parts(ledger: Ledger, machine_id: Int, except: Int?) -> List<Text> {
  others = ledger.bills_for(machine_id).filter(id => id != except)
  Set.of(others.flat_map(id => ledger.entries[id].bill.parts())).keys()
}

expect respell(" drive   MOTOR ", ["Belt", "Drive motor"]) == "Drive motor"
expect respell(" Fan  belt", ["Belt"]) == "Fan belt"
