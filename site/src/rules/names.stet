// Parts, contractors and branches are known by name. A second spelling would break a part's trace,
// so what's typed is matched to the names that are already on record.
import unicode
import ./ledgers { Ledger }

// Returns the known name that differs only in capitals or spacing, or else what was typed, tidied.
pub fn respell(typed: Str, known: [Text]) -> Text {
  known.first_where(name => is_same_name(name, typed)) else tidy(typed)
}

pub fn is_same_name(a: Str, b: Str) -> Bool { key_of(a) == key_of(b) }

// What's left of a name without its capitals, its extra spaces and whatever can't be seen.
pub fn key_of(name: Str) -> Text {
  var visible = ""
  for letter in name.chars {
    if not unicode.is_default_ignorable(letter) { visible.push_char(letter) }
  }

  unicode.name_key(tidy(visible))
}

// Pasted text may have tabs or no-break spaces between its words.
pub fn tidy(typed: Str) -> Text { unicode.words(typed).join(" ") }

// Old records may have a name both ways, so any spelling that's already known is let through.
pub fn is_second_spelling(name: Str, known: [Text]) -> Bool {
  not known.has(name) and known.any(other => is_same_name(other, name))
}

// Here and below, what's excepted is the record being edited, so that its spelling can be mended.
pub fn contractors(
  ledger: Ledger,
  except_machine: Int? = none,
  except_bill: Int? = none,
) -> List<Text> {
  claim every id, machine in ledger.machines {
    id == except_machine or result.has(machine.installer)
  }

  claim every id, entry in ledger.entries { id == except_bill or result.has(entry.bill.contractor) }
  claim every name in result { has_contractor(ledger, name) }

  var found = Set<Text>()
  for id, machine in ledger.machines {
    invariant every name in found { has_contractor(ledger, name) }

    if id != except_machine { found.add(machine.installer) }
  }

  for id, entry in ledger.entries {
    invariant every name in found { has_contractor(ledger, name) }

    if id != except_bill { found.add(entry.bill.contractor) }
  }

  prove every name: Text { found.keys().has(name) == found.has(name) }
  found.keys()
}

spec fn has_contractor(ledger: Ledger, name: Text) -> Bool {
  (any _, machine in ledger.machines { machine.installer == name })
    or any _, entry in ledger.entries { entry.bill.contractor == name }
}

pub fn branches(ledger: Ledger, except: Int?) -> List<Text> {
  var found = Set<Text>()
  for id, machine in ledger.machines {
    if id != except { found.add(machine.branch) }
  }

  found.keys()
}

pub fn parts(ledger: Ledger, machine_id: Int, except: Int?) -> List<Text> {
  claim every id, entry in ledger.entries {
    if id != except and entry.bill.machine_id == machine_id {
      every line in entry.bill.lines { result.has(line.part) }
    }
  }

  claim every name in result { has_part(ledger, machine_id, name) }

  var found = Set<Text>()
  ids = ledger.bills_for(machine_id)
  for at, id in ids {
    invariant every name in found { has_part(ledger, machine_id, name) }
    invariant every done in ids[..at] {
      done == except or every line in ledger.entries[done].bill.lines { found.has(line.part) }
    }

    if id == except { continue }
    spec before = found
    lines = ledger.entries[id].bill.lines
    for n, line in lines {
      invariant every name in before { found.has(name) }
      invariant every done in lines[..n] { found.has(done.part) }

      found.add(line.part)
    }
  }

  prove every name: Text { found.keys().has(name) == found.has(name) }
  found.keys()
}

spec fn has_part(ledger: Ledger, machine_id: Int, name: Text) -> Bool {
  any _, entry in ledger.entries {
    entry.bill.machine_id == machine_id and any line in entry.bill.lines { line.part == name }
  }
}

expect respell(" drive   MOTOR ", ["Belt", "Drive motor"]) == "Drive motor"
expect respell(" Fan  belt", ["Belt"]) == "Fan belt"
