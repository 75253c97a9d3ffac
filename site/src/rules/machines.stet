// A door, a light, an air conditioner or anything else that a branch has mended.
import json { Json }
import time { Date }
import ./guarantees { Guarantee }
import ./money { Amount }

pub table Kind | label: Str {
  door         | "Door"
  lighting     | "Lighting"
  cooling      | "Air conditioning"
  other        | "Other"
}

pub data Machine {
  name: Text,
  branch: Text,
  kind: Kind,
  installed: Date,
  installer: Text,
  // The installer's guarantee, on every part that the machine came with.
  guarantee: Guarantee,
  replacement_price: Amount,
  // The day that it was taken out, once it has been marked as replaced.
  replaced: Date? = none,
}

pub Machine is Json { omits_defaults = true }

pub fn Machine.title(self) -> Text { "{@name}, {@branch}" }

pub fn Machine.is_in_service(self) -> Bool { @replaced is none }

pub fn Machine.was_gone_before(self, day: Date) -> Bool { @replaced is some(out) and out < day }

pub fn Machine.was_in_place(self, day: Date) -> Bool {
  @installed <= day and not @was_gone_before(day)
}
