// A door, a light, an air conditioner or anything else that a branch has mended.
import time { Date }
import ./guarantees { Guarantee }
import ./money { Amount }

pub table Kind | label: Str {
  door         | "Door"
  lighting     | "Lighting"
  cooling      | "Air conditioning"
  other        | "Other"
}

pub data Machine {
  name: Text,
  branch: Text,
  kind: Kind,
  installed: Date,
  installer: Text,
  // The installer's guarantee, on every part that the machine came with.
  guarantee: Guarantee,
  replacement_price: Amount,
}

pub fn Machine.title(self) -> Text { "{@name}, {@branch}" }
