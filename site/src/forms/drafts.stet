// The checks that the forms share, for what has been typed so far.
import time { Date }
import ../rules/guarantees { Cost, Count, Guarantee, Term, Unit }
import ../rules/names { key_of, respell }
import ./numbers { Typed, is_saved_as }

pub data Problem { message: Text }

pub Problem is Shown {
  fn text(self) -> Text { @message }
}

pub data TermDraft { count: Typed<Count> = :blank, unit: Unit }

// Both terms start blank, so that no guarantee is ever recorded by default.
pub data GuaranteeDraft {
  materials: TermDraft = TermDraft { unit: :years },
  labor: TermDraft = TermDraft { unit: :days },
}

pub fn GuaranteeDraft.of(guarantee: Guarantee) -> GuaranteeDraft {
  GuaranteeDraft { materials: draft_of(guarantee.materials), labor: draft_of(guarantee.labor) }
}

pub fn GuaranteeDraft.finish(self) -> Guarantee {
  Guarantee { materials: @materials.finish(), labor: @labor.finish() }
}

pub spec fn keeps_terms(draft: GuaranteeDraft, saved: Guarantee) -> Bool {
  is_saved_as(draft.materials.count, saved.materials.count, 0)
    and is_saved_as(draft.labor.count, saved.labor.count, 0)
    and (saved.materials.unit, saved.labor.unit) == (draft.materials.unit, draft.labor.unit)
}

pub fn GuaranteeDraft.promises(self, cost: Cost) -> Bool {
  term = if cost == :labor { @labor } else { @materials }
  term.count is :number(count) and count > 0
}

fn draft_of(term: Term) -> TermDraft { TermDraft { count: :number(term.count), unit: term.unit } }

fn TermDraft.finish(self) -> Term { Term { count: @count.finish() else 0, unit: @unit } }

pub fn required_name(typed: Str, what: Str, known: [Text] = []) -> Text {
  name = respell(typed, known)
  if key_of(name).is_empty() { fail Problem { message: "Enter {what}." } }
  name
}

pub fn past_date(entered: Date?, what: Str, today: Date) -> Date {
  day = entered else fail Problem { message: "Enter the day that {what}." }
  if day > today {
    fail Problem { message: "The day that {what} can't be in the future." }
  }

  day
}
