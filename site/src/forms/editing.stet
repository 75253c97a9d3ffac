// What each of the dialogs keeps track of.

// `subject` is what the dialog is about, as it stood on opening, and is none while it's closed.
// `problem` is why its last save was refused.
pub type Editing<Subject, Draft> {
  pub readonly subject: Subject?,
  pub draft: Draft,
  untouched: Draft,
  pub readonly problem: Text?,
}

// The subject of a form that both adds records and corrects them.
pub type Record<T> = new | existing(id: Int, seen: T)

pub fn closed<Subject, Draft: Copy>(blank: Draft) -> Editing<Subject, Draft> {
  Editing { subject: none, draft: blank, untouched: blank, problem: none }
}

pub fn Editing.open<Subject, Draft: Copy + Owned>(edit self, take subject: Subject, start: Draft) {
  (@subject, @draft, @untouched, @problem) = (subject, start, start, none)
}

pub fn Editing.close<Subject, Draft>(edit self) { @subject = none }

pub fn Editing.refuse<Subject, Draft>(edit self, problem: Text) { @problem = problem }

// Whether closing it would lose something that was entered.
pub fn Editing.is_changed<Subject, Draft: Equal>(self) -> Bool {
  @subject is not none and @draft != @untouched
}
