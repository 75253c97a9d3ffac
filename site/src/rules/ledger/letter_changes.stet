// Ticking a letter off as sent, correcting its day, and its reminders.
part of ledgers

// A letter that another tab has already ticked keeps its day.
pub fn Ledger.mark_sent(edit self, id: Int, seen: Decision, to: Text, is_sent: Bool, today: Date) {
  spec was = mailing_in(old self, id, seen, to)
  claim succeeds
    == ((old @entries).get(id)?.decision == seen
      and if was is some(mailing) {
        is_sent or mailing.reminders.is_empty()
      } else {
        not is_sent or seen.day <= today
      })

  claim if fails { identical(self, old self) } else { changes_one_mailing(old self, self, id, to) }
  claim if succeeds and is_sent {
    @entries[id].mailing(to) is some(now)
      and if was is some(kept) {
        now == kept
      } else {
        now.sent == today and now.reminders.is_empty()
      }
  }

  claim if succeeds {
    (before, after) = ((old @entries)[id], @entries[id])
    after.bill == before.bill and after.decision == before.decision and every name: Text {
      after.sent_to.has(name) == if name == to { is_sent } else { before.sent_to.has(name) }
    }
  }

  edit entry = @entries.get(id) else fail Refusal.changed
  if entry.decision != seen { fail Refusal.changed }
  mailing = entry.mailing(to)
  if (mailing is not none) == is_sent { return }
  if mailing is some(sent) {
    if not sent.reminders.is_empty() { fail Refusal.has_reminder }
    entry.clear_mailing(to)
  } else {
    check_day(today, seen, today)
    entry.set_mailing(to, Mailing { sent: today })
  }
}

pub fn Ledger.correct_sent_day(
  edit self,
  id: Int,
  seen: Decision,
  to: Text,
  day: Date,
  today: Date,
) {
  spec was = mailing_in(old self, id, seen, to)
  claim succeeds
    == (was is some(mailing)
      and seen.day <= day <= today
      and every reminder in mailing.reminders { day <= reminder })
  claim if fails { identical(self, old self) } else { changes_one_mailing(old self, self, id, to) }
  claim if succeeds {
    @entries[id].mailing(to) is some(now) and now.sent == day and now.reminders == was?.reminders
  }

  edit entry = @entries.get(id) else fail Refusal.changed
  mailing = checked_mailing(entry, seen, to)
  check_day(day, seen, today)
  if mailing.reminders.any(reminder => reminder < day) { fail Refusal.past_reminder }
  entry.set_mailing(to, Mailing { ..mailing, sent: day })
}

pub fn Ledger.mark_reminded(edit self, id: Int, seen: Decision, to: Text, today: Date) {
  spec was = mailing_in(old self, id, seen, to)
  claim succeeds == (was is not none and needs_reminder((old @entries)[id], to, today))
  claim if fails { identical(self, old self) } else { changes_one_mailing(old self, self, id, to) }
  claim if succeeds and was is some(before) {
    @entries[id].mailing(to) is some(now)
      and now.sent == before.sent
      and now.reminders == before.reminders + [today]
  }

  edit entry = @entries.get(id) else fail Refusal.changed
  var mailing = checked_mailing(entry, seen, to)
  if not entry.is_reminder_due(to, today) { fail Refusal.not_due }
  mailing.reminders.push(today)
  entry.set_mailing(to, mailing)
  proof keeps_spellings(old self, self)
}

// Only a letter's last reminder can be undone, and `day` is when that was sent.
pub fn Ledger.undo_reminder(edit self, id: Int, seen: Decision, to: Text, day: Date) {
  spec was = mailing_in(old self, id, seen, to)
  claim succeeds == (was is some(mailing) and mailing.reminders.last() == day)
  claim if fails { identical(self, old self) } else { changes_one_mailing(old self, self, id, to) }
  claim if succeeds and was is some(before) {
    @entries[id].mailing(to) is some(now)
      and now.sent == before.sent
      and now.reminders + [day] == before.reminders
  }

  edit entry = @entries.get(id) else fail Refusal.changed
  var mailing = checked_mailing(entry, seen, to)
  if mailing.reminders.pop() != day { fail Refusal.changed }
  entry.set_mailing(to, mailing)
  proof keeps_spellings(old self, self)
}

fn checked_mailing(entry: Entry, seen: Decision, to: Text) -> Mailing {
  if entry.decision != seen { fail Refusal.changed }
  entry.mailing(to) else fail Refusal.changed
}

// Every other bill and every other letter is as it was.
spec fn changes_one_mailing(before: Ledger, after: Ledger, id: Int, to: Text) -> Bool {
  changes_one_bill(before, after, id)
    and before.entries.get(id) is some(was)
    and after.entries.get(id) is some(entry)
    and every other: Text { other == to or entry.mailing(other) == was.mailing(other) }
}

// Returns none unless the bill still has the decision that was seen, and this letter has been sent.
spec fn mailing_in(ledger: Ledger, id: Int, seen: Decision, to: Text) -> Mailing? {
  entry = try ledger.entries.get(id)
  if entry.decision == seen { entry.mailing(to) } else { none }
}
