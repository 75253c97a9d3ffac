// When a letter went out, and when it's time to chase it.
import time { Date, days_between }

const days_to_answer = 30

// `reminders` has the days on which they were sent, with the oldest first.
pub data Mailing { sent: Date, reminders: List<Date> = [] }

pub fn Mailing.is_overdue(self, today: Date) -> Bool {
  claim result == has_waited(self, today)

  days_between(@reminders.last() else @sent, today) >= days_to_answer
}

pub spec fn has_waited(mailing: Mailing, today: Date) -> Bool {
  days_between(mailing.reminders.last() else mailing.sent, today) >= 30
}

// The first reminder can be any time after its letter, whose day may have been corrected since.
pub spec fn is_in_sequence(mailing: Mailing) -> Bool {
  (every day in mailing.reminders { mailing.sent <= day })
    and every at in 1..mailing.reminders.size {
      days_between(mailing.reminders[at - 1], mailing.reminders[at]) >= 30
    }
}

pub fn Mailing.has_early_reminder(self) -> Bool {
  claim result == not is_in_sequence(self)

  for at in 1..@reminders.size {
    if days_between(@reminders[at - 1], @reminders[at]) < days_to_answer { return true }
  }

  @reminders.any(day => day < @sent)
}
