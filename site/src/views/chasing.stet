// The day that a letter went out, and the reminders that followed it.
import locale
import time { Date }
import ../books
import ../rules/envelopes { Envelope }
import ./refusal_toast { show_refusal }

// It starts from the day that's on record, so give it that as its key.
pub view SentDay(envelope: Envelope, sent: Date) {
  var day: Date? = sent
  var problem: Text? = none

  fn correct() {
    if @day is some(corrected) {
      books.correct_sent_day(
        envelope.bill_id, envelope.decision, envelope.letter.to, corrected,
      ) catch refusal {
        @problem = refusal.message
      }
    } else {
      @problem = "Enter the day."
    }
  }

  <form class="sent-day" on.submit={correct()} on.input={@problem = none}>
    <label>"Sent on" <input type="date" value={edit @day}/></label>
    if @day != sent { <button class="primary">"Correct the day"</button> }
    if @problem is some(message) { <p class="alert danger" role="alert">{message}</p> }
  </form>
}

// `days` has those on which a reminder was sent, with the oldest first.
pub view Reminders(envelope: Envelope, days: [Date]) {
  for at, day in days key at {
    <p class="reminded">
      <span>"Reminder sent {locale.date(day)}"</span>
      if at == days.size - 1 {
        <button class="link" on.click={undo_reminder(envelope, day)}>"Undo"</button>
      }
    </p>
  }
}

// For a reminder that's open, and so is either due or was sent today.
pub view ReminderTick(envelope: Envelope) {
  <label>
    <input
      type="checkbox"
      checked={not envelope.is_reminder_due}
      on.change={
        if checked { mark_reminded(envelope) } else { undo_reminder(envelope, books.today) }
      }
    />
    "I've sent this reminder"
  </label>
}

fn mark_reminded(envelope: Envelope) {
  books.mark_reminded(envelope.bill_id, envelope.decision, envelope.letter.to) catch refusal {
    show_refusal(refusal)
  }
}

fn undo_reminder(envelope: Envelope, sent: Date) {
  books.undo_reminder(envelope.bill_id, envelope.decision, envelope.letter.to, sent) catch refusal {
    show_refusal(refusal)
  }
}
