// The day that a letter went out, and the reminders that followed it.
import locale
import time { Date }
import ../books
import ../rules/decisions { Decision }
import ../rules/mailings { Mailing }
import ./refusal_toast { show_refusal }

// It starts from the day that's on record, so give it that as its key.
pub view SentDay(id: Int, decision: Decision, to: Text, sent: Date) {
  var day: Date? = sent
  var problem: Text? = none

  fn correct() {
    if @day is some(corrected) {
      books.correct_sent_day(id, decision, to, corrected) catch refusal {
        @problem = refusal.message
      }
    } else {
      @problem = "Enter the day."
    }
  }

  <form class="sent-day" on.submit={correct()} on.input={@problem = none}>
    <label>"Sent on" <input type="date" value={edit @day}/></label>
    if @day != sent { <button class="primary">"Correct the day"</button> }
    if @problem is some(message) { <p class="alert danger" role="alert">{message}</p> }
  </form>
}

pub view Reminders(id: Int, decision: Decision, to: Text, mailing: Mailing) {
  for at, day in mailing.reminders key at {
    <p class="reminded">
      <span>"Reminder sent {locale.date(day)}"</span>
      if at == mailing.reminders.size - 1 {
        <button
          class="link"
          on.click={books.undo_reminder(id, decision, to, day) catch refusal {
            show_refusal(refusal)
          }}
        >
          "Undo"
        </button>
      }
    </p>
  }
}
