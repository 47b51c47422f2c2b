// The Start field, and the two questions about replacing a start.
import locale
import time { TimeOfDay }
import widgets/dialog
import ../clock
import ../saved
import ../start
import ./entry { TimeField }

// The start that she has asked for. With no time, it's to follow the clock.
data Request { time: TimeOfDay? }

pub view StartTime() {
  var draft: TimeOfDay? = none

  // Under way, a new start waits here while she's asked whether to start over.
  var request: Request? = none

  fn ask_for(time: TimeOfDay?) {
    clock.catch_up()
    if saved.is_under_way {
      @request = Request { time }
    } else if time is some(entered) {
      start.enter(entered)
    } else {
      start.move_to(none)
    }
  }

  // Another tab may start over or move on, and then these are about a visit that's gone.
  task withdraw {
    restart on saved.house_number, saved.agreement?.start

    @draft = none
    @request = none
  }

  <div class="start-time">
    <label class="inline-field">
      "Start"
      <TimeField
        id="start"
        time={@request?.time else start.time_shown}
        draft={edit @draft}
        on.enter={ask_for(value)}
      />
    </label>
    if start.date is some(date) { <span class="badge warning start-date">{date}</span> }
    <button class="small" disabled={not start.is_fixed and @draft is none} on.click={ask_for(none)}>
      "Now"
    </button>
  </div>
  if @request is some(asked) {
    <StartOverQuestion at={asked.time} on.close={@request = none}/>
  }
}

const what_starting_over_does = "means that the work wasn't done. The pets stay, the water goes back, and what was agreed is forgotten."

view StartOverQuestion(at: TimeOfDay?, on.close) {
  fn start_over() {
    start.move_to(at)
    on.close()
  }

  from = if at is some(time) { "at {locale.time(time)}" } else { "from now" }

  <dialog.Dialog aria-label="Visit under way" on.close={on.close()}>
    <h2>"Start over?"</h2>
    <p class="outcome">"This visit is under way. Starting over {from} {what_starting_over_does}"</p>
    <div class="dialog-buttons">
      <button class="ghost" on.click={on.close()}>"Cancel"</button>
      <button class="primary" on.click={start_over()}>"Start over"</button>
    </div>
  </dialog.Dialog>
}

pub view StartQuestion(on.answer, on.close) {
  fn start_now() {
    start.move_to(none)
    on.answer()
  }

  <dialog.Dialog aria-label="Old start" on.close={on.close()}>
    <h2>"Start from now?"</h2>
    <p class="old-hours">
      "This visit was set to start at {start.with_date()}, "
      "and to be done by {start.time_at(saved.estimate.schedule.minutes)}, which has passed."
    </p>
    if saved.is_under_way {
      <p class="muted">"Starting from now {what_starting_over_does}"</p>
    }
    <div class="dialog-buttons">
      <button class="ghost" on.click={on.close()}>"Cancel"</button>
      <button on.click={on.answer()}>"Keep the old start"</button>
      <button class="primary" on.click={start_now()}>"Start from now"</button>
    </div>
  </dialog.Dialog>
}
