import time { TimeOfDay }
import widgets/dialog
import ../clock
import ../saved

pub view StartTime() {
  fn change_start(to: TimeOfDay?) {
    clock.catch_up()
    if to is some(typed) and clock.is_fixed and clock.start_meant_by(typed) == clock.start {
      return
    }

    saved.start_over(to)
  }

  <div class="start-time">
    <label class="inline-field">
      "Start"
      <input type="time" value={clock.start_time} on.change={change_start(value)}/>
    </label>
    if clock.start_date is some(date) { <span class="badge warning start-date">{date}</span> }
    <button class="small" disabled={not clock.is_fixed} on.click={change_start(none)}>"Now"</button>
  </div>
}

pub view StartQuestion(on.answer, on.close) {
  fn start_now() {
    saved.start_over(none)
    on.answer()
  }

  <dialog.Dialog aria-label="Old start" on.close={on.close()}>
    <h2>"Start from now?"</h2>
    <p class="old-hours">
      "This visit was set to start at {clock.start_with_date()}, "
      "and to be done by {clock.time_at(saved.estimate.schedule.minutes)}, which has passed."
    </p>
    <div class="dialog-buttons">
      <button class="ghost" on.click={on.close()}>"Cancel"</button>
      <button on.click={on.answer()}>"Keep the old start"</button>
      <button class="primary" on.click={start_now()}>"Start from now"</button>
    </div>
  </dialog.Dialog>
}
