import widgets/dialog
import ../clock
import ../saved

pub view StartTime() {
  <div class="start-time">
    <label class="inline-field">
      "Start"
      <input type="time" value={clock.start_time} on.change={clock.fix_start(value)}/>
    </label>
    if clock.start_date is some(date) { <span class="badge warning start-date">{date}</span> }
    <button class="small" disabled={not clock.is_fixed} on.click={clock.start_now()}>"Now"</button>
  </div>
}

pub view StartQuestion(on.answer, on.close) {
  fn start_now() {
    clock.start_now()
    on.answer()
  }

  <dialog.Dialog aria-label="Old start" on.close={on.close()}>
    <h2>"Start from now?"</h2>
    <p class="old-hours">
      "This visit was set to start at {clock.start_with_date()}, "
      "and to be done by {clock.time_at(saved.estimate.schedule.minutes)}, which has passed."
    </p>
    <div class="dialog-buttons">
      <button class="ghost" on.click={on.close()}>"Cancel"</button>
      <button on.click={on.answer()}>"Keep the old start"</button>
      <button class="primary" on.click={start_now()}>"Start from now"</button>
    </div>
  </dialog.Dialog>
}
