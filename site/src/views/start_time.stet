import locale
import time { TimeOfDay }
import widgets/dialog
import ../clock
import ../saved
import ../start

pub view StartTime() {
  var is_asking = false

  // A time that she's typing or is being asked about, which isn't the start yet.
  var typed: TimeOfDay? = none

  // A browser reports a change at each key that alters the time, and at no other. So the field's
  // time counts once she has finished, whatever was reported on the way.
  var is_typing = false

  fn start_typing() {
    @is_typing = true
    if @typed is none { @typed = start.time_shown }
  }

  fn stop_typing() {
    if @is_typing { Window.report_change("start") }
    @is_typing = false
  }

  fn change_start(to: TimeOfDay?) {
    clock.catch_up()
    if saved.is_under_way {
      @typed = to
      @is_asking = true
    } else if to is some(time) {
      start.enter(time)
    } else {
      start.move_to(none)
    }
  }

  fn close() {
    @is_asking = false
    @typed = none
  }

  // Another tab may start over or move on, and then the question is about a visit that's gone.
  task withdraw {
    restart on saved.house_number, saved.agreement?.start

    close()
  }

  <div class="start-time">
    // The label hears every change, and the field only those to a whole time.
    <label
      class="inline-field"
      on.keydown={if edits_a_time(event) { start_typing() }}
      on.keyup.enter={stop_typing()}
      on.focusout={stop_typing()}
      on.change={if not @is_typing and not @is_asking { @typed = none }}
    >
      "Start"
      <input
        id="start"
        type="time"
        value={@typed else start.time_shown}
        on.change={if @is_typing { @typed = value } else { change_start(value) }}
      />
    </label>
    if start.date is some(date) { <span class="badge warning start-date">{date}</span> }
    <button
      class="small"
      disabled={not start.is_fixed and @typed is none}
      on.click={change_start(none)}
    >
      "Now"
    </button>
  </div>
  if @is_asking { <StartOverQuestion at={@typed} on.close={close()}/> }
}

// The other keys move between the time's parts, open the picker, or are shortcuts.
fn edits_a_time(event: KeyEvent) -> Bool {
  match event.key {
    "ArrowUp" | "Backspace" | "Delete" => true
    "ArrowDown" => not event.alt
    " " => false
    key => key.char_count() == 1 and not event.ctrl and not event.meta
  }
}

const what_starting_over_does = "means that the work wasn't done. The pets stay, the water goes back, and what was agreed is forgotten."

view StartOverQuestion(at: TimeOfDay?, on.close) {
  fn start_over() {
    start.move_to(at)
    on.close()
  }

  from = if at is some(time) { "at {locale.time(time)}" } else { "from now" }

  <dialog.Dialog aria-label="Visit under way" on.close={on.close()}>
    <h2>"Start over?"</h2>
    <p class="outcome">"This visit is under way. Starting over {from} {what_starting_over_does}"</p>
    <div class="dialog-buttons">
      <button class="ghost" on.click={on.close()}>"Cancel"</button>
      <button class="primary" on.click={start_over()}>"Start over"</button>
    </div>
  </dialog.Dialog>
}

pub view StartQuestion(on.answer, on.close) {
  fn start_now() {
    start.move_to(none)
    on.answer()
  }

  <dialog.Dialog aria-label="Old start" on.close={on.close()}>
    <h2>"Start from now?"</h2>
    <p class="old-hours">
      "This visit was set to start at {start.with_date()}, "
      "and to be done by {start.time_at(saved.estimate.schedule.minutes)}, which has passed."
    </p>
    if saved.is_under_way {
      <p class="muted">"Starting from now {what_starting_over_does}"</p>
    }
    <div class="dialog-buttons">
      <button class="ghost" on.click={on.close()}>"Cancel"</button>
      <button on.click={on.answer()}>"Keep the old start"</button>
      <button class="primary" on.click={start_now()}>"Start from now"</button>
    </div>
  </dialog.Dialog>
}
