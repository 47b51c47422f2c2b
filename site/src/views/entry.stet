// Fields that report each entry once she has finished it, which a browser's own don't.
import time { TimeOfDay }

// Wraps a field, so that its `on.change` hears every entry. A browser reports no change if she
// types what was there, or what it last reported.
pub view Entry(id: HtmlName, children: view()) {
  var is_typing = false

  <Finish
    id={id}
    is_typing={edit @is_typing}
    on.input={@is_typing = true}
    on.change={@is_typing = false}
  >
    children()
  </Finish>
}

// A field that shows `time`, and calls `on.enter` with each whole time that she finishes typing, or
// picks. Until then, what she has typed is in `draft`, so the field holds still if `time` moves.
//
// A browser reports a change at each key that alters the time, and at no other. So it's the keys
// that tell when she's typing.
pub view TimeField(id: HtmlName, time: TimeOfDay, edit draft: TimeOfDay?, on.enter: TimeOfDay) {
  var is_typing = false

  fn start_typing() {
    @is_typing = true
    if @draft is none { @draft = time }
  }

  // The wrapper hears every change, and the field only those to a whole time.
  <Finish
    id={id}
    is_typing={edit @is_typing}
    on.keydown={if edits_a_time(event) { start_typing() }}
    on.change={if not @is_typing { @draft = none }}
  >
    <input
      type="time"
      value={@draft else time}
      on.change={if @is_typing { @draft = value } else { on.enter(value) }}
    />
  </Finish>
}

// The other keys move between the time's parts, open the picker, or are shortcuts.
fn edits_a_time(event: KeyEvent) -> Bool {
  match event.key {
    "ArrowUp" | "Backspace" | "Delete" => true
    "ArrowDown" => not event.alt
    " " => false
    key => key.char_count() == 1 and not event.ctrl and not event.meta
  }
}

// Ends her typing at Enter or as she leaves the field inside, and has that field report a change.
//
// So the field's own text is still what's accepted or refused. That also ends the edit, during
// which the page holds back any new value. The field can't have these handlers itself, since it
// goes back to its value after each of its own.
view Finish(id: HtmlName, edit is_typing: Bool, children: view(), ...span) {
  fn finish() {
    if @is_typing { Window.report_change(id) }
    @is_typing = false
  }

  <span id={id} style.display="contents" on.keyup.enter={finish()} on.focusout={finish()} ...>
    children()
  </span>
}
