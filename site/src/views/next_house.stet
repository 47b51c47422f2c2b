// Ends a visit, and carries what's left in the tank on to the next one.
import icons { Icon }
import widgets/dialog
import widgets/toasts
import ../playback
import ../saved
import ../start

pub view NextHouseButton() {
  var is_asking = false

  <button class="ghost" disabled={saved.visit.pets.is_empty()} on.click={@is_asking = true}>
    <Icon name={icons.truck}/>"Next house"
  </button>
  if @is_asking { <Question on.close={@is_asking = false}/> }
}

view Question(on.close) {
  // This keeps its first value, even if another tab moves on.
  var asked_at = saved.house_number

  fn leave(was_done: Bool) {
    if start.leave_house(@asked_at, was_done) {
      playback.reset()
    } else {
      toasts.show("Another tab had already moved on, so nothing was changed.", kind: :warning)
    }

    on.close()
  }

  if_done = saved.estimate.tank_if_done(saved.tank_now, saved.present)

  <dialog.Dialog aria-label="Next house" on.close={on.close()}>
    <h2>"On to the next house?"</h2>
    <p class="outcome">
      "This clears the pets. "
      if if_done is some(left) {
        used = if saved.is_short { "all the water" } else { "{saved.estimate.liters()} L" }
        "If the visit was done, it used {used}, which leaves {left.remaining} L."
        if saved.is_short { " If you topped up, correct the level afterward." }
      } else {
        "The tank didn't have the water for this visit, so if you did it, correct the level afterward."
      }
      if saved.liters_drawn > 0 { " Just clearing the pets puts back {saved.liters_drawn} L." }
    </p>
    <div class="dialog-buttons">
      <button class="ghost" on.click={on.close()}>"Stay here"</button>
      <button on.click={leave(false)}>"Just clear the pets"</button>
      if if_done is not none {
        <button class="primary" on.click={leave(true)}>"Visit done"</button>
      }
    </div>
  </dialog.Dialog>
}
