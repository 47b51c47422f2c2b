// What the owner sees. It's drawn from an Offer, so it can't be shown without the water for it.
import icons { Icon }
import widgets/dialog
import widgets/toasts
import ../rules/agenda { Appointment }
import ../rules/agreement { Terms }
import ../rules/estimate { Estimate }
import ../rules/menu { Service }
import ../rules/offer { Offer }
import ../rules/pet { Pet }
import ../rules/prices
import ../saved
import ../start
import ../words { money }
import ./portrait { Portrait }

// `agreed` is none until she has gone ahead.
pub view OwnerQuote(offer: Offer, agreed: Terms?, on.close) {
  fn go_ahead() {
    start.go_ahead()
    on.close()
  }

  estimate = offer.estimate
  minutes = estimate.schedule.minutes

  <dialog.Dialog class="quote" aria-label="Your quote" on.close={on.close()}>
    <div class="heading">
      <hgroup>
        <h2>"Your quote"</h2>
        <p class="hours">
          "From {start.with_date()}, and all done by {start.time_at(minutes)}"
          <Was words={old_time(minutes, agreed?.minutes)}/>
        </p>
      </hgroup>
      <button class="ghost icon" aria-label="Close" on.click={on.close()}>
        <Icon name={icons.x}/>
      </button>
    </div>
    <div class="tickets">
      for appointment in agenda.appointments(estimate) key appointment.bill.pet.id {
        <Ticket appointment={appointment} agreed={agreed}/>
      }
    </div>
    if dropped(estimate, agreed) is some(line) { <p class="dropped">{line}</p> }
    <Sum estimate={estimate} agreed={agreed}/>
    <div class="dialog-buttons">
      <button on.click={copy_message(estimate, agreed)}>
        <Icon name={icons.message_square}/>"Copy as text"
      </button>
      <button class="wide-only" on.click={Window.print()}>
        <Icon name={icons.printer}/>"Print"
      </button>
      <button class="primary" on.click={go_ahead()}>
        if saved.is_under_way { "Go ahead" } else { "Go ahead at {start.time_at(0)}" }
      </button>
    </div>
  </dialog.Dialog>
}

view Ticket(appointment: Appointment, agreed: Terms?) {
  (bill, back_at) = (appointment.bill, appointment.booking.back_at())
  promise = agreed?.promise_for(bill.pet.id)

  <article class="ticket">
    <div class="picture"><Portrait pet={bill.pet}/></div>
    <h3>
      {bill.pet.title()}
      if agreed is not none and promise is none { " " <span class="badge warning">"New"</span> }
    </h3>
    <p class="price"><Price dollars={bill.dollars()} agreed={promise?.dollars}/></p>
    <p class="back">
      "Back inside at " <strong>{start.time_at(back_at)}</strong>
      <Was words={old_time(back_at, promise?.back_at)}/>
    </p>
    <details>
      <summary>{treatments(bill.pet)}</summary>
      for line in bill.lines.filter(it => prices.has_price(it.step)) {
        <p class="item">
          <span>"{line.step.label} "</span>
          <Price dollars={line.dollars} agreed={promise?.step_dollars.get(line.step)}/>
        </p>
      }
    </details>
  </article>
}

view Sum(estimate: Estimate, agreed: Terms?) {
  saving = estimate.dollars_saved()

  <div class="sum">
    <p class="item">
      <span>"Call-out "</span><Price dollars={estimate.call_out} agreed={agreed?.call_out}/>
    </p>
    <p class="item total">
      <span>"Total "</span><Price dollars={estimate.dollars()} agreed={agreed?.dollars}/>
    </p>
    if saving > 0 {
      <p class="success">
        "Steps that services share are charged once, which saves you {money(saving)}."
      </p>
    }
  </div>
}

view Price(dollars: Int, agreed: Int?) {
  <span class="amount">{money(dollars)}<Was words={old_price(dollars, agreed)}/></span>
}

view Was(words: Str) {
  if not words.is_empty() { " " <small class="was">{words.trim()}</small> }
}

// These two return what follows a figure, which is nothing unless another was agreed.
fn old_price(dollars: Int, agreed: Int?) -> Text {
  if agreed is some(was) and was != dollars { " (was {money(was)})" } else { "" }
}

fn old_time(minute: Int, agreed: Int?) -> Text {
  if agreed is some(was) and was != minute { " (was {start.time_at(was)})" } else { "" }
}

fn dropped(estimate: Estimate, agreed: Terms?) -> Text? {
  names = (try agreed).dropped_from(estimate).map(promise => promise.name)
  if names.is_empty() { none } else { "Dropped: {names.join(", ")}" }
}

fn treatments(pet: Pet) -> Text {
  var labels = Service.all.filter(it => pet.services.has(it)).map(it => it.label)
  if pet.mats != :clear { labels.push("Mat removal") }
  if pet.needs(:hand_dry) { labels.push("Dried by hand") }
  labels.join(", ")
}

action copy_message(estimate: Estimate, agreed: Terms?) {
  skip if running

  if await Clipboard.write(message(estimate, agreed)) {
    toasts.show("Copied, and ready to paste into a message.", kind: :success)
  } else {
    toasts.show("This browser wouldn't copy it.", kind: :error)
  }
}

fn message(estimate: Estimate, agreed: Terms?) -> Text {
  var lines: List<Text> = ["Your grooming quote, starting at {start.with_date()}"]
  for Appointment { bill, booking } in agenda.appointments(estimate) {
    promise = agreed?.promise_for(bill.pet.id)
    price = money(bill.dollars()) + old_price(bill.dollars(), promise?.dollars)
    back = start.time_at(booking.back_at()) + old_time(booking.back_at(), promise?.back_at)
    mark = if agreed is not none and promise is none { "New: " } else { "" }
    lines.push("{mark}{bill.pet.title()} ({treatments(bill.pet)}): {price}, back inside at {back}")
  }

  if dropped(estimate, agreed) is some(line) { lines.push(line) }
  (call_out, total) = (estimate.call_out, estimate.dollars())
  lines.push("Call-out: {money(call_out)}{old_price(call_out, agreed?.call_out)}")
  lines.push("Total: {money(total)}{old_price(total, agreed?.dollars)}")

  // The message has no line for the end unless that has moved.
  old_end = old_time(estimate.schedule.minutes, agreed?.minutes)
  if not old_end.is_empty() {
    lines.push("All done by {start.time_at(estimate.schedule.minutes)}{old_end}")
  }

  lines.join("\n")
}
