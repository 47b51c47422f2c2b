// What the owner sees. It's drawn from an Offer, so it can't be shown without the water for it.
import icons { Icon }
import widgets/dialog
import widgets/toasts
import ../clock
import ../rules/agenda { Appointment }
import ../rules/estimate { Quote }
import ../rules/menu { Service }
import ../rules/offer { Offer }
import ../rules/pet { Pet }
import ../rules/prices
import ../words { money }
import ./portrait { Portrait }

pub view OwnerQuote(offer: Offer, on.close) {
  // Once the times are promised, they mustn't drift with the clock.
  fn go_ahead() {
    clock.keep_start()
    on.close()
  }

  quote = offer.quote

  <dialog.Dialog class="quote" aria-label="Your quote" on.close={on.close()}>
    <div class="heading">
      <hgroup>
        <h2>"Your quote"</h2>
        <p class="hours">
          "From {clock.start_with_date()}, and all done by {clock.time_at(quote.estimate.schedule.minutes)}"
        </p>
      </hgroup>
      <button class="ghost icon" aria-label="Close" on.click={on.close()}>
        <Icon name={icons.x}/>
      </button>
    </div>
    <div class="tickets">
      for appointment in agenda.appointments(quote.estimate) key appointment.bill.pet.id {
        <Ticket appointment={appointment}/>
      }
    </div>
    <Sum quote={quote}/>
    <div class="dialog-buttons">
      <button on.click={copy_message(quote)}>
        <Icon name={icons.message_square}/>"Copy as text"
      </button>
      <button class="wide-only" on.click={Window.print()}>
        <Icon name={icons.printer}/>"Print"
      </button>
      <button class="primary" on.click={go_ahead()}>"Go ahead at {clock.time_at(0)}"</button>
    </div>
  </dialog.Dialog>
}

view Ticket(appointment: Appointment) {
  bill = appointment.bill

  <article class="ticket">
    <div class="picture"><Portrait pet={bill.pet}/></div>
    <h3>{bill.pet.title()}</h3>
    <p class="price">{money(bill.dollars())}</p>
    <p class="back">
      "Back inside at " <strong>{clock.time_at(appointment.booking.back_at())}</strong>
    </p>
    <details>
      <summary>{treatments(bill.pet)}</summary>
      for line in bill.lines.filter(it => prices.has_price(it.step)) {
        <p class="item"><span>"{line.step.label} "</span>{money(line.dollars)}</p>
      }
    </details>
  </article>
}

view Sum(quote: Quote) {
  saving = quote.estimate.dollars_saved()

  <div class="sum">
    <p class="item"><span>"Call-out "</span>{money(quote.estimate.call_out)}</p>
    <p class="item total"><span>"Total "</span>{money(quote.estimate.dollars())}</p>
    if saving > 0 {
      <p class="success">
        "Steps that services share are charged once, which saves you {money(saving)}."
      </p>
    }
  </div>
}

fn treatments(pet: Pet) -> Text {
  var labels = Service.all.filter(it => pet.services.has(it)).map(it => it.label)
  if pet.mats != :clear { labels.push("Mat removal") }
  if pet.needs(:hand_dry) { labels.push("Dried by hand") }
  labels.join(", ")
}

action copy_message(quote: Quote) {
  skip if running

  if await Clipboard.write(message(quote)) {
    toasts.show("Copied, and ready to paste into a message.", kind: :success)
  } else {
    toasts.show("This browser wouldn't copy it.", kind: :error)
  }
}

fn message(quote: Quote) -> Text {
  var text = "Your grooming quote, starting at {clock.start_with_date()}\n"
  for Appointment { bill, booking } in agenda.appointments(quote.estimate) {
    text.add("{bill.pet.title()} ({treatments(bill.pet)}): {money(bill.dollars())}, ")
    text.add("back inside at {clock.time_at(booking.back_at())}\n")
  }

  text + "Call-out: {money(quote.estimate.call_out)}\nTotal: {money(quote.estimate.dollars())}"
}
