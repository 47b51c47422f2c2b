// What the owner sees. A Quote is made from an Offer, so it can't be shown without the water for
// it.
import icons { Icon }
import widgets/dialog
import widgets/toasts
import ../rules/menu { Service }
import ../rules/pet { Pet }
import ../rules/quote { Figure, Quote, Ticket }
import ../saved
import ../start
import ../words { money }
import ./portrait { Portrait }

pub view OwnerQuote(quote: Quote, on.close) {
  fn go_ahead() {
    start.go_ahead()
    on.close()
  }

  <dialog.Dialog class="quote" aria-label="Your quote" on.close={on.close()}>
    <div class="heading">
      <hgroup>
        <h2>"Your quote"</h2>
        <p class="hours">
          "From {start.with_date()}, and all done by {start.time_at(quote.ends_at.value)}"
          <Was note={old_time(quote.ends_at)}/>
        </p>
      </hgroup>
      <button class="ghost icon" aria-label="Close" on.click={on.close()}>
        <Icon name={icons.x}/>
      </button>
    </div>
    <div class="tickets">
      for ticket in quote.tickets key ticket.pet.id { <PetTicket ticket={ticket}/> }
    </div>
    if dropped(quote) is some(line) { <p class="dropped">{line}</p> }
    <Sum quote={quote}/>
    <div class="dialog-buttons">
      <button on.click={copy_message(quote)}>
        <Icon name={icons.message_square}/>"Copy as text"
      </button>
      <button class="wide-only" on.click={Window.print()}>
        <Icon name={icons.printer}/>"Print"
      </button>
      <button class="primary" on.click={go_ahead()}>
        if saved.is_under_way { "Go ahead" } else { "Go ahead at {start.time_at(0)}" }
      </button>
    </div>
  </dialog.Dialog>
}

view PetTicket(ticket: Ticket) {
  <article class="ticket">
    <div class="picture"><Portrait pet={ticket.pet}/></div>
    <h3>
      {ticket.pet.title()}
      if ticket.is_new { " " <span class="badge warning">"New"</span> }
    </h3>
    <p class="price"><Price dollars={ticket.dollars}/></p>
    <p class="back">
      "Back inside at " <strong>{start.time_at(ticket.back_at.value)}</strong>
      <Was note={old_time(ticket.back_at)}/>
    </p>
    <details>
      <summary>{treatments(ticket.pet)}</summary>
      for item in ticket.items {
        <p class="item"><span>"{item.step.label} "</span><Price dollars={item.dollars}/></p>
      }
    </details>
  </article>
}

view Sum(quote: Quote) {
  <div class="sum">
    <p class="item"><span>"Call-out "</span><Price dollars={quote.call_out}/></p>
    <p class="item total"><span>"Total "</span><Price dollars={quote.total}/></p>
    if quote.dollars_saved > 0 {
      <p class="success">
        "Steps that services share are charged once, which saves you {money(quote.dollars_saved)}."
      </p>
    }
  </div>
}

view Price(dollars: Figure) {
  <span class="amount">{money(dollars.value)}<Was note={old_price(dollars)}/></span>
}

view Was(note: Text?) {
  if note is some(text) { " " <small class="was">{text}</small> }
}

fn old_price(dollars: Figure) -> Text? { "(was {money(try dollars.was)})" }

fn old_time(minute: Figure) -> Text? { "(was {start.time_at(try minute.was)})" }

fn dropped(quote: Quote) -> Text? {
  if quote.dropped.is_empty() { none } else { "Dropped: {quote.dropped.join(", ")}" }
}

fn treatments(pet: Pet) -> Text {
  var labels = Service.all.filter(it => pet.services.has(it)).map(it => it.label)
  if pet.mats != :clear { labels.push("Mat removal") }
  if pet.needs(:hand_dry) { labels.push("Dried by hand") }
  labels.join(", ")
}

action copy_message(quote: Quote) {
  skip if running

  if await Clipboard.write(message(quote)) {
    toasts.show("Copied, and ready to paste into a message.", kind: :success)
  } else {
    toasts.show("This browser wouldn't copy it.", kind: :error)
  }
}

fn message(quote: Quote) -> Text {
  var lines: List<Text> = ["Your grooming quote, starting at {start.with_date()}"]
  for ticket in quote.tickets {
    mark = if ticket.is_new { "New: " } else { "" }
    pet = "{ticket.pet.title()} ({treatments(ticket.pet)})"
    (price, back) = (price_text(ticket.dollars), time_text(ticket.back_at))
    lines.push("{mark}{pet}: {price}, back inside at {back}")
  }

  if dropped(quote) is some(line) { lines.push(line) }
  lines.push("Call-out: {price_text(quote.call_out)}")
  lines.push("Total: {price_text(quote.total)}")

  // The message has no line for the end unless that has moved.
  if quote.ends_at.was is not none { lines.push("All done by {time_text(quote.ends_at)}") }
  lines.join("\n")
}

fn price_text(dollars: Figure) -> Text { with_note(money(dollars.value), old_price(dollars)) }

fn time_text(minute: Figure) -> Text { with_note(start.time_at(minute.value), old_time(minute)) }

fn with_note(figure: Str, note: Text?) -> Text {
  if note is some(text) { "{figure} {text}" } else { figure }
}
