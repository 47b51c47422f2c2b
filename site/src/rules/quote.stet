// An offer as the owner reads it, beside what was agreed. The screen and the copied text both show
// just this.
import ./agenda { Appointment }
import ./agreement { Promise, Terms }
import ./bill { Line }
import ./menu { Step }
import ./offer { Offer }
import ./pet { Pet }
import ./prices

// A price or a minute of the visit. `was` is none unless another figure was agreed.
pub data Figure { value: Int, was: Int? }

// One step that has a price.
pub data Item { key step: Step, dollars: Figure }

pub data Ticket { pet: Pet, is_new: Bool, dollars: Figure, back_at: Figure, items: List<Item> }

// The tickets are in the order that the pets come back. `dropped` has the names of the pets that
// were agreed, and have been removed or skipped since.
pub type Quote {
  pub readonly tickets: List<Ticket>,
  pub readonly dropped: List<Text>,
  pub readonly call_out: Figure,
  pub readonly total: Figure,
  pub readonly dollars_saved: Int,
  pub readonly ends_at: Figure,
}

// `agreed` is none until she has gone ahead.
pub fn Quote.new(offer: Offer, agreed: Terms?) -> Quote {
  // The figures are the offer's own.
  claim result.call_out.value == offer.estimate.call_out
  claim result.total.value == offer.estimate.dollars()
  claim result.ends_at.value == offer.estimate.schedule.minutes
  claim if agenda.appointments(offer.estimate) returns listed {
    result.tickets.size == listed.size
      and every i, ticket in result.tickets { is_for(ticket, listed[i]) }
  }

  estimate = offer.estimate
  Quote {
    tickets: agenda.appointments(estimate).map(appointment => ticket_for(appointment, agreed)),
    dropped: agreed?.dropped_from(estimate).map(promise => promise.name) else [],
    call_out: compared(estimate.call_out, agreed?.call_out),
    total: compared(estimate.dollars(), agreed?.dollars),
    dollars_saved: estimate.dollars_saved(),
    ends_at: compared(estimate.schedule.minutes, agreed?.minutes),
  }
}

spec fn is_for(ticket: Ticket, appointment: Appointment) -> Bool {
  ticket.pet == appointment.bill.pet
    and ticket.dollars.value == appointment.bill.dollars()
    and ticket.back_at.value == appointment.booking.back_at()
}

fn ticket_for(appointment: Appointment, agreed: Terms?) -> Ticket {
  claim is_for(result, appointment)

  bill = appointment.bill
  promise = agreed?.promise_for(bill.pet.id)
  Ticket {
    pet: bill.pet,
    is_new: agreed is not none and promise is none,
    dollars: compared(bill.dollars(), promise?.dollars),
    back_at: compared(appointment.booking.back_at(), promise?.back_at),
    items: bill.lines
      .filter(line => prices.has_price(line.step))
      .map(line => item_for(line, promise)),
  }
}

fn item_for(line: Line, promise: Promise?) -> Item {
  Item { step: line.step, dollars: compared(line.dollars, promise?.step_dollars.get(line.step)) }
}

fn compared(value: Int, agreed: Int?) -> Figure {
  Figure { value, was: if agreed == value { none } else { agreed } }
}
