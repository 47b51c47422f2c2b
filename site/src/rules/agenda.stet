// An estimate, arranged by time.
import ./bill { Bill }
import ./booking { Booking, Span }
import ./estimate { Estimate }
import ./menu { Stage }
import ./pet { Pet }

pub data Appointment { bill: Bill, booking: Booking }

// Returns the pets in the order that they come back inside.
pub fn appointments(estimate: Estimate) -> List<Appointment> {
  bookings = estimate.schedule.bookings
  all = List.filled_by(bookings.size, i => Appointment {
    bill: estimate.bills[i],
    booking: bookings[i],
  })

  all.sorted_by(appointment => appointment.booking.back_at())
}

// One stage of one pet.
pub data Block { pet: Pet, stage: Stage, span: Span }

pub fn Appointment.blocks(self) -> List<Block> {
  all = Stage.all.map(stage => Block { pet: @bill.pet, stage, span: @booking.span(stage) })
  all.filter(block => not block.span.is_empty())
}

pub fn blocks(estimate: Estimate) -> List<Block> {
  appointments(estimate).flat_map(it => it.blocks()).sorted_by(block => block.span.from)
}
