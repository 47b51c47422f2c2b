// An estimate, arranged by time.
import ./bill { Bill, Line }
import ./booking { Booking, Span }
import ./estimate { Estimate }
import ./menu { Stage }
import ./pet { Pet }

pub data Appointment { bill: Bill, booking: Booking }

// Returns the pets in the order that they come back inside.
pub fn appointments(estimate: Estimate) -> List<Appointment> {
  bookings = estimate.schedule.bookings
  all = List.filled_by(bookings.size, i => Appointment {
    bill: estimate.bills[i],
    booking: bookings[i],
  })

  all.sorted_by(appointment => appointment.booking.back_at())
}

// One stage of one pet.
pub data Block { pet: Pet, stage: Stage, span: Span }

pub fn Appointment.blocks(self) -> List<Block> {
  all = Stage.all.map(stage => Block { pet: @bill.pet, stage, span: @booking.span(stage) })
  all.filter(block => not block.span.is_empty())
}

pub fn blocks(estimate: Estimate) -> List<Block> {
  appointments(estimate).flat_map(it => it.blocks()).sorted_by(block => block.span.from)
}

// One step of one pet.
pub data Task { pet: Pet, line: Line, span: Span }

pub fn Appointment.tasks(self) -> List<Task> {
  var found = List<Task>()
  for stage in Stage.all {
    var from = @booking.span(stage).from
    for line in @bill.lines_in(stage) {
      found.push(Task { pet: @bill.pet, line, span: Span { from, to: from + line.minutes } })
      from += line.minutes
    }
  }

  found
}

pub fn tasks(estimate: Estimate) -> List<Task> {
  appointments(estimate).flat_map(it => it.tasks()).sorted_by(it => it.span.from)
}

// A pet is indoors before its turn, and home after it.
pub type Place = indoors | busy(Stage) | waiting | home

pub fn Appointment.place_at(self, minute: Int) -> Place {
  if minute < @booking.prep_at { return :indoors }
  if minute >= @booking.back_at() { return :home }
  :busy(Stage.all.first_where(stage => @booking.is_in(stage, minute)) else return :waiting)
}

// A step is taken to use its water evenly.
pub fn Appointment.liters_used_by(self, minute: Int) -> Int {
  @tasks()
    .sum(it => it.line.liters * (minute - it.span.from).clamp(0, it.line.minutes) / it.line.minutes)
}

// Returns the first minute at which one pet is in the tub while another is in the dryer.
pub fn first_overlap(estimate: Estimate) -> Int? {
  bookings = estimate.schedule.bookings
  for minute in 0..estimate.schedule.minutes {
    is_bathing = bookings.any(it => it.is_in(:bath, minute))
    if is_bathing and bookings.any(it => it.is_in(:dryer, minute)) { return minute }
  }

  none
}
