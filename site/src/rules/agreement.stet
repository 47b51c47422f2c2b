// What Go ahead records, so that the page can follow the visit and say what has changed.
import json { Json }
import ./bill { Bill, Adjustment }
import ./booking { Booking }
import ./estimate { Estimate }
import ./menu { Step }
import ./wall_clock { WallMinute }

// `bookings` is the plan that she's following, which is saved because it depends on when each
// change was made. `changed_at` is the minute of the visit at which she made the last one, and
// `level_given_at` the minute at which she last gave the tank's level. `bookings_before_taps` is
// the plan from before her first tap on the last adjustment's step. It's forgotten if a change to
// the pets moves anything.
pub data Agreement {
  start: WallMinute,
  terms: Terms,
  bookings: List<Booking>,
  adjustments: List<Adjustment> = [],
  changed_at: Size = 0,
  level_given_at: Size = 0,
  bookings_before_taps: List<Booking>? = none,
} where level_given_at <= changed_at

// The figures on the quote that the owner agreed to.
pub data Terms { promises: List<Promise>, call_out: Int, dollars: Int, minutes: Size }

pub data Promise {
  key pet_id: Int,
  name: Text,
  dollars: Int,
  step_dollars: Map<Step, Size>,
  back_at: Int,
}

pub Agreement is Json { adjustments as "delays" }
pub Terms is Json
pub Promise is Json

// Returns how many minutes into the visit it is, which is 0 until it's under way. A clock that's
// put back can't reopen what was over at her last change.
pub fn Agreement.present(self, now: WallMinute) -> Size { max(now - @start, Int(@changed_at)) }

// Returns the agreement with the plan that she follows from this minute of the visit on.
pub fn Agreement.following(self, bookings: [Booking], present: Size) -> Agreement {
  require present >= @changed_at

  bookings_before_taps = if bookings == @bookings { @bookings_before_taps } else { none }
  Agreement { ..self, bookings, changed_at: present, bookings_before_taps }
}

pub fn Terms.of_estimate(estimate: Estimate) -> Terms {
  claim result.dollars == estimate.dollars() and result.call_out == estimate.call_out
  claim result.minutes == estimate.schedule.minutes and result.promises.size == estimate.bills.size
  claim every i, promise in result.promises {
    promise.pet_id == estimate.bills[i].pet.id
      and promise.dollars == estimate.bills[i].dollars()
      and promise.back_at == estimate.schedule.bookings[i].back_at()
  }

  (bills, schedule) = (estimate.bills, estimate.schedule)
  Terms {
    promises: List.filled_by(bills.size, i => promise_of(bills[i], schedule.bookings[i])),
    call_out: estimate.call_out,
    dollars: estimate.dollars(),
    minutes: schedule.minutes,
  }
}

fn promise_of(bill: Bill, booking: Booking) -> Promise {
  Promise {
    pet_id: bill.pet.id,
    name: bill.pet.title(),
    dollars: bill.dollars(),
    step_dollars: Map.of(bill.lines, line => (line.step, line.dollars)),
    back_at: booking.back_at(),
  }
}

// Returns none for a pet that's new.
pub fn Terms.promise_for(self, pet_id: Int) -> Promise? {
  claim match result {
    some(promise) => promise.pet_id == pet_id and @promises.has(promise)
    none => every promise in @promises { promise.pet_id != pet_id }
  }

  @promises.first_where(promise => promise.pet_id == pet_id)
}

// Returns the pets that were agreed, and have been removed or skipped since.
pub fn Terms.dropped_from(self, estimate: Estimate) -> List<Promise> {
  claim every promise in result { @promises.has(promise) }
  claim every promise in @promises {
    result.has(promise) == every bill in estimate.bills { bill.pet.id != promise.pet_id }
  }

  @promises.filter(promise => not estimate.bills.any(bill => bill.pet.id == promise.pet_id))
}
