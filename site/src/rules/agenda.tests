import ./prices { PriceList }
import ./van { Limits }

type FewPets = List<Pet> where it.size <= 4

fn estimate_for(given: [Pet], limits: Limits) -> Estimate {
  Estimate(List.filled_by(given.size, id => Pet { ..given[id], id }), PriceList {}, limits)
}

test "no two steps on the run sheet compete, and none is left off" (pets: FewPets, limits: Limits) {
  estimate = estimate_for(pets, limits)
  sheet = tasks(estimate)
  for bill in estimate.bills {
    expect sheet.filter(it => it.pet == bill.pet).map(it => it.line) == bill.lines
  }

  for at, later in sheet {
    for earlier in sheet[..at].filter(it => it.span.to > later.span.from) {
      expect earlier.pet != later.pet
      expect (earlier.line.step == :dry) != (later.line.step == :dry)
    }
  }

  expect (sheet.last()?.span.to else 0) == estimate.schedule.minutes
}

// This follows the dryer from minute to minute. It keeps its pet until her hands are free.
fn dryer_model(all: [Appointment], minutes: Int) -> List<Int?> {
  var occupants = List<Int?>(), inside: Int? = none, held_before: Int? = none
  for minute in 0..minutes {
    held = all.find_where(it => [Stage.prep, :bath, :finish].any(s => it.booking.is_in(s, minute)))
    if held is none or held != held_before { inside = none }
    if all.find_where(it => it.booking.is_in(:dryer, minute)) is some(drying) { inside = drying }
    occupants.push(inside)
    held_before = held
  }

  occupants
}

test "the picture's dryer holds the pet that a plain model does" (pets: FewPets, limits: Limits) {
  estimate = estimate_for(pets, limits)
  all = appointments(estimate)
  for minute, inside in dryer_model(all, estimate.schedule.minutes) {
    for i, pet in all {
      expect (pet.place_at(minute, all) is :busy(:dryer) | :dry) == (inside == i)
    }
  }
}

test "overlapping saves what one pet at a time would add" (pets: FewPets, limits: Limits) {
  estimate = estimate_for(pets, limits)
  one_at_a_time = estimate.schedule.bookings.sum(booking => booking.job.minutes())
  expect estimate.minutes_saved() == one_at_a_time - estimate.schedule.minutes
}
