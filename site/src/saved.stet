// All that the groomer enters, which is kept in the browser, and the estimate that follows from it.
import storage
import widgets/toasts
import ./clock
import ./rules/example
import ./rules/offer
import ./rules/pet { Pet, Species }
import ./rules/revision { Pace, Refusal }
import ./rules/saves
import ./rules/van { Limits }
import ./rules/visit { Visit }
import ./rules/wall_clock { WallMinute }
import ./rules/workday { Setup, Workday }
import ./words

// The area :unsent outlasts a browser that's killed. Until the first change, the page carries on
// from what its earlier versions saved in :local.
live earlier = storage.slot("curbside", example.day(), from_text: saves.read)

live store = storage.slot("curbside", @earlier.value, from_text: saves.read, area: :unsent)

// Whatever stands in for an unreadable save may have an old level, so she has to give it again. A
// change that can't be saved leaves the store unreadable, but mustn't be doubted in its turn.
live is_standing_in = @store.is_unreadable and not @store.has_failed

pub live day = if @is_standing_in {
  Workday { ..@store.value, is_level_assumed: true }
} else {
  @store.value
}

// What a change may do depends on the present minute, so this reads the clock afresh.
fn change<R: Owned, E>(make_change: pure fn(edit Workday, WallMinute) -> R fails E) -> R fails E {
  clock.catch_up()
  (is_lost, now) = (@is_standing_in, clock.now)
  @store.change(it => {
    if is_lost { it.is_level_assumed = true }
    make_change(edit it, now)
  })
}

pub live house_number = @day.house_number
pub live visit = @day.visit

pub live is_example = @house_number == 0 and @visit.pets.any(pet => pet.id <= example.dogs.size)

pub live tank_now = @day.tank_at(clock.now)
pub live limits = @day.limits
pub live prices = @day.prices
pub live agreement = @day.agreement
pub live estimate = workday.estimate_for(@visit, @prices, @limits, @agreement)

// This counts minutes from the start, and is 0 unless the visit is under way.
pub live present = @day.present(clock.now)
pub live is_under_way = @day.is_under_way(clock.now)

pub live liters_due = @estimate.liters_due(@present)
pub live liters_drawn = @day.liters_drawn(clock.now)
pub live balance = @estimate.balance(@tank_now, @present)
pub live is_short = @balance is :short(_)

pub live owner_offer = offer.for_owner(@day, @estimate, clock.now)

task warn_of_a_lost_save {
  run while @store.is_unreadable or (@store.found is none and @earlier.is_unreadable)

  toasts.show(
    "What was saved here couldn't be read. Check the pets, prices and water before you quote.",
    kind: :error,
    duration: 0s,
  )
}

fn explain(refusal: Refusal) {
  toasts.show(words.reason(refusal), kind: :warning, duration: 10s)
}

// Returns none, and says why, if the change is refused.
fn change_visit<R: Owned>(make_change: pure fn(edit Visit) -> R) -> ignorable R? {
  change((it, now) => it.change_visit(now, make_change)) catch refusal {
    explain(refusal)
    return none
  }
}

// Returns the new pet's id, or none if the visit is full.
pub fn add_pet(species: Species) -> Int? { try change_visit(it => it.add(species)) }

pub fn change_pet(id: Int, make_change: pure fn(edit Pet)) {
  change_visit(it => it.change(id, make_change))
}

pub action remove_pet(id: Int) {
  overlap if running

  removed_at = @house_number
  some(some(pet)) = change_visit(it => it.remove(id)) else return
  if not await toasts.show_with_button("Removed {pet.title()}.", "Undo") { return }
  if @house_number != removed_at {
    toasts.show("{pet.title()} was at an earlier house.", kind: :warning)
  } else if change_visit(it => it.restore(pet)) == false {
    toasts.show("There's no room left for {pet.title()}.", kind: :warning)
  }
}

pub fn record_tap(pace: Pace) {
  change((it, now) => it.tap(pace, now)) catch refusal { explain(refusal) }
}

pub fn change_limits(make_change: pure fn(edit Limits)) {
  change_setup(it => make_change(edit it.limits)) catch refusal { explain(refusal) }
}

// Fails with a Refusal while the visit is under way.
pub fn change_setup(make_change: pure fn(edit Setup)) {
  change((it, now) => it.change_setup(now, make_change))
}

// Returns false if the entry is blank or out of range. Part of a liter is rounded down, since
// refusing it would leave the old level to be quoted by.
pub fn set_water(liters: F64?) -> ignorable Bool {
  if liters?.floor().to_int() is some(whole) and change((it, now) => it.give_level(whole, now)) {
    return true
  }

  toasts.show("The tank holds from 0 to {@tank_now.capacity} L.", kind: :warning)
  false
}

pub fn fill_tank() { set_water(F64(@tank_now.capacity)) }

// These three make or end an agreement. A view goes through start.stet, so that the start follows.
pub fn go_ahead(start: WallMinute) { change((it, _) => it.go_ahead(start)) }

pub fn start_over() { change((it, _) => it.start_over()) }

// Returns false if another tab has already left that house.
pub fn leave_house(number: Int, was_done: Bool) -> Bool {
  change((it, now) => it.leave_house(number, was_done, now))
}
