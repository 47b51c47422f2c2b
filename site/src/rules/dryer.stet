// The dryer's rules, as someone would see them who watched the van's picture.
import ./agenda { Appointment }
import ./bill { stage_minutes }
import ./booking { can_share }
import ./van { Limits }

// This is true of any estimate's pets, as `agenda.appointments` claims.
spec fn get_along(all: [Appointment], limits: Limits) -> Bool {
  every later in 0..all.size {
    every earlier in 0..later { can_share(all[earlier].booking, all[later].booking, limits) }
  }
}

spec fn is_in_dryer(pet: Appointment, minute: Int, all: [Appointment]) -> Bool {
  pet.place_at(minute, all) is :busy(:dryer) | :dry
}

spec fn is_in_her_hands(pet: Appointment, minute: Int) -> Bool {
  pet.booking.is_in(:prep, minute)
    or pet.booking.is_in(:bath, minute)
    or pet.booking.is_in(:finish, minute)
}

// She doesn't let go of a pet between this minute and the next.
spec fn keeps_hold(all: [Appointment], minute: Int) -> Bool {
  any pet in all {
    is_in_her_hands(pet, minute) and is_in_her_hands(pet, minute + 1)
  }
}

pub proof fn no_pet_lets_itself_out(all: [Appointment], limits: Limits, pet: Size, minute: Size) {
  require get_along(all, limits) and pet < all.size
  require is_in_dryer(all[pet], minute, all) and keeps_hold(all, minute)
  claim is_in_dryer(all[pet], minute + 1, all)

  drying_is_between_other_work(all[pet])
  spec done_at = all[pet].booking.span(:dryer).to

  // She has one pet at a time, so it's the same one that she has had since the dryer stopped.
  prove every i in 0..all.size {
    every j in 0..all.size {
      every at: Int {
        i == j or not (is_in_her_hands(all[i], at) and is_in_her_hands(all[j], at))
      }
    }
  }

  prove if minute + 1 >= done_at {
    any i in 0..all.size {
      i != pet and every at in done_at - 1..minute + 2 { is_in_her_hands(all[i], at) }
    }
  }

  prove minute + 1 < all[pet].booking.finish_at
}

// Nor is a pet left there once her hands are free, or shown there without having been dried.
pub proof fn a_dry_pet_is_lifted_out_at_once(all: [Appointment], pet: Appointment, minute: Size) {
  require pet.place_at(minute + 1, all) == :dry
  claim is_in_dryer(pet, minute, all) and keeps_hold(all, minute)
}

pub proof fn the_dryer_holds_one_pet(
  all: [Appointment],
  limits: Limits,
  one: Size,
  other: Size,
  minute: Size,
) {
  require get_along(all, limits) and one < other < all.size
  claim not (is_in_dryer(all[one], minute, all) and is_in_dryer(all[other], minute, all))

  if is_in_dryer(all[one], minute, all) and is_in_dryer(all[other], minute, all) {
    // Each went in while the other was still drying, which the schedule rules out.
    none_is_put_in_after(all, limits, one, other, minute)
    none_is_put_in_after(all, limits, other, one, minute)
  }
}

// To put a pet in the dryer she lets go of it, and so lifts out any that's dry.
proof fn none_is_put_in_after(
  all: [Appointment],
  limits: Limits,
  first: Size,
  next: Size,
  minute: Size,
) {
  require get_along(all, limits) and first < all.size and next < all.size
  require is_in_dryer(all[first], minute, all) and is_in_dryer(all[next], minute, all)
  claim all[next].booking.span(:dryer).from < all[first].booking.span(:dryer).to

  drying_is_between_other_work(all[next])
  spec put_in_at = all[next].booking.span(:dryer).from
  prove is_in_her_hands(all[next], put_in_at - 1) and not is_in_her_hands(all[next], put_in_at)

  if all[first].place_at(minute, all) == :dry {
    she_has_not_let_go_since(all, all[first], minute, put_in_at - 1)
  }
}

proof fn she_has_not_let_go_since(
  all: [Appointment],
  pet: Appointment,
  minute: Size,
  earlier: Int,
) {
  require pet.place_at(minute, all) == :dry
  claim if pet.booking.span(:dryer).to - 1 <= earlier < minute { keeps_hold(all, earlier) }

  spec done_at = pet.booking.span(:dryer).to
  prove any i in 0..all.size {
    every at in done_at - 1..minute + 1 { is_in_her_hands(all[i], at) }
  }
}

// A pet comes to the dryer from her hands, and goes back inside in them.
proof fn drying_is_between_other_work(pet: Appointment) {
  claim if pet.booking.job.dryer > 0 { pet.booking.job.bath > 0 and pet.booking.job.finish > 0 }

  spec lines = pet.bill.lines
  prove pet.booking.span(:bath).to - pet.booking.span(:bath).from == stage_minutes(lines, :bath)
  prove pet.booking.span(:dryer).to - pet.booking.span(:dryer).from == stage_minutes(lines, :dryer)
  prove pet.booking.span(:finish).to - pet.booking.span(:finish).from
    == stage_minutes(lines, :finish)
  if pet.booking.job.dryer > 0 {
    prove lines.any(line => line.step == :dry)
    prove pet.bill.pet.needs(:shampoo) and pet.bill.pet.needs(:hand_back)
    prove lines.any(line => line.step == :shampoo)
    prove lines.any(line => line.step == :hand_back)
  }
}
