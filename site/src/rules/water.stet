// The water in the tank, as she gives its level and as the baths use it.
part of workday

// Returns the tank as it is now, less the baths that have ended since its level was given.
pub fn Workday.tank_at(self, now: WallMinute) -> Tank {
  claim result.capacity == @tank_as_given.capacity
  claim result.remaining == match @agreement {
    some(agreed) => max(
      @tank_as_given.remaining - water_between(@estimate(), agreed.level_given_at, @present(now)),
      0,
    )
    none => @tank_as_given.remaining
  }

  Tank { ..@tank_as_given, remaining: @tank_as_given.remaining - @liters_drawn(now) }
}

// Returns the water that has come off since the level was given, which starting over puts back.
pub fn Workday.liters_drawn(self, now: WallMinute) -> Int {
  agreed = @agreement else return 0
  min(@estimate().liters_used(agreed.level_given_at, agreed.present(now)), @tank_as_given.remaining)
}

// Returns false if the tank can't hold that much, which doesn't count as giving a level.
pub fn Workday.give_level(edit self, liters: Int, now: WallMinute) -> Bool {
  claim result == (0 <= liters <= old @tank_as_given.capacity)
  claim if result {
    @tank_as_given.remaining == liters and not @is_level_assumed
  } else {
    identical(self, old self)
  }

  claim if result and @tank_at(now) returns tank { tank.remaining == liters }

  // The visit and its plan are as they were.
  claim @visit == old @visit and @limits == old @limits and identical(@prices, old @prices)
  claim @agreement?.bookings == old @agreement?.bookings
    and @agreement?.adjustments == old @agreement?.adjustments
  claim @agreement?.start == old @agreement?.start and @present(now) == old @present(now)

  if not @tank_as_given.set_remaining(liters) { return false }
  @is_level_assumed = false
  if edit @agreement is some(agreed) {
    agreed.changed_at = agreed.present(now)
    agreed.level_given_at = agreed.changed_at
  }

  true
}

// Returns the tank that she takes to the next house if this visit was done.
fn Workday.tank_after_visit(self, now: WallMinute) -> Tank {
  claim result.capacity == @tank_as_given.capacity
  claim result.remaining == level_after_visit(self, @estimate(), @tank_at(now).remaining, now)

  (estimate, tank, present) = (@estimate(), @tank_at(now), @present(now))
  prove estimate.bills.sum(bill => water_for(bill.pet)) == water_for_pets(@visit)
  prove water_due(estimate, present) == water_for_pets(@visit) - water_between(estimate, 0, present)
  estimate.tank_if_done(tank, present) else tank
}

// The exact figure. The level loses just the baths that aren't over, and stops at 0. A visit that's
// short and isn't under way can't have been done, so it takes nothing.
spec fn level_after_visit(day: Workday, estimate: Estimate, level: Int, now: WallMinute) -> Int {
  needed = water_for_pets(day.visit) - water_between(estimate, 0, day.present(now))
  if needed <= level or day.is_under_way(now) { max(level - needed, 0) } else { level }
}

spec fn water_for_pets(visit: Visit) -> Int {
  visit.pets.filter(pet => pet.is_booked()).sum(pet => water_for(pet))
}

// These bounds follow from the exact figure, so none adds to it. They name the harms that it has to
// avoid, and would catch a mistake in the figure itself.
pub proof fn visit_done_never_miscounts(day: Workday, now: WallMinute) {
  require day.estimate() returns _ and day.tank_at(now) returns _

  spec estimate = day.estimate()
  spec tank = day.tank_at(now)
  spec left = level_after_visit(day, estimate, tank.remaining, now)
  spec whole = water_for_pets(day.visit)
  spec given_at = day.agreement?.level_given_at else 0

  // It never leaves more than Liters left showed.
  claim left <= tank.remaining

  // A visit that's under way never hands on water that one of its baths still needs.
  claim if day.is_under_way(now) and left > 0 {
    left + whole - water_between(estimate, 0, day.present(now)) <= tank.remaining
  }

  // The level that she last gave never loses a bath that was over by then, or any bath twice.
  claim day.tank_as_given.remaining - left <= whole - water_between(estimate, 0, given_at)

  no_bath_counts_twice(estimate, given_at, day.present(now))
  prove estimate.bills.sum(bill => water_for(bill.pet)) == whole
}
