// The water in the tank, as she gives its level and as the baths use it.
part of workday

// Returns the tank as it is now, less the baths that have ended since its level was given.
pub fn Workday.tank_at(self, now: WallMinute) -> Tank {
  claim result.capacity == @tank.capacity
  claim result.remaining == match @agreement {
    some(agreed) =>
      max(@tank.remaining - water_between(@estimate(), agreed.level_given_at, @present(now)), 0)
    none => @tank.remaining
  }

  agreed = @agreement else return @tank
  used = @estimate().liters_used(agreed.level_given_at, agreed.present(now))
  Tank { ..@tank, remaining: max(@tank.remaining - used, 0) }
}

// Returns false if the tank can't hold that much, which doesn't count as giving a level.
pub fn Workday.give_level(edit self, liters: Int, now: WallMinute) -> Bool {
  claim result == (0 <= liters <= old @tank.capacity)
  claim if result {
    @tank.remaining == liters and not @is_level_assumed
  } else {
    identical(self, old self)
  }

  claim if result and @tank_at(now) returns tank { tank.remaining == liters }

  // The visit and its plan are as they were.
  claim @visit == old @visit and @limits == old @limits and identical(@prices, old @prices)
  claim @agreement?.bookings == old @agreement?.bookings
    and @agreement?.adjustments == old @agreement?.adjustments
  claim @agreement?.start == old @agreement?.start and @present(now) == old @present(now)

  if not @tank.set_remaining(liters) { return false }
  @is_level_assumed = false
  if edit @agreement is some(agreed) {
    agreed.changed_at = agreed.present(now)
    agreed.level_given_at = agreed.changed_at
  }

  true
}
