// Changes to the pets and the setup, and the plan that each leads to.
part of workday

// Fails with a Refusal, and changes nothing, if it's too late for that change.
pub fn Workday.change_visit<R>(edit self, now: WallMinute, make_change: fn(edit Visit) -> R) -> R {
  claim if fails { identical(self, old self) } else { follows_on(old self, self, now) }

  var visit = copy @visit
  answer = make_change(edit visit)
  if @is_under_way(now) {
    @revise(visit, now)
  } else {
    @visit = visit
    @plan_afresh()
  }

  answer
}

// What can't change while a visit is under way.
pub data Setup { prices: PriceList, limits: Limits, capacity: Capacity }

pub fn Workday.change_setup(edit self, now: WallMinute, make_change: fn(edit Setup)) {
  claim if old @is_under_way(now) { identical(self, old self) }

  var setup = Setup { prices: @prices, limits: @limits, capacity: @tank_as_given.capacity }
  make_change(edit setup)
  if @is_under_way(now) {
    is_same = setup.limits == @limits and setup.capacity == @tank_as_given.capacity
    if is_same and setup.prices.charges_the_same(@prices) { return }
    fail Refusal.changes_setup
  }

  @prices = setup.prices
  @limits = setup.limits
  @tank_as_given = @tank_as_given.resized(setup.capacity)
  @plan_afresh()
}

// Plans all of a visit again, which is only for one that isn't under way.
fn Workday.plan_afresh(edit self) {
  claim identical(self, Workday { ..old self, agreement: @agreement })

  agreed = @agreement else return
  @agreement = agreed.following(Estimate(@visit.pets, @prices, @limits).schedule.bookings, 0)
}

// Plans the rest of a visit that's under way, for these pets.
fn Workday.revise(edit self, take visit: Visit, now: WallMinute) {
  require @is_under_way(now)
  claim if fails { identical(self, old self) } else { follows_on(old self, self, now) }
  claim if succeeds { @visit == visit }

  agreed = @agreement else panic("a visit that's under way was agreed")
  (before, present) = (@estimate(), agreed.present(now))
  bills = bills_for(visit.pets, @prices, agreed.adjustments)
  proof each_pet_is_billed_once(@visit, before.bills)
  proof each_pet_is_billed_once(visit, bills)
  after = after_change(Revision(before, bills, @prices, present, :change))
  @agreement = agreed.following(after.schedule.bookings, present)
  @visit = visit

  // From now on, the page works from the estimate that was just checked.
  prove if @estimate() returns kept { identical(kept, after) }
}

fn after_change(revision: Revision) -> Estimate {
  claim if succeeds { carries_out(revision, result) }

  // A change that alters no minutes moves nothing.
  claim if succeeds and revision.has_the_same_minutes() {
    result.schedule.bookings == revision.before.schedule.bookings
  }

  revision.unmoved() else revision.quickest()
}

proof fn each_pet_is_billed_once(visit: Visit, bills: [Bill]) {
  require bills.map(bill => bill.pet) == visit.pets.filter(pet => pet.is_booked())
  claim if has_unique_ids(visit) { has_each_pet_once(bills) }
}

// A change or a tap leaves alone the tank, what was agreed, and all that has happened.
spec fn follows_on(before: Workday, after: Workday, now: WallMinute) -> Bool {
  identical(after, Workday { ..before, visit: after.visit, agreement: after.agreement })
    and after.present(now) == before.present(now)
    and after.agreement?.start == before.agreement?.start
    and after.agreement?.terms == before.agreement?.terms
    and after.agreement?.level_given_at == before.agreement?.level_given_at
    and if before.is_under_way(now)
        and has_unique_ids(before.visit)
        and has_unique_ids(after.visit) {
          if before.estimate() returns was and after.estimate() returns revised {
            keeps_the_past(was, revised, before.present(now))
              and adds_nothing_to_the_past(was, revised, before.present(now))
          }
        }
}
