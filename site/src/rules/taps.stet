// Taps on +5 min and −5 min, and the plan that they go back to if they cancel out.
part of workday

// Lengthens or shortens her hands-on step in hand. It does nothing if she has none, or if she's
// ahead and the step has no minutes to spare.
pub fn Workday.tap(edit self, pace: Pace, now: WallMinute) {
  claim if fails { identical(self, old self) } else { follows_on(old self, self, now) }
  claim @visit == old @visit

  // Being ahead ends the visit no later.
  claim if pace == :ahead and (old self).estimate() returns was and @estimate() returns revised {
    revised.schedule.minutes <= was.schedule.minutes
  }

  // Each step has the same price and water.
  claim if (old self).estimate() returns was and @estimate() returns revised {
    bills_the_same(was, revised)
  }

  agreed = @agreement else return
  (before, present) = (@estimate(), agreed.present(now))
  sheet = agenda.tasks(before)
  task = agenda.step_in_hand(sheet, present) else return
  minutes = minutes_for(pace, sheet, present) else return
  adjustments = with_adjustment(agreed.adjustments, task.pet.id, task.line, minutes)
  bills = bills_for(@visit.pets, @prices, adjustments)
  proof each_pet_is_billed_once(@visit, before.bills)
  proof each_pet_is_billed_once(@visit, bills)

  kept_plan = plan_before_taps_on(task, agreed) else before.schedule.bookings
  after = after_tap(Revision(before, bills, @prices, present, :tap(pace)), pace, kept_plan)
  @agreement = Agreement {
    ..agreed.following(after.schedule.bookings, present),
    adjustments,
    bookings_before_taps: kept_plan,
  }

  // From now on, the page works from the estimate that was just checked.
  prove if @estimate() returns kept { identical(kept, after) }
  proof adjustments_change_no_charge(@prices)
}

spec fn bills_the_same(a: Estimate, b: Estimate) -> Bool {
  a.call_out == b.call_out and a.bills.size == b.bills.size and every i in 0..a.bills.size {
    a.bills[i].pet == b.bills[i].pet and charges_the_same(a.bills[i], b.bills[i])
  }
}

// Returns the minutes that a tap adds to her step in hand, or none if there are none to take off.
fn minutes_for(pace: Pace, sheet: [Task], present: Size) -> Int? {
  match pace {
    :late => minutes_per_tap
    :ahead => {
      spare = agenda.minutes_to_spare(sheet, present)
      if spare > 0 { -spare } else { none }
    }
  }
}

// Returns the plan from before her first tap on this step, or none if this is the first.
fn plan_before_taps_on(task: Task, agreed: Agreement) -> List<Booking>? {
  last = try agreed.adjustments.last()
  is_same_step = last.pet_id == task.pet.id and last.step == task.line.step
  if is_same_step { agreed.bookings_before_taps } else { none }
}

// The kept plan fits only once her taps have cancelled out. It comes before a search, which might
// come back with another that only ties with it.
fn after_tap(revision: Revision, pace: Pace, kept_plan: [Booking]) -> Estimate {
  spec before = revision.before
  claim if succeeds {
    carries_out(revision, result) and is_no_later_if_ahead(result, before, pace)
  }

  claim if succeeds and revision.has_the_same_minutes() {
    result.schedule.bookings == before.schedule.bookings
  }

  // Taps that cancel out bring back the plan from before them, unless that would rewrite what has
  // happened, or end the visit later for her being ahead.
  claim if succeeds and not revision.has_the_same_minutes() {
    if Estimate.as_booked(
      revision.bills, kept_plan, revision.prices, before.schedule.limits,
    ) returns kept {
      if kept is some(was)
          and does_no_harm(before, was, revision.present)
          and is_no_later_if_ahead(was, before, pace) {
        identical(result, was)
      }
    }
  }

  after = revision.unmoved() else going_back(revision, pace, kept_plan) else revision.quickest()
  if not is_in_time(after, revision.before, pace) { fail Refusal.ends_later }
  after
}

fn going_back(revision: Revision, pace: Pace, kept_plan: [Booking]) -> Estimate? {
  was = try revision.keeping_to(kept_plan)
  if is_in_time(was, revision.before, pace) { was } else { none }
}

// Being ahead never makes the visit end later.
fn is_in_time(after: Estimate, before: Estimate, pace: Pace) -> Bool {
  match pace {
    :late => true
    :ahead => after.schedule.minutes <= before.schedule.minutes
  }
}

// The claims don't use `is_in_time`, so a mistake there can't hide.
spec fn is_no_later_if_ahead(after: Estimate, before: Estimate, pace: Pace) -> Bool {
  pace != :ahead or after.schedule.minutes <= before.schedule.minutes
}
