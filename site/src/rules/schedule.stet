// A visit's bookings. Only this file can make a Schedule, so every one keeps the van's rules.
import ./booking { Booking, Job, can_share }
import ./menu { Stage }
import ./van { Limits }

pub type Schedule {
  pub readonly bookings: List<Booking>,
  pub readonly limits: Limits,
  pub readonly minutes: Size,
}
  claim every booking in @bookings { booking.back_at() <= @minutes }
  // The visit ends as the last pet goes back inside, and no later.
  claim @minutes == 0 or any booking in @bookings { booking.back_at() == @minutes }
  claim every later in 0..@bookings.size {
    every earlier in 0..later { can_share(@bookings[earlier], @bookings[later], @limits) }
  }
  claim every minute in 0..@minutes { count_aboard(@bookings, minute) <= @limits.room }

fn count_aboard(bookings: [Booking], minute: Int) -> Int {
  claim result == bookings.count(it => it.span(:prep).from <= minute < it.span(:finish).to)

  bookings.count(booking => booking.is_aboard(minute))
}

// Each job is booked once, at its own position, with all of its minutes.
pub spec fn books_each_job(schedule: Schedule, jobs: [Job]) -> Bool {
  schedule.bookings.size == jobs.size
    and every i in 0..jobs.size { schedule.bookings[i].job == jobs[i] }
}

// Sends each pet back inside before the next comes out, which any van allows.
pub fn Schedule.one_at_a_time(jobs: [Job], limits: Limits) -> Schedule {
  claim books_each_job(result, jobs) and result.limits == limits
  claim result.minutes == jobs.sum(job => job.minutes())

  var schedule = Schedule { bookings: [], limits, minutes: 0 }
  for job in jobs { schedule.append(job) }

  schedule
}

fn Schedule.append(edit self, job: Job) {
  booking = Booking.without_waits(job, @minutes)
  @bookings.push(booking)
  @minutes = booking.back_at()
}

// Returns none if the bookings break one of the van's rules, and for no other reason.
pub fn Schedule.checked(bookings: [Booking], limits: Limits) -> Schedule? {
  claim (result is not none) == keeps_the_rules(bookings, limits)
  claim if result is some(schedule) { schedule.bookings == bookings and schedule.limits == limits }

  for later in 0..bookings.size {
    for earlier in 0..later {
      if not can_share(bookings[earlier], bookings[later], limits) { return none }
    }
  }

  prove can_all_share(bookings, limits)
  minutes = bookings.map(booking => booking.back_at()).max() else 0

  // A pet that's added late can make a visit last for days, so this doesn't try every minute.
  for booking in bookings {
    if count_aboard(bookings, booking.prep_at) > limits.room { return none }
  }

  prove every minute: Int { count_aboard(bookings, minute) <= limits.room } by {
    the_van_is_fullest_as_a_pet_comes_out(bookings, limits, minute)
  }

  Schedule { bookings, limits, minutes }
}

proof fn the_van_is_fullest_as_a_pet_comes_out(bookings: [Booking], limits: Limits, minute: Int) {
  require every booking in bookings { count_aboard(bookings, booking.prep_at) <= limits.room }
  claim count_aboard(bookings, minute) <= limits.room

  if minute >= 0 and not bookings.any(booking => booking.prep_at == minute) {
    the_van_is_fullest_as_a_pet_comes_out(bookings, limits, minute - 1)

    // Nobody comes out at this minute, so the van is no fuller than at the one before.
    prove count_aboard(bookings, minute) <= count_aboard(bookings, minute - 1)
  }
}

pub spec fn keeps_the_rules(bookings: [Booking], limits: Limits) -> Bool {
  can_all_share(bookings, limits)
    and every minute: Int { count_aboard(bookings, minute) <= limits.room }
}

spec fn can_all_share(bookings: [Booking], limits: Limits) -> Bool {
  every later in 0..bookings.size {
    every earlier in 0..later { can_share(bookings[earlier], bookings[later], limits) }
  }
}

// The rules again, as someone would see them who looked into the van at any minute. These don't
// use `can_share`, so a mistake there can't hide.
pub proof fn two_pets_never_clash(schedule: Schedule, one: Size, other: Size, minute: Int) {
  require one < other < schedule.bookings.size

  spec a = schedule.bookings[one]
  spec b = schedule.bookings[other]
  claim not (is_handled(a, minute) and is_handled(b, minute))
  claim not (a.is_in(:dryer, minute) and b.is_in(:dryer, minute))
  claim if not schedule.limits.can_bathe_while_drying {
    not (a.is_in(:bath, minute) and b.is_in(:dryer, minute))
      and not (b.is_in(:bath, minute) and a.is_in(:dryer, minute))
  }
}

// Nor is `can_share` too strict. If it keeps two pets apart, there's a minute at which they'd
// clash.
pub proof fn only_a_clash_is_refused(a: Booking, b: Booking, limits: Limits) {
  require not can_share(a, b, limits)
  claim any minute: Int { clash_at(a, b, limits, minute) }

  // A clash begins as one of their stages does.
  prove clash_at_a_start(a, b, limits, a) or clash_at_a_start(a, b, limits, b)
}

spec fn clash_at_a_start(a: Booking, b: Booking, limits: Limits, of: Booking) -> Bool {
  clash_at(a, b, limits, of.span(:prep).from)
    or clash_at(a, b, limits, of.span(:bath).from)
    or clash_at(a, b, limits, of.span(:dryer).from)
    or clash_at(a, b, limits, of.span(:finish).from)
}

spec fn clash_at(a: Booking, b: Booking, limits: Limits, minute: Int) -> Bool {
  needs_power = (a.is_in(:bath, minute) and b.is_in(:dryer, minute))
    or (b.is_in(:bath, minute) and a.is_in(:dryer, minute))
  (is_handled(a, minute) and is_handled(b, minute))
    or (a.is_in(:dryer, minute) and b.is_in(:dryer, minute))
    or (needs_power and not limits.can_bathe_while_drying)
}

spec fn is_handled(booking: Booking, minute: Int) -> Bool {
  any stage: Stage { stage != :dryer and booking.is_in(stage, minute) }
}

// A pet is in one stage at a time, and all of them are over by the time that the owner is given.
pub proof fn a_pet_is_in_one_place(booking: Booking, stage: Stage, other: Stage, minute: Int) {
  require booking.is_in(stage, minute)
  claim booking.is_aboard(minute)
  claim other == stage or not booking.is_in(other, minute)
}
