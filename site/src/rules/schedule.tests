const job = Job { prep: 5, bath: 10, dryer: 20, finish: 5 }

// This pet is bathed from 5 to 15, dried until 35 and back inside at 40.
const first = Booking.without_waits(job, 0)

fn can_follow(second: Booking, limits: Limits = Limits {}) -> Bool {
  Schedule.checked([first, second], limits) is not none
}

test "one at a time, each pet comes out as the last goes in" {
  schedule = Schedule.one_at_a_time([job, job], Limits {})
  expect schedule.bookings.map(booking => booking.back_at()) == [40, 80]
  expect Schedule.one_at_a_time([], Limits {}).minutes == 0
}

test "the groomer can turn to another pet the minute that a bath ends, and no sooner" {
  expect can_follow(Booking { job, prep_at: 15, bath_at: 25, finish_at: 55 })
  expect not can_follow(Booking { job, prep_at: 14, bath_at: 25, finish_at: 55 })
}

test "a bath can't end while the dryer is still in use" {
  expect not can_follow(Booking { job, prep_at: 15, bath_at: 24, finish_at: 55 })
}

test "overlapping needs both the room and the power" {
  second = Booking { job, prep_at: 15, bath_at: 25, finish_at: 55 }
  expect not can_follow(second, Limits { room: 1 })
  expect not can_follow(second, Limits { can_bathe_while_drying: false })
}

test "work at the table can overlap drying, even without the power for a bath" {
  second = Booking { job, prep_at: 15, bath_at: 40, finish_at: 70 }
  expect can_follow(second, Limits { can_bathe_while_drying: false })
}
