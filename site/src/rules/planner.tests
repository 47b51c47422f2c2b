const job = Job { prep: 5, bath: 10, dryer: 20, finish: 5 }

fn starts(schedule: Schedule) -> List<(Size, Size, Size)> {
  schedule.bookings.map(booking => (booking.prep_at, booking.bath_at, booking.finish_at))
}

test "the second pet comes out just in time to be rinsed as the dryer comes free" {
  expect starts(plan([job, job], Limits {})) == [(0, 5, 35), (20, 25, 55)]
}

test "without the power for both, only the table work overlaps drying" {
  expect plan([job, job], Limits { can_bathe_while_drying: false }).minutes == 70
}

test "with room for one, the pets go in the order given" {
  short = Job { ..job, dryer: 10 }
  expect starts(plan([job, short], Limits { room: 1 })) == [(0, 5, 35), (40, 45, 65)]
}

test "a nail trim fits inside another pet's drying" {
  nails = Job { prep: 8, bath: 0, dryer: 0, finish: 2 }
  expect starts(plan([nails, job], Limits {})) == [(15, 23, 23), (0, 5, 35)]
}

test "of the quickest plans, it takes one that doesn't keep a dry pet waiting" {
  long = Job { prep: 30, bath: 0, dryer: 0, finish: 2 }
  just_fits = Job { ..long, prep: 18 }
  schedule = plan([job, long, just_fits], Limits { room: each(2, 3) })
  expect schedule.bookings.map(booking => booking.back_at() - booking.prep_at) == [40, 32, 20]
}

test "no pets take no time" { expect plan([], Limits {}).minutes == 0 }

type Minutes = Size where it <= 30
type SmallJob { prep: Minutes, bath: Minutes, dryer: Minutes, finish: Minutes }
type SmallVisit = List<SmallJob> where it.size <= 3

// Every real job has a walk out and a walk back, so its prep and its finish take some time.
fn SmallJob.job(self) -> Job {
  Job { prep: @prep + 1, bath: @bath, dryer: @dryer, finish: @finish + 1 }
}

test "no order of work is quicker than the plan" (given: SmallVisit, limits: Limits) {
  jobs = given.map(small => small.job())
  expect plan(jobs, limits).minutes == quickest(jobs, limits)
}

test "no order of work is quicker for four pets, in any van" {
  jobs = [
    Job { prep: 13, bath: 28, dryer: 39, finish: 19 },
    Job { prep: 27, bath: 14, dryer: 28, finish: 31 },
    Job { prep: 10, bath: 8, dryer: 46, finish: 2 },
    Job { prep: 10, bath: 22, dryer: 0, finish: 2 },
  ]
  limits = Limits { room: each(1, 2, 3), can_bathe_while_drying: each(true, false) }
  expect plan(jobs, limits).minutes == quickest(jobs, limits)
}

// A slow model of the search, which tries every order of turns and drops none.
fn quickest(jobs: [Job], limits: Limits) -> Int {
  var pets = List.filled(jobs.size, ModelPet {})
  quickest_from(jobs, limits, edit pets, 0, 0)
}

type ModelPet { turns: Int = 0, dry_at: Int = 0 }

fn quickest_from(
  jobs: [Job],
  limits: Limits,
  edit pets: List<ModelPet>,
  now: Int,
  dryer_free_at: Int,
) -> Int {
  if pets.all(pet => pet.turns == 3) { return now }
  var best = Int.max_value()
  for at, next in jobs {
    before = copy pets[at]
    var end = now, dry_at = 0
    match before.turns {
      0 if pets.count(pet => pet.turns is 1 | 2) < limits.room => end += next.prep
      1 => {
        if next.bath > 0 and not limits.can_bathe_while_drying { end = max(end, dryer_free_at) }
        end += next.bath
        if next.dryer > 0 {
          end = max(end, dryer_free_at)
          dry_at = end + next.dryer
        }
      }
      2 => end = max(end, before.dry_at) + next.finish
      else => continue
    }

    pets[at] = ModelPet { turns: before.turns + 1, dry_at }
    best = min(best, quickest_from(jobs, limits, edit pets, end, max(dryer_free_at, dry_at)))
    pets[at] = before
  }

  best
}
