import random
import ./visit { max_pets }

const job = Job { prep: 5, bath: 10, dryer: 20, finish: 5 }

fn starts(schedule: Schedule) -> List<(Size, Size, Size)> {
  schedule.bookings.map(booking => (booking.prep_at, booking.bath_at, booking.finish_at))
}

test "the second pet comes out just in time to be rinsed as the dryer comes free" {
  expect starts(plan([job, job], Limits {})) == [(0, 5, 35), (20, 25, 55)]
}

test "without the power for both, only the table work overlaps drying" {
  expect plan([job, job], Limits { can_bathe_while_drying: false }).minutes == 70
}

test "with room for one, the pets go in the order given" {
  short = Job { ..job, dryer: 10 }
  expect starts(plan([job, short], Limits { room: 1 })) == [(0, 5, 35), (40, 45, 65)]
}

test "a nail trim fits inside another pet's drying" {
  nails = Job { prep: 8, bath: 0, dryer: 0, finish: 2 }
  expect starts(plan([nails, job], Limits {})) == [(15, 23, 23), (0, 5, 35)]
}

test "of the quickest plans, it takes one that doesn't keep a dry pet waiting" {
  long = Job { prep: 30, bath: 0, dryer: 0, finish: 2 }
  just_fits = Job { ..long, prep: 18 }
  schedule = plan([job, long, just_fits], Limits { room: each(2, 3) })
  expect schedule.bookings.map(booking => booking.back_at() - booking.prep_at) == [40, 32, 20]
}

test "no pets take no time" { expect plan([], Limits {}).minutes == 0 }

type Minutes = Size where it <= 30
type SmallJob { prep: Minutes, bath: Minutes, dryer: Minutes, finish: Minutes }
type SmallVisit = List<SmallJob> where it.size <= 3

// Every real job has a walk out and a walk back, so its prep and its finish take some time.
fn SmallJob.job(self) -> Job {
  Job { prep: @prep + 1, bath: @bath, dryer: @dryer, finish: @finish + 1 }
}

test "no order of work is quicker than the plan" (given: SmallVisit, limits: Limits) {
  jobs = given.map(small => small.job())
  expect Schedule.checked(propose(jobs, limits), limits) is not none
  expect plan(jobs, limits).minutes == quickest(jobs, limits)
}

test "no order of work is quicker for four pets, in any van" {
  jobs = [
    Job { prep: 13, bath: 28, dryer: 39, finish: 19 },
    Job { prep: 27, bath: 14, dryer: 28, finish: 31 },
    Job { prep: 10, bath: 8, dryer: 46, finish: 2 },
    Job { prep: 10, bath: 22, dryer: 0, finish: 2 },
  ]
  limits = Limits { room: each(1, 2, 3), can_bathe_while_drying: each(true, false) }
  expect plan(jobs, limits).minutes == quickest(jobs, limits)
}

// Generated lists lean toward few pets and short stages, so these are drawn from a seed instead.
fn lifelike_jobs(count: Size, seed: u64) -> List<Job> {
  var rng = random.new(seed), jobs = List<Job>()
  for _ in 0..count {
    bath = if rng.below(6) == 0 { 0 } else { 8 + rng.below(40) }
    dryer = if bath == 0 or rng.below(6) == 0 { 0 } else { 16 + rng.below(33) }
    jobs.push(Job { prep: 3 + rng.below(25), bath, dryer, finish: 2 + rng.below(25) })
  }

  jobs
}

test "in a large visit, the search's answer is accepted and is the quickest" (
  seed: u64,
  limits: Limits,
) {
  set_time_limit(5m)
  jobs = lifelike_jobs(4 + Int(seed % 3), seed)
  least = quickest(jobs, limits)
  expect Schedule.checked(propose(jobs, limits), limits)?.minutes == least
  expect plan(jobs, limits).minutes == least
}

// The dryer starts after 15 minutes, is never idle, and leaves 5 minutes of finishing.
test "each further pet adds only its drying, up to the largest visit" {
  count = each(1..=max_pets)
  expect plan(List.filled(count, job), Limits { room: each(2, 3) }).minutes == 15 + 20 * count + 5
}

// The plan has them at (0, 5, 35) and (20, 25, 55).
fn replanned(jobs: [Job], present: Size) -> List<(Size, Size, Size)>? {
  before = plan([job, job], Limits {}).bookings
  starts(try replan(jobs, List.filled_by(jobs.size, i => before.get(i)), present, Limits {}))
}

test "a prep can move in the minute that it starts, and not after" {
  quicker = Job { ..job, prep: 3 }
  expect replanned([job, quicker], 20) == [(0, 5, 35), (22, 25, 55)]
  expect replanned([job, quicker], 21) == [(0, 5, 35), (20, 25, 55)]
}

test "a pet that's added after the others are back comes out at the present minute" {
  expect replanned([job, job, job], 70) == [(0, 5, 35), (20, 25, 55), (70, 75, 105)]
}

test "there's no plan if a bath in hand would end before the dryer is free" {
  expect replanned([job, Job { ..job, bath: 9 }], 26) is none
}

// The stage in her hands gets longer, the stages to come get other lengths, and a pet may be added.
test "no order of the work that's left is quicker than the new plan" (seed: u64, limits: Limits) {
  set_time_limit(5m)
  var rng = random.new(seed)
  before = plan(lifelike_jobs(1 + rng.below(4), seed), limits)
  present = 1 + rng.below(before.minutes + 10)
  var jobs = lifelike_jobs(before.bookings.size + rng.below(2), seed +% 1)
  var pets = List.filled(jobs.size, ModelPet {}), now = present
  for at, booking in before.bookings {
    edit next = jobs[at]
    if booking.prep_at < present {
      next.prep = booking.job.prep
      if present <= booking.prep_at + next.prep { next.prep += rng.below(20) }
      now = max(now, booking.prep_at + next.prep)
      pets[at].turns = 1
    }

    if booking.job.bath > 0 and booking.bath_at < present {
      next = Job { ..next, bath: booking.job.bath, dryer: booking.job.dryer }
      if present <= booking.bath_at + next.bath { next.bath += rng.below(20) }
      now = max(now, booking.bath_at + next.bath)
      dry_at = if next.dryer > 0 { booking.bath_at + next.bath + next.dryer } else { 0 }
      pets[at] = ModelPet { turns: 2, dry_at }
    }

    if booking.finish_at < present {
      next = booking.job
      if present <= booking.back_at() { next.finish += rng.below(20) }
      now = max(now, booking.finish_at + next.finish)
      pets[at].turns = 3
    }
  }

  var minutes_left = Map<List<ModelPet>, Int>()
  dryer_free_at = pets.map(pet => pet.dry_at).max() else 0
  least = quickest_from(jobs, limits, edit pets, now, dryer_free_at, edit minutes_left)
  earlier = List.filled_by(jobs.size, i => before.bookings.get(i))
  after = replan(jobs, earlier, present, limits) else panic("the search's answer was turned down")
  is_all_over = jobs.size == before.bookings.size and present > before.minutes
  expect after.minutes == if is_all_over { before.minutes } else { least }
}

// A slow model of the search, which tries every order of turns and drops none.
fn quickest(jobs: [Job], limits: Limits) -> Int {
  var pets = List.filled(jobs.size, ModelPet {}), minutes_left = Map<List<ModelPet>, Int>()
  quickest_from(jobs, limits, edit pets, 0, 0, edit minutes_left)
}

type ModelPet { turns: Int = 0, dry_at: Int = 0 }

fn quickest_from(
  jobs: [Job],
  limits: Limits,
  edit pets: List<ModelPet>,
  now: Int,
  dryer_free_at: Int,
  edit minutes_left: Map<List<ModelPet>, Int>,
) -> Int {
  if pets.all(pet => pet.turns == 3) { return now }

  // Orders that leave the same turns and the same drying take equally long from here on.
  work_left = pets.map(pet => ModelPet { turns: pet.turns, dry_at: max(pet.dry_at - now, 0) })
  if minutes_left.get(work_left) is some(known) { return now + known }

  var best = Int.max_value()
  for at, next in jobs {
    before = copy pets[at]
    var end = now, dry_at = 0
    match before.turns {
      0 if pets.count(pet => pet.turns is 1 | 2) < limits.room => end += next.prep
      1 => {
        if next.bath > 0 and not limits.can_bathe_while_drying { end = max(end, dryer_free_at) }
        end += next.bath
        if next.dryer > 0 {
          end = max(end, dryer_free_at)
          dry_at = end + next.dryer
        }
      }
      2 => end = max(end, before.dry_at) + next.finish
      else => continue
    }

    pets[at] = ModelPet { turns: before.turns + 1, dry_at }
    best = min(
      best,
      quickest_from(jobs, limits, edit pets, end, max(dryer_free_at, dry_at), edit minutes_left),
    )
    pets[at] = before
  }

  minutes_left[work_left] = best - now
  best
}
