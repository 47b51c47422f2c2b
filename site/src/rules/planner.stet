// Finds the order of work that ends a visit soonest. The search proposes, and Schedule decides.
//
// The groomer has three turns with each pet: its prep, its bath and its finish. The search adds one
// turn at a time to every draft, and drops a draft when another has done the same work better.
import ./booking { Booking, Job }
import ./menu { Stage }
import ./schedule { Schedule, books_each_job, keeps_the_rules }
import ./van { Limits }

pub fn plan(jobs: [Job], limits: Limits) -> Schedule {
  claim books_each_job(result, jobs) and result.limits == limits

  // Overlapping never makes a visit longer.
  claim result.minutes <= jobs.sum(job => job.minutes())

  // A proposal that keeps the rules never gives way to a slower plan.
  claim if propose(jobs, limits) returns bookings and keeps_the_rules(bookings, limits) {
    result.minutes == 0 or any booking in bookings { result.minutes <= booking.back_at() }
  }

  plain = Schedule.one_at_a_time(jobs, limits)
  proposed = Schedule.checked(propose(jobs, limits), limits) else return plain
  if proposed.minutes < plain.minutes { proposed } else { plain }
}

fn propose(jobs: [Job], limits: Limits) -> List<Booking> {
  propose_rest(jobs, List.filled<Booking?>(jobs.size, none), 0, limits)
    else panic("a pet's own turns are always in order")
}

// Plans what hasn't begun by the present minute. `earlier` has each job's booking so far, if it has
// one. Returns none if the stages that have begun leave no way to keep the van's rules.
pub fn replan(jobs: [Job], earlier: [Booking?], present: Size, limits: Limits) -> Schedule? {
  require earlier.size == jobs.size
  claim if result is some(schedule) {
    books_each_job(schedule, jobs)
      and schedule.limits == limits
      and every i in 0..jobs.size { schedule.bookings[i].carries_on_from(earlier[i], present) }
  }

  bookings = try propose_rest(jobs, earlier, present, limits)
  for pet, booking in bookings {
    if not booking.carries_on_from(earlier[pet], present) { return none }
  }

  Schedule.checked(bookings, limits)
}

fn propose_rest(jobs: [Job], earlier: [Booking?], present: Size, limits: Limits) -> List<Booking>? {
  claim if result is some(found) { found.map(booking => booking.job) == jobs }

  var begun = List<Turn>()
  for pet, job in jobs {
    if earlier[pet] is some(booking) { begun.append(turns_begun(pet, job, booking, present)) }
  }

  turns = begun + search(jobs, begun, present, limits)
  var bookings = List<Booking>()
  for pet, job in jobs {
    invariant bookings.map(booking => booking.job) == jobs[..pet]

    bookings.push(try booking_for(pet, job, turns))
  }

  bookings
}

type Progress = indoors | prepped | bathed | finished

type Turn { pet: Size, reaches: Progress, start: Size, end: Size }

// Drafts with the same situation have the same work left, so they can be compared.
type Situation { progress: List<Progress>, drying: Size? = none }

// `minutes_aboard` adds up each pet's time in the van so far.
type Score { groomer_free_at: Size = 0, dryer_free_at: Size = 0, minutes_aboard: Int = 0 }

type Draft { situation: Situation, score: Score = Score {}, turns: List<Turn> = [] }

const turns_per_pet = 3

// Each turn keeps its start, and takes the job's new minutes. An empty bath counts once the finish
// has begun.
fn turns_begun(pet: Size, job: Job, booking: Booking, present: Size) -> List<Turn> {
  turns = [
    Turn { pet, reaches: :prepped, start: booking.prep_at, end: booking.prep_at + job.prep },
    Turn { pet, reaches: :bathed, start: booking.bath_at, end: booking.bath_at + job.bath },
    Turn { pet, reaches: :finished, start: booking.finish_at, end: booking.finish_at + job.finish },
  ]
  last = [Stage.prep, :bath, :finish].find_last_where(it => booking.span(it).has_begun(present))
    else return []
  turns[..last + 1]
}

// Returns how things will stand once she's through the turns that have begun.
fn first_draft(jobs: [Job], begun: [Turn], present: Size) -> Draft {
  groomer_free_at = max(present, begun.map(turn => turn.end).max() else 0)
  var situation = Situation { progress: List.filled(jobs.size, Progress.indoors) }
  var dryer_free_at = groomer_free_at
  for turn in begun {
    situation.progress[turn.pet] = turn.reaches
    if turn.reaches == :bathed and turn.end + jobs[turn.pet].dryer > dryer_free_at {
      situation.drying = turn.pet
      dryer_free_at = turn.end + jobs[turn.pet].dryer
    }
  }

  Draft { situation, score: Score { groomer_free_at, dryer_free_at } }
}

// Returns the turns that haven't begun. Of the quickest orders, this picks one that keeps the pets
// in the van for the least time.
fn search(jobs: [Job], begun: [Turn], present: Size, limits: Limits) -> List<Turn> {
  var drafts: List<Draft> = [first_draft(jobs, begun, present)]
  for _ in begun.size..jobs.size * turns_per_pet { drafts = add_a_turn(drafts, jobs, limits) }

  best = drafts.min_by(draft => (draft.score.groomer_free_at, draft.score.minutes_aboard))
    else panic("a pet that's aboard can always be finished")
  with_late_preps(best.turns)
}

fn add_a_turn(drafts: [Draft], jobs: [Job], limits: Limits) -> List<Draft> {
  var kept = Map<Situation, List<Draft>>()
  for draft in drafts {
    for pet, job in jobs {
      turn = draft.next_turn(pet, job, limits) else continue
      next = draft.after(turn, job)
      edit rivals = kept.get_or_insert(next.situation, [])
      if rivals.any(rival => rival.score.is_as_good_as(next.score)) { continue }
      rivals.retain(rival => not next.score.is_as_good_as(rival.score))
      rivals.push(next)
    }
  }

  var survivors = List<Draft>()
  for _, rivals in take kept { survivors.append(rivals) }

  survivors
}

fn Score.is_as_good_as(self, other: Score) -> Bool {
  @groomer_free_at <= other.groomer_free_at
    and @dryer_free_at <= other.dryer_free_at
    and @minutes_aboard <= other.minutes_aboard
}

fn Situation.count_aboard(self) -> Int { @progress.count(it => it is :prepped | :bathed) }

// Returns a pet's next turn at the earliest time, or none if it's finished or there's no room.
fn Draft.next_turn(self, pet: Size, job: Job, limits: Limits) -> Turn? {
  now = @score.groomer_free_at
  match @situation.progress[pet] {
    :indoors => {
      if @situation.count_aboard() >= limits.room { return none }
      Turn { pet, reaches: :prepped, start: now, end: now + job.prep }
    }
    :prepped => {
      start = @score.earliest_bath(job, limits)
      Turn { pet, reaches: :bathed, start, end: start + job.bath }
    }
    :bathed => {
      start = if @situation.drying == pet { @score.dryer_free_at } else { now }
      Turn { pet, reaches: :finished, start, end: start + job.finish }
    }
    :finished => none
  }
}

// A bath is held back so that the dryer is free by the time that it ends.
fn Score.earliest_bath(self, job: Job, limits: Limits) -> Size {
  if job.bath > 0 and not limits.can_bathe_while_drying { return @dryer_free_at }
  if job.dryer > 0 {
    max(Int(@groomer_free_at), Int(@dryer_free_at) - job.bath)
  } else {
    @groomer_free_at
  }
}

fn Draft.after(self, turn: Turn, job: Job) -> Draft {
  var situation = copy @situation
  situation.progress[turn.pet] = turn.reaches

  // It makes no difference how long the dryer has stood idle, so an idle one is free from now.
  var dryer_free_at = max(@score.dryer_free_at, turn.end)
  if turn.reaches == :bathed and job.dryer > 0 {
    situation.drying = turn.pet
    dryer_free_at = turn.end + job.dryer
  } else if dryer_free_at == turn.end {
    situation.drying = none
  }

  stayed = @situation.count_aboard() * (turn.end - @score.groomer_free_at)
  boarded = if turn.reaches == :prepped { job.prep } else { 0 }
  minutes_aboard = @score.minutes_aboard + stayed + boarded
  score = Score { groomer_free_at: turn.end, dryer_free_at, minutes_aboard }
  Draft { situation, score, turns: @turns + [turn] }
}

// If the groomer would be idle after a prep, it's moved later, so that the pet waits indoors.
fn with_late_preps(take turns: List<Turn>) -> List<Turn> {
  for at in reverse 1..turns.size {
    idle = turns[at].start - turns[at - 1].end
    edit turn = turns[at - 1]
    if turn.reaches == :prepped {
      turn.start += idle
      turn.end += idle
    }
  }

  turns
}

// Returns none if one of the pet's stages runs into the next, as only begun turns can make it.
fn booking_for(pet: Size, job: Job, turns: [Turn]) -> Booking? {
  [prep, bath, finish] = turns.filter(turn => turn.pet == pet) else panic("a pet has three turns")
  if bath.start < prep.start + job.prep or finish.start < bath.start + job.bath + job.dryer {
    return none
  }

  Booking { job, prep_at: prep.start, bath_at: bath.start, finish_at: finish.start }
}
