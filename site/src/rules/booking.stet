// One pet's time in the van. All times are in minutes from the start of the visit.
import json { Json }
import ./menu { Stage }
import ./van { Limits }

// How many minutes each of a pet's stages takes.
pub data Job { prep: Size, bath: Size, dryer: Size, finish: Size }

pub fn Job.minutes(self) -> Int { Int(@prep) + @bath + @dryer + @finish }

// A span includes the minute `from`, and stops just before `to`.
pub data Span { from: Int, to: Int }

pub fn Span.minutes(self) -> Int { @to - @from }

pub fn Span.is_empty(self) -> Bool { @to <= @from }

pub fn Span.has(self, minute: Int) -> Bool { @from <= minute < @to }

// `present` is how many minutes into the visit it is. That stays at 0 until she has gone ahead and
// the start has passed.
pub fn is_under_way(present: Size) -> Bool {
  claim result == (present >= 1)

  present > 0
}

// These three say where a visit that's under way has got to. A stage with no steps never begins.
pub fn Span.has_begun(self, present: Int) -> Bool {
  claim result == (@from < @to and present >= @from + 1)

  not @is_empty() and @from < present
}

pub fn Span.is_over(self, present: Int) -> Bool {
  claim result == (@from < @to and present >= @to + 1)

  not @is_empty() and @to < present
}

pub fn Span.is_in_hand(self, present: Int) -> Bool { @has_begun(present) and not @is_over(present) }

// Returns the minutes that are in both spans, which may be none.
pub fn Span.overlap(self, other: Span) -> Span {
  from = max(@from, other.from)
  Span { from, to: max(from, min(@to, other.to)) }
}

fn Span.is_clear_of(self, other: Span) -> Bool {
  @is_empty() or other.is_empty() or @to <= other.from or other.to <= @from
}

// When a job's stages start. Drying has no time of its own, since it starts as the bath ends. So
// there's no way to write a booking that leaves a wet pet waiting.
pub data Booking { job: Job, prep_at: Size, bath_at: Size, finish_at: Size }
  where prep_at + job.prep <= bath_at and bath_at + job.bath + job.dryer <= finish_at

pub Job is Json
pub Booking is Json

pub fn Booking.without_waits(job: Job, start: Size) -> Booking {
  bath_at = start + job.prep
  Booking { job, prep_at: start, bath_at, finish_at: bath_at + job.bath + job.dryer }
}

pub fn Booking.span(self, stage: Stage) -> Span {
  rinsed_at = @bath_at + @job.bath
  match stage {
    :prep => Span { from: @prep_at, to: @prep_at + @job.prep }
    :bath => Span { from: @bath_at, to: rinsed_at }
    :dryer => Span { from: rinsed_at, to: rinsed_at + @job.dryer }
    :finish => Span { from: @finish_at, to: @back_at() }
  }
}

pub fn Booking.back_at(self) -> Int { @finish_at + @job.finish }

pub fn Booking.is_aboard(self, minute: Int) -> Bool { @prep_at <= minute < @back_at() }

pub fn Booking.is_in(self, stage: Stage, minute: Int) -> Bool {
  claim result == (@span(stage).from <= minute < @span(stage).to)

  @span(stage).has(minute)
}

// Says whether the groomer has this pet for all of a span, even if that's over several stages.
pub fn Booking.is_handled_throughout(self, span: Span) -> Bool {
  claim result == every minute in span.from..span.to {
    @is_in(:prep, minute) or @is_in(:bath, minute) or @is_in(:finish, minute)
  }

  for minute in span.from..span.to {
    if not Stage.all.any(stage => stage.needs_groomer and @is_in(stage, minute)) { return false }
  }

  true
}

// Says whether the stages that have begun keep their starts, and no other starts in the past.
// `earlier` is none for a pet that wasn't booked.
pub fn Booking.carries_on_from(self, earlier: Booking?, present: Int) -> Bool {
  Stage.all.all(stage => {
    span = @span(stage)
    match earlier {
      some(was) if was.span(stage).has_begun(present) => span.from == was.span(stage).from
      else => not span.has_begun(present)
    }
  })
}

// Says whether two pets never need the groomer, the dryer or the van's power at the same time.
pub fn can_share(a: Booking, b: Booking, limits: Limits) -> Bool {
  a.leaves_groomer_free(b.span(:prep))
    and a.leaves_groomer_free(b.span(:bath))
    and a.leaves_groomer_free(b.span(:finish))
    and a.span(:dryer).is_clear_of(b.span(:dryer))
    and (limits.can_bathe_while_drying
      or (a.dries_apart_from_bath(b) and b.dries_apart_from_bath(a)))
}

fn Booking.leaves_groomer_free(self, during: Span) -> Bool {
  @span(:prep).is_clear_of(during)
    and @span(:bath).is_clear_of(during)
    and @span(:finish).is_clear_of(during)
}

fn Booking.dries_apart_from_bath(self, other: Booking) -> Bool {
  @span(:dryer).is_clear_of(other.span(:bath))
}

// No stage is cut short to make room, and a wet pet goes straight from the tub to the dryer.
pub proof fn each_stage_gets_its_time(booking: Booking) {
  claim booking.span(:prep).minutes() == booking.job.prep
  claim booking.span(:bath).minutes() == booking.job.bath
  claim booking.span(:dryer).minutes() == booking.job.dryer
  claim booking.span(:finish).minutes() == booking.job.finish
  claim booking.span(:dryer).from == booking.span(:bath).to
  claim booking.span(:prep).from == booking.prep_at
    and booking.span(:finish).to == booking.back_at()
}
