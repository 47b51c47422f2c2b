// What the tests of a visit that's under way share.
import random
import ./bill { Line }
import ./booking { Span }
import ./example
import ./menu { Service, Stage }
import ./pet { Coat, Mats, PetSize }
import ./visit { Visit }
import ./wall_clock { WallMinute }
import ./workday { Workday }

pub const start: WallMinute = 1000

pub fn agreed_example() -> Workday {
  var day = example.day()
  day.go_ahead(start)
  day
}

// One stage that has steps.
pub data Work { pet_id: Int, stage: Stage, span: Span, lines: List<Line> }

pub fn work_in(day: Workday) -> List<Work> {
  estimate = day.estimate()
  var all = List<Work>()
  for at, it in estimate.bills {
    for stage in Stage.all {
      (span, lines) = (estimate.schedule.bookings[at].span(stage), it.lines_in(stage))
      if not lines.is_empty() { all.push(Work { pet_id: it.pet.id, stage, span, lines }) }
    }
  }

  all
}

pub fn same_stage(all: [Work], pet_id: Int, stage: Stage) -> Work? {
  all.first_where(it => it.pet_id == pet_id and it.stage == stage)
}

// Makes a change that one tap could, or now and then two at once.
pub fn changed_at_random(visit: Visit, seed: u64) -> Visit {
  var rng = random.new(seed), changed = visit
  for _ in 0..1 + rng.below(5) / 4 {
    id = changed.pets.get(rng.below(changed.pets.size + 1))?.id else 0
    choice = rng.below(360)
    match rng.below(10) {
      0 => if changed.pets.size < 4 {
        _ = changed.add(if choice < 240 { :dog } else { :cat })
      }
      1 => _ = changed.remove(id)
      2 => changed.change(id, it => it.is_postponed = not it.is_postponed)
      3 => changed.change(id, it => it.is_hand_dried = not it.is_hand_dried)
      4 => changed.change(id, it => it.size = PetSize.all[choice % 4])
      5 => changed.change(id, it => it.coat = Coat.all[choice % 5])
      6 => changed.change(id, it => it.mats = Mats.all[choice % 3])
      else => {
        service = Service.all[choice % 9]
        changed.change(id, it => it.choose(service, not it.services.has(service)))
      }
    }
  }

  changed
}
