// What one pet's steps take in time, water and money.
import json { Json }
import ./menu { Service, Stage, Step }
import ./pet { Coat, Pet }
import ./prices { PriceList }

// `minutes` includes `extra_minutes`, by which she has said that the step is running late. They're
// negative if it's ahead.
pub data Line { key step: Step, minutes: Size, liters: Size, dollars: Size, extra_minutes: Int = 0 }

// Each of these makes one pet's step take more or fewer minutes, and changes no charge or water.
// Earlier versions saved no minutes, since they were always five more.
pub data Adjustment { pet_id: Int, step: Step, minutes: i32 = 5 }
pub Adjustment is Json

pub const minutes_per_tap = 5

pub type Bill { pub readonly pet: Pet, pub readonly lines: List<Line> }
  // There's a line for each step that the pet needs, and for no other.
  claim every step: Step { @lines.any(line => line.step == step) == @pet.needs(step) }
  // No step has two lines, however many services include it.
  claim every later in 0..@lines.size {
    every earlier in 0..later { @lines[earlier].step != @lines[later].step }
  }
  // The lines are in the order that the steps are done, each with its own time and water.
  claim @lines.map(line => line.step) == steps_of(@pet) and @lines.size <= Step.all.size
  claim every later in 0..@lines.size {
    every earlier in 0..later {
      Int(@lines[earlier].step.stage) <= Int(@lines[later].step.stage)
    }
  }
  claim every line in @lines {
    0 < line.minutes == step_minutes(line.step, @pet) + line.extra_minutes
      and line.liters == step_liters(line.step, @pet)
  }

pub fn Bill.new(pet: Pet, prices: PriceList, adjustments: [Adjustment] = []) -> Bill {
  claim result.pet == pet
  claim is_priced_by(result, prices)
  claim result.dollars() == price_of(pet, prices)

  claim if adjustments.is_empty() {
    every line in result.lines { line.extra_minutes == 0 }
  }

  // A step's adjustments add up, and it takes at least a minute.
  claim every line in result.lines {
    line.minutes == max(step_minutes(line.step, pet) + all_added(adjustments, pet.id, line.step), 1)
  }

  Bill {
    pet,
    lines: pet.steps().map(step => line_for(step, pet, prices).adjusted(pet, adjustments)),
  }
}

pub spec fn is_priced_by(bill: Bill, prices: PriceList) -> Bool {
  every line in bill.lines { line.dollars == step_dollars(line.step, bill.pet, prices) }
}

fn Line.adjusted(self, pet: Pet, adjustments: [Adjustment]) -> Line {
  minutes = max(@minutes + minutes_added(adjustments, pet.id, @step), 1)
  Line { ..self, minutes, extra_minutes: minutes - @minutes }
}

fn minutes_added(adjustments: [Adjustment], pet_id: Int, step: Step) -> Int {
  claim result == all_added(adjustments, pet_id, step)

  adjustments.sum(it => if it.pet_id == pet_id and it.step == step { Int(it.minutes) } else { 0 })
}

spec fn all_added(adjustments: [Adjustment], pet_id: Int, step: Step) -> Int {
  adjustments.filter(it => it.pet_id == pet_id and it.step == step).sum(it => Int(it.minutes))
}

// Returns the adjustments with one more, which adds just `minutes` to a line. If the step is held
// at one minute, that includes making up for what couldn't be taken off.
pub fn with_adjustment(
  adjustments: [Adjustment],
  pet_id: Int,
  line: Line,
  minutes: Int,
) -> List<Adjustment> {
  claim all_added(result, pet_id, line.step) == line.extra_minutes + minutes
  claim every id: Int {
    every step: Step {
      (id == pet_id and step == line.step)
        or all_added(result, id, step) == all_added(adjustments, id, step)
    }
  }

  held_back = line.extra_minutes - minutes_added(adjustments, pet_id, line.step)
  adjustments + [Adjustment { pet_id, step: line.step, minutes: i32(held_back + minutes) }]
}

// What a pet should come to, going down the menu and counting each step that it needs once.
pub spec fn price_of(pet: Pet, prices: PriceList) -> Int {
  steps_of(pet).sum(step => step_dollars(step, pet, prices))
}

pub spec fn water_for(pet: Pet) -> Int { steps_of(pet).sum(step => step_liters(step, pet)) }

spec fn steps_of(pet: Pet) -> [Step] { Step.all.filter(step => pet.needs(step)) }

// This is the price that the owner sees.
pub fn Bill.dollars(self) -> Int {
  claim never panics

  @lines.sum(line => line.dollars)
}

pub fn Bill.liters(self) -> Int {
  claim result == water_for(@pet)

  @lines.sum(line => line.liters)
}

pub fn Bill.lines_in(self, stage: Stage) -> List<Line> {
  @lines.filter(line => line.step.stage == stage)
}

pub fn Bill.minutes_in(self, stage: Stage) -> Int {
  claim result == stage_minutes(@lines, stage)

  @lines_in(stage).sum(line => line.minutes)
}

pub spec fn stage_minutes(lines: [Line], stage: Stage) -> Int {
  lines.filter(line => line.step.stage == stage).sum(line => line.minutes)
}

// Returns how much more the services would cost if each were charged for all of its steps.
pub fn Bill.dollars_saved(self) -> Int {
  @lines.sum(line => line.dollars * max(@pet.services_with(line.step).size - 1, 0))
}

// Time and water are rounded up, so that neither runs out. A price goes to the nearest dollar.
pub fn line_for(step: Step, pet: Pet, prices: PriceList) -> Line {
  claim result.step == step
  claim result.minutes == step_minutes(step, pet) and result.minutes > 0
  claim result.liters == step_liters(step, pet)
  claim result.dollars == step_dollars(step, pet, prices)

  work = scale(step, pet, pet.size.work_percent)
  water = scale(step, pet, pet.size.water_percent)
  Line {
    step,
    minutes: (Int(step.minutes) * work).ceil_div(unscaled),
    liters: (Int(step.liters) * water).ceil_div(unscaled),
    dollars: (prices.base(step) * work + unscaled / 2) / unscaled,
  }
}

// A scale is one percentage times another.
const unscaled = 100 * 100

fn scale(step: Step, pet: Pet, size_percent: u16) -> Int {
  match step.scaling {
    :flat => unscaled
    :size => Int(size_percent) * 100
    :size_and_coat => Int(size_percent) * Int(pet.coat.percent)
  }
}

// The figures that a step should have. These don't use `scale`, so a mistake there can't hide.
spec fn step_minutes(step: Step, pet: Pet) -> Int {
  opaque
  (in_ten_thousandths(step.minutes, step, pet.size.work_percent, pet.coat) + 9999) / 10_000
}

spec fn step_liters(step: Step, pet: Pet) -> Int {
  opaque
  (in_ten_thousandths(step.liters, step, pet.size.water_percent, pet.coat) + 9999) / 10_000
}

spec fn step_dollars(step: Step, pet: Pet, prices: PriceList) -> Int {
  opaque
  (in_ten_thousandths(prices.base(step), step, pet.size.work_percent, pet.coat) + 5000) / 10_000
}

spec fn in_ten_thousandths(figure: Int, step: Step, size_percent: Int, coat: Coat) -> Int {
  for_size = if step.scaling == :flat { 100 } else { size_percent }
  for_coat = if step.scaling == :size_and_coat { Int(coat.percent) } else { 100 }
  figure * (for_size * for_coat)
}

// A step's time, water and price don't depend on which services asked for it, or on how many did.
pub proof fn sharing_a_step_adds_nothing(a: Bill, b: Bill, prices: PriceList) {
  require a.pet.size == b.pet.size and a.pet.coat == b.pet.coat
  require is_priced_by(a, prices) and is_priced_by(b, prices)
  claim every one in a.lines {
    every other in b.lines {
      if one.step == other.step and one.extra_minutes == other.extra_minutes { one == other }
    }
  }
}

// Two bills have the same steps, each with the same price and water.
pub spec fn charges_the_same(a: Bill, b: Bill) -> Bool {
  a.lines.map(it => (it.step, it.dollars, it.liters))
    == b.lines.map(it => (it.step, it.dollars, it.liters))
}

pub proof fn adjustments_change_no_charge(prices: PriceList) {
  claim every a: Bill {
    every b: Bill {
      if a.pet == b.pet and is_priced_by(a, prices) and is_priced_by(b, prices) {
        charges_the_same(a, b)
      }
    }
  }
}

// An owner never pays more for adding services whose steps the pet was getting anyway.
pub proof fn an_included_service_is_free(pet: Pet, with_more: Pet, prices: PriceList) {
  require with_more == Pet { ..pet, services: with_more.services }
  require every step: Step {
    includes(with_more.services, step) == includes(pet.services, step)
  }

  claim price_of(with_more, prices) == price_of(pet, prices)

  // Every service has a step, so the two pets need the same walks too.
  prove every service: Service { service.steps.has(service.steps[0]) }
  prove with_more.services.is_empty() == pet.services.is_empty()
  prove every step: Step { with_more.needs(step) == pet.needs(step) }
}

spec fn includes(services: [Service], step: Step) -> Bool {
  any service in services { service.steps.has(step) }
}

// Nothing is done to a pet before it's walked out or once it's back, and it isn't wetted once dry.
pub proof fn no_step_is_out_of_turn(bill: Bill, earlier: Size, later: Size) {
  require earlier < later < bill.lines.size

  spec first = bill.lines[earlier].step
  spec then = bill.lines[later].step
  claim first != :hand_back and then != :fetch
  claim if first is :dry | :hand_dry { then.liters == 0 }
}
