// What one pet's steps take in time, water and money.
import ./menu { Stage, Step }
import ./pet { Pet }
import ./prices { PriceList }

pub data Line { key step: Step, minutes: Size, liters: Size, dollars: Size }

pub type Bill { pub readonly pet: Pet, pub readonly lines: List<Line> }
  // There's a line for each step that the pet needs, and for no other.
  claim every step: Step { @lines.any(line => line.step == step) == @pet.needs(step) }
  // No step has two lines, however many services include it.
  claim every later in 0..@lines.size {
    every earlier in 0..later { @lines[earlier].step != @lines[later].step }
  }

pub fn Bill.new(pet: Pet, prices: PriceList) -> Bill {
  Bill { pet, lines: pet.steps().map(step => line_for(step, pet, prices)) }
}

pub fn Bill.dollars(self) -> Int { @lines.sum(line => line.dollars) }

pub fn Bill.liters(self) -> Int { @lines.sum(line => line.liters) }

pub fn Bill.lines_in(self, stage: Stage) -> List<Line> {
  @lines.filter(line => line.step.stage == stage)
}

pub fn Bill.minutes_in(self, stage: Stage) -> Int { @lines_in(stage).sum(line => line.minutes) }

// Returns how much more the services would cost if each were charged for all of its steps.
pub fn Bill.dollars_saved(self) -> Int {
  @lines.sum(line => line.dollars * max(@pet.services_with(line.step).size - 1, 0))
}

// Time and water are rounded up, so that neither runs out. A price goes to the nearest dollar.
pub fn line_for(step: Step, pet: Pet, prices: PriceList) -> Line {
  work = scale(step, pet, pet.size.work_percent)
  water = scale(step, pet, pet.size.water_percent)
  Line {
    step,
    minutes: (Int(step.minutes) * work).ceil_div(unscaled),
    liters: (Int(step.liters) * water).ceil_div(unscaled),
    dollars: (prices.base(step) * work + unscaled / 2) / unscaled,
  }
}

// A scale is one percentage times another.
const unscaled = 100 * 100

fn scale(step: Step, pet: Pet, size_percent: u16) -> Int {
  match step.scaling {
    :flat => unscaled
    :size => Int(size_percent) * 100
    :size_and_coat => Int(size_percent) * Int(pet.coat.percent)
  }
}

// A step's time, water and price don't depend on which services asked for it, or on how many did.
pub proof fn sharing_a_step_adds_nothing(a: Pet, b: Pet, prices: PriceList) {
  require a.size == b.size and a.coat == b.coat
  claim every one in Bill(a, prices).lines {
    every other in Bill(b, prices).lines {
      if one.step == other.step { one == other }
    }
  }
}
