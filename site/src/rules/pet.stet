// A pet, what's been chosen for it, and the steps that those choices come to.
import json { Json }
import ./menu { Service, Step }

pub table Species | label: Str {
  dog             | "Dog"
  cat             | "Cat"
}

// The percentages scale a step's figures. `work` is for its time and its price.
pub table PetSize | label: Str | weight: Str  | work_percent: u16 | water_percent: u16 {
  small           | "Small"    | "to 10 kg"   | 100               | 100
  medium          | "Medium"   | "to 25 kg"   | 125               | 150
  large           | "Large"    | "to 40 kg"   | 160               | 220
  giant           | "Giant"    | "over 40 kg" | 200               | 300
}

pub table Coat | label: Str | percent: u16 {
  smooth       | "Smooth"   | 100
  wiry         | "Wiry"     | 115
  long         | "Long"     | 130
  curly        | "Curly"    | 140
  double       | "Double"   | 150
}

pub table Mats | label: Str {
  clear        | "None"
  few          | "A few"
  heavy        | "Heavy"
}

pub table Fur | label: Str | color: Literal {
  golden      | "Golden"   | "#e0a04e"
  cream       | "Cream"    | "#ecd9b8"
  brown       | "Brown"    | "#9c6240"
  gray        | "Gray"     | "#9fa6ad"
  black       | "Black"    | "#55515a"
}

pub data Pet {
  key id: Int,
  name: Text = "",
  species: Species = :dog,
  size: PetSize = :medium,
  coat: Coat = :smooth,
  fur: Fur = :golden,
  services: List<Service> = [],
  mats: Mats = :clear,
  is_hand_dried: Bool = false,
  is_postponed: Bool = false,
}

pub Species is Json
pub PetSize is Json
pub Coat is Json
pub Mats is Json
pub Fur is Json
pub Pet is Json

pub fn Pet.title(self) -> Text {
  if @name.is_blank() { "{@species.label} {@id}" } else { @name.trim() }
}

pub fn Pet.choose(edit self, service: Service, is_chosen: Bool) {
  claim self == Pet { ..old self, services: @services }
  claim every other: Service {
    @services.has(other) == if other == service { is_chosen } else { (old @services).has(other) }
  }

  @services.retain(other => other != service)
  if is_chosen { @services.push(service) }
}

pub fn Pet.has_work(self) -> Bool { not @services.is_empty() or @mats != :clear }

pub fn Pet.is_booked(self) -> Bool {
  claim result == (not @is_postponed and any step: Step { @needs(step) })

  @has_work() and not @is_postponed
}

// Returns the chosen services that include a step. Hand drying stands in for the dryer.
pub fn Pet.services_with(self, step: Step) -> List<Service> {
  listed = if step == :hand_dry { Step.dry } else { step }
  Service.all.filter(service => @services.has(service) and service.steps.has(listed))
}

fn Pet.asks_for(self, step: Step) -> Bool { @services.any(service => service.steps.has(step)) }

pub fn Pet.needs(self, step: Step) -> Bool {
  match step {
    :fetch | :hand_back => @has_work()
    :few_mats => @mats == :few
    :heavy_mats => @mats == :heavy
    :dry => @asks_for(:dry) and not @is_hand_dried
    :hand_dry => @asks_for(:dry) and @is_hand_dried
    else => @asks_for(step)
  }
}

// Merges the chosen services into one list of steps, in the order that they're done.
pub fn Pet.steps(self) -> List<Step> {
  claim every step: Step { result.has(step) == @needs(step) }
  claim every later in 0..result.size {
    every earlier in 0..later { result[earlier] != result[later] }
  }

  claim every later in 0..result.size {
    every earlier in 0..later { Int(result[earlier].stage) <= Int(result[later].stage) }
  }

  Step.all.filter(step => @needs(step))
}

// Merging loses nothing that the owner asked for.
pub proof fn every_service_is_done_in_full(pet: Pet, service: Service, step: Step) {
  require pet.services.has(service) and service.steps.has(step)
  claim pet.needs(if step == :dry and pet.is_hand_dried { :hand_dry } else { step })
}

// Nor does it add anything. A step is part of a chosen service, or there's another reason for it.
pub proof fn no_step_is_unasked_for(pet: Pet, step: Step) {
  require pet.needs(step)
  claim match step {
    :fetch | :hand_back => pet.services.size > 0 or pet.mats != :clear
    :few_mats => pet.mats == :few
    :heavy_mats => pet.mats == :heavy
    :hand_dry => pet.is_hand_dried and pet.needs(:shampoo)
    else => any service in pet.services { service.steps.has(step) }
  }
}

// Mats are removed even with no service, and a pet that has anything done is walked out and back.
pub proof fn mats_and_walks_are_never_left_out(pet: Pet) {
  claim if pet.mats == :few { pet.needs(:few_mats) }
  claim if pet.mats == :heavy { pet.needs(:heavy_mats) }
  claim every step: Step {
    if pet.needs(step) { pet.needs(:fetch) and pet.needs(:hand_back) }
  }
}

// No choice of services sends a pet home wet, or has it dried twice.
pub proof fn a_wet_pet_is_dried_once(pet: Pet, step: Step) {
  require pet.needs(step) and step.liters > 0
  claim pet.needs(:dry) != pet.needs(:hand_dry)
}

// A pet that won't go in the dryer is never sent there.
pub proof fn a_hand_dried_pet_skips_the_dryer(pet: Pet, step: Step) {
  require pet.is_hand_dried and step.stage == :dryer
  claim not pet.needs(step)
}
