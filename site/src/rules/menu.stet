// What the groomer offers, and the steps that each service is made of.
import json { Json }

// Every pet goes through the stages in this order, and skips any that has no steps.
pub table Stage | label: Str | needs_groomer: Bool {
  prep          | "Prep"     | true
  bath          | "Bath"     | true
  dryer         | "Dryer"    | false
  finish        | "Finish"   | true
}

// What makes a step take more time, water and money than it does for a small, smooth pet.
pub type Scaling = flat | size | size_and_coat

// The steps are listed in the order that they're done, with the figures for a small, smooth pet.
// Hand drying is part of the bath, so that the groomer never leaves a pet wet in the tub.
pub table Step | label: Str | stage: Stage | scaling: Scaling | minutes: u8 | liters: u8
    | dollars: u8 {
  fetch      | "Walk out to the van" | :prep   | :flat          | 3  | 0  | 0
  nails      | "Clip nails"          | :prep   | :size          | 5  | 0  | 12
  ears       | "Clean ears"          | :prep   | :flat          | 3  | 0  | 5
  teeth      | "Brush teeth"         | :prep   | :flat          | 5  | 0  | 10
  few_mats   | "Remove a few mats"   | :prep   | :size          | 8  | 0  | 12
  heavy_mats | "Remove heavy mats"   | :prep   | :size          | 20 | 0  | 30
  brush      | "Brush out"           | :prep   | :size_and_coat | 4  | 0  | 5
  flea_soak  | "Flea soak"           | :bath   | :size          | 8  | 6  | 14
  shampoo    | "Shampoo and rinse"   | :bath   | :size_and_coat | 8  | 12 | 18
  condition  | "Condition"           | :bath   | :size_and_coat | 3  | 5  | 6
  hand_dry   | "Dry by hand"         | :bath   | :size_and_coat | 14 | 0  | 14
  dry        | "Dry in the dryer"    | :dryer  | :size_and_coat | 16 | 0  | 7
  rake       | "Rake out undercoat"  | :finish | :size_and_coat | 7  | 0  | 10
  clip       | "Clip and style"      | :finish | :size_and_coat | 12 | 0  | 16
  tidy       | "Trim face and feet"  | :finish | :size          | 6  | 0  | 10
  balm       | "Rub in paw balm"     | :finish | :flat          | 2  | 0  | 5
  hand_back  | "Walk back inside"    | :finish | :flat          | 2  | 0  | 0
}

pub table Service | label: Str       | is_extra: Bool | steps: [Step] {
  bath            | "Bath and brush" | false          | [:ears, :brush, :shampoo, :dry]
  haircut         | "Full haircut"   | false          | [:nails, :brush, :shampoo, :dry, :clip, :tidy]
  deshed          | "De-shed"        | false          | [:brush, :shampoo, :condition, :dry, :rake]
  flea_bath       | "Flea bath"      | false          | [:flea_soak, :shampoo, :dry]
  tidy_up         | "Tidy-up"        | false          | [:nails, :brush, :tidy]
  nail_trim       | "Nail trim"      | false          | [:nails]
  teeth           | "Teeth"          | true           | [:teeth]
  ears            | "Ears"           | true           | [:ears]
  paw_balm        | "Paw balm"       | true           | [:balm]
}

pub Step is Json
pub Service is Json

// Doing the steps in the order of their list never means going back to an earlier stage.
claim every a: Step {
  every b: Step {
    if Int(a) < Int(b) { Int(a.stage) <= Int(b.stage) }
  }
}

// The groomer can leave a pet only while it's in the dryer, and water is used only in the tub.
claim every step: Step { (step.stage == :dryer) == (step == :dry) }
claim every stage: Stage { stage.needs_groomer == (stage != :dryer) }
claim every step: Step { step.liters == 0 or step.stage == :bath }
