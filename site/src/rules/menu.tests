// No rule says what these figures should be, so they're written out again here. Changing the menu
// then takes two edits, and a slip in one is noticed.

fn figures(step: Step) -> Text {
  "{step.label}: {step.minutes} min, {step.liters} L, ${step.dollars}, {step.scaling.name}"
}

fn steps_in(stage: Stage) -> List<Text> {
  Step.all.filter(step => step.stage == stage).map(figures)
}

test "each step has its stage, its place and its figures" {
  expect steps_in(:prep) == [
    "Walk out to the van: 3 min, 0 L, $0, flat",
    "Clip nails: 5 min, 0 L, $12, size",
    "Clean ears: 3 min, 0 L, $5, flat",
    "Brush teeth: 5 min, 0 L, $10, flat",
    "Remove a few mats: 8 min, 0 L, $12, size",
    "Remove heavy mats: 20 min, 0 L, $30, size",
    "Brush out: 4 min, 0 L, $5, size_and_coat",
  ]
  expect steps_in(:bath) == [
    "Flea soak: 8 min, 6 L, $14, size",
    "Shampoo and rinse: 8 min, 12 L, $18, size_and_coat",
    "Condition: 3 min, 5 L, $6, size_and_coat",
    "Dry by hand: 14 min, 0 L, $14, size_and_coat",
  ]
  expect steps_in(:dryer) == ["Dry in the dryer: 16 min, 0 L, $7, size_and_coat"]
  expect steps_in(:finish) == [
    "Rake out undercoat: 7 min, 0 L, $10, size_and_coat",
    "Clip and style: 12 min, 0 L, $16, size_and_coat",
    "Trim face and feet: 6 min, 0 L, $10, size",
    "Rub in paw balm: 2 min, 0 L, $5, flat",
    "Walk back inside: 2 min, 0 L, $0, flat",
  ]
}

fn offers(is_extra: Bool) -> List<Text> {
  services = Service.all.filter(service => service.is_extra == is_extra)
  services.map(service => "{service.label}: {service.steps.map(step => step.name).join(" ")}")
}

test "each service and extra has its steps" {
  expect offers(false) == [
    "Bath and brush: ears brush shampoo dry",
    "Full haircut: nails brush shampoo dry clip tidy",
    "De-shed: brush shampoo condition dry rake",
    "Flea bath: flea_soak shampoo dry",
    "Tidy-up: nails brush tidy",
    "Nail trim: nails",
  ]
  expect offers(true) == ["Teeth: teeth", "Ears: ears", "Paw balm: balm"]
}
