// Where the groomer taps in one pet's size, coat, services and extras.
import icons { Icon }
import ../rules/bill { Bill }
import ../rules/menu { Service }
import ../rules/pet { Coat, Fur, Mats, Pet, PetSize }
import ../saved
import ../words { money }
import ./choice { Choices, Option, Toggle }
import ./portrait { Portrait }

pub view PetEditor(pet: Pet) {
  <div class="editor">
    <Identity pet={pet}/>
    <Build pet={pet}/>
    <Choices legend="Services" class="services">
      for service in Service.all.filter(it => not it.is_extra) {
        <ServiceTile pet={pet} service={service}/>
      }
    </Choices>
    <Extras pet={pet}/>
    <label>
      <input
        type="checkbox"
        role="switch"
        checked={pet.is_hand_dried}
        on.change={saved.change_pet(pet.id, it => it.is_hand_dried = checked)}
      />
      "Won't go in the dryer, so dry by hand"
    </label>
    <label>
      <input
        type="checkbox"
        role="switch"
        checked={pet.is_postponed}
        on.change={saved.change_pet(pet.id, it => it.is_postponed = checked)}
      />
      "Leave for another day"
    </label>
  </div>
}

view Identity(pet: Pet) {
  <div class="identity">
    <input
      aria-label="Name"
      placeholder="Name"
      maxlength="24"
      autocomplete="off"
      value={pet.name}
      on.input={saved.change_pet(pet.id, it => it.name = copy value)}
    />
    <div class="swatches" role="radiogroup" aria-label="Color">
      for fur in Fur.all {
        <input
          type="radio"
          name="fur"
          aria-label={fur.label}
          style.background-color={fur.color}
          checked={pet.fur == fur}
          on.change={saved.change_pet(pet.id, it => it.fur = fur)}
        />
      }
    </div>
    <button
      class="ghost icon"
      aria-label="Remove {pet.title()}"
      on.click={saved.remove_pet(pet.id)}
    >
      <Icon name={icons.trash_2}/>
    </button>
  </div>
}

view Build(pet: Pet) {
  <Choices legend="Size">
    for size in PetSize.all {
      <Option
        group="size"
        label={size.label}
        is_chosen={pet.size == size}
        on.choose={saved.change_pet(pet.id, it => it.size = size)}
      >
        <small>{size.weight}</small>
      </Option>
    }
  </Choices>
  <Choices legend="Coat">
    for coat in Coat.all {
      <Option
        group="coat"
        label={coat.label}
        is_chosen={pet.coat == coat}
        on.choose={saved.change_pet(pet.id, it => it.coat = coat)}
      >
        <Portrait pet={Pet { ..copy pet, coat, size: :giant }}/>
      </Option>
    }
  </Choices>
}

view Extras(pet: Pet) {
  <Choices legend="Extras">
    for service in Service.all.filter(it => it.is_extra) {
      <ServiceTile pet={pet} service={service}/>
    }
  </Choices>
  <Choices legend="Mats to remove">
    for mats in Mats.all {
      <Option
        group="mats"
        label={mats.label}
        is_chosen={pet.mats == mats}
        on.choose={saved.change_pet(pet.id, it => it.mats = mats)}
      >
        <small class="difference">{difference(pet, Pet { ..copy pet, mats })}</small>
      </Option>
    }
  </Choices>
}

view ServiceTile(pet: Pet, service: Service) {
  is_on = pet.services.has(service)
  with_it = if is_on { pet } else { Pet { ..pet, services: pet.services + [service] } }

  <Toggle
    label={service.label}
    is_on={is_on}
    on.toggle={saved.change_pet(pet.id, it => it.choose(service, value))}
  >
    <small class="difference">{difference(pet, with_it)}</small>
  </Toggle>
}

// Says what a tap would do to the pet's price, given the steps that it's already getting.
fn difference(pet: Pet, changed: Pet) -> Text {
  if changed == pet { return "✓" }
  if changed.steps() == pet.steps() { return "Included" }
  more = Bill(changed, saved.prices).dollars() - Bill(pet, saved.prices).dollars()
  if more < 0 { "−{money(-more)}" } else { "+{money(more)}" }
}
