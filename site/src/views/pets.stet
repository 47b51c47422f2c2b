// The pets at this house, with a tab for each.
import icons { Icon }
import widgets/tabs
import ../rules/pet { Pet, Species }
import ../rules/visit { max_pets }
import ../saved
import ../words { money }
import ./pet_editor { PetEditor }
import ./portrait { Portrait }

pub view Pets() {
  var chosen_id = 0
  live pets = saved.visit.pets
  live current = @pets.first_where(pet => pet.id == @chosen_id) else @pets.first()

  fn add(species: Species) { @chosen_id = saved.add_pet(species) else return }

  <section class="panel" aria-label="Pets" tabindex="-1">
    <header>
      <h2>"Pets"</h2>
      for species in Species.all {
        <button class="small" disabled={saved.visit.is_full()} on.click={add(species)}>
          <Icon name={if species == :dog { icons.dog } else { icons.cat }}/>
          "Add a {species.name}"
        </button>
      }
    </header>
    if saved.is_example {
      <p class="muted">"This is an example. Next house clears it."</p>
    }
    if saved.visit.is_full() {
      <p class="muted">"One visit takes up to {max_pets} pets."</p>
    }
    if @current is some(pet) {
      <tabs.Tabs
        id="pets"
        class="pet-tabs"
        aria-label="Pets at this house"
        items={@pets.map(it => it.id)}
        selected={pet.id}
        on.select={@chosen_id = value}
      >
        view label(id) {
          if @pets.first_where(it => it.id == id) is some(listed) { <PetTab pet={listed}/> }
        }
      </tabs.Tabs>
      <tabs.Panel id="pets">
        <PetEditor key={pet.id} pet={pet}/>
      </tabs.Panel>
    } else {
      <div class="empty">
        <Portrait pet={Pet { id: 0, size: :giant, coat: :long }}/>
        <p>"Who's at this house? Add a dog or a cat to start a quote."</p>
      </div>
    }
  </section>
}

view PetTab(pet: Pet) {
  <Portrait pet={pet}/>
  <strong class="tab-name">{pet.title()}</strong>
  <small class="tab-price">
    if saved.estimate.bills.first_where(bill => bill.pet.id == pet.id) is some(bill) {
      {money(bill.dollars())}
    } else {
      "Not today"
    }
  </small>
}
