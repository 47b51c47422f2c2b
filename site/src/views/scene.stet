// The house and a cutaway of the van, with everyone where the plan has them at one minute.
import ../rules/agenda { Appointment, Place }
import ./portrait { Figure }
import ./scenery { DryerDoor, Groomer, House, Street, Tub, Van }

// `liters` is the level at the start. After a fill partway through, it may be more than would fit.
pub view Scene(appointments: [Appointment], liters: Int, capacity: Int, minute: Int) {
  places = appointments.map(it => it.place_at(minute, appointments))
  is_bathing = places.has(:busy(:bath))
  is_at_table = places.any(place => place is :busy(:prep | :finish))

  <svg
    class="scene"
    viewBox="0 0 760 275"
    role="img"
    aria-label="The van, parked outside the house"
  >
    <Street/>
    <House/>
    <RoofTank
      liters={min(liters - appointments.sum(it => it.liters_used_by(minute)), capacity)}
      capacity={capacity}
    />
    <Van/>
    for i, appointment in appointments key appointment.bill.pet.id {
      spot = spot_for(i, places)
      <g class="pet" style.translate="{spot.x}px {spot.y}px" style.scale={spot.scale}>
        <Figure pet={appointment.bill.pet}/>
        if places[i] == :home {
          <path class="sparkle" d="M32-104q2 13 13 15-11 2-13 15-2-13-13-15 11-2 13-15z"/>
        }
      </g>
    }
    <Tub is_in_use={is_bathing}/>
    <DryerDoor is_in_use={places.has(:busy(:dryer))}/>
    <g class="groomer" class.at-table={is_at_table} class.at-tub={is_bathing}>
      <Groomer is_busy={is_at_table or is_bathing}/>
    </g>
  </svg>
}

type Spot { x: Int, y: Int, scale: F64 }

// Each pet has its own place in the window, and those that are waiting take the next free crate.
fn spot_for(pet: Size, places: [Place]) -> Spot {
  match places[pet] {
    :indoors | :home => Spot { x: 45 + pet % 3 * 44, y: 221 - pet / 3 * 59, scale: 0.55 }
    :busy(:prep | :finish) => Spot { x: 293, y: 169, scale: 0.95 }
    :busy(:bath) => Spot { x: 437, y: 180, scale: 0.95 }
    :busy(:dryer) | :dry => Spot { x: 541, y: 201, scale: 0.86 }
    :waiting => Spot {
      x: 627,
      y: 202 - 70 * places[..pet].count(it => it == :waiting),
      scale: 0.62,
    }
  }
}

view RoofTank(liters: Int, capacity: Int) {
  <rect
    x="355"
    y="20"
    width="170"
    height="32"
    rx="9"
    fill="white"
    stroke={if liters < 0 { "#e2452f" } else { "#0e4644" }}
    stroke-width="3"
  />
  <rect x="360" y="25" width={160 * max(liters, 0) / capacity} height="22" rx="5" fill="#8fd0f5"/>
  <text class="tank-level" x="440" y="42">
    if liters < 0 { "Out of water" } else { "{liters} L" }
  </text>
}
