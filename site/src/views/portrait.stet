// A drawing of a pet, which follows its species, size, coat and color.
import ../rules/pet { Coat, Pet, PetSize }

table height_of(size: PetSize) -> F64 {
  :small  => 0.7
  :medium => 0.8
  :large  => 0.9
  :giant  => 1.0
}

pub view Portrait(pet: Pet) {
  <svg class="portrait" viewBox="-50 -100 100 100" aria-hidden="true"><Figure pet={pet}/></svg>
}

// The pet sits on the origin, and a giant one is 100 units tall.
pub view Figure(pet: Pet) {
  <g
    class="fur"
    style.color={pet.fur.color}
    transform="scale({height_of(pet.size)}) translate(-50 -100)"
  >
    <Body coat={pet.coat}/>
    match pet.species {
      :dog => <DogHead coat={pet.coat}/>
      :cat => <CatHead/>
    }
    for x in [41, 59] {
      <circle class="ink" cx={x} cy="33" r="3"/>
      <circle class="glint" cx={x + 1} cy="32" r="1"/>
    }
  </g>
}

view Body(coat: Coat) {
  is_fluffy = coat is :long | :double

  <path class="tail" stroke-width={if is_fluffy { 11 } else { 5 }} d="M72 90q18-4 15-26"/>
  if coat == :curly { <Curls x={87} y={62}/> }
  <ellipse class="shade" cx="50" cy="88" rx="31" ry="11"/>
  <path d="M32 96C26 72 34 50 50 50s24 22 18 46z"/>
  if is_fluffy {
    <path d="M29 36l-9 12 7 1-5 11 8-1-3 11h46l-3-11 8 1-5-11 7-1-9-12z"/>
    <path class="pale" d="M35 54l-1 14 5-2 2 13 4-3 5 12 5-12 4 3 2-13 5 2-1-14z"/>
  } else if coat == :curly {
    <Curls x={42} y={67}/>
    <Curls x={58} y={67}/>
  } else {
    <ellipse class="pale" cx="50" cy="72" rx="9" ry="14"/>
  }
  <ellipse class="pale" cx="40" cy="95" rx="8" ry="5"/>
  <ellipse class="pale" cx="60" cy="95" rx="8" ry="5"/>
  <path class="bandana" d="M33 52h34q-4 10-17 17-13-7-17-17z"/>
}

view DogHead(coat: Coat) {
  if coat == :double { <PointedEars/> }
  <ellipse cx="50" cy="36" rx="23" ry="21"/>
  <ellipse class="pale" cx="50" cy="45" rx="13" ry="10"/>
  match coat {
    :smooth => <path
      class="shade"
      d="M38 17C22 14 14 34 21 44c9 2 13-14 17-27zM62 17c16-3 24 17 17 27-9 2-13-14-17-27z"
    />
    :wiry => {
      <path class="shade" d="M41 16l-20-4 3 20zM59 16l20-4-3 20z"/>
      <path
        class="pale"
        d="M39 39l-7 17 7-2 2 8 5-4 4 6 4-6 5 4 2-8 7 2-7-17zM33 29l13-6v6zM67 29l-13-6v6z"
      />
    }
    :long => <path
      class="shade"
      d="M42 16C20 14 14 40 14 60l6-3 3 8 4-6 5 3c2-16 0-32 10-46zM58 16c22-2 28 24 28 44l-6-3-3 8-4-6-5 3c-2-16 0-32-10-46z"
    />
    :curly => for (x, y) in [(24, 31), (22, 44), (76, 31), (78, 44), (44, 15), (56, 15)]
        key (x, y) {
      <Curls x={x} y={y}/>
    }
    :double => <path class="pale" d="M46 38l4-20 4 20z"/>
  }
  <path class="pink" d="M46.5 48h7v4a3.5 3.5 0 0 1-7 0z"/>
  <ellipse class="ink" cx="50" cy="41" rx="4.5" ry="3.2"/>
  <path class="line" d="M43 47q4 3 7-2 3 5 7 2"/>
}

view CatHead() {
  <PointedEars/>
  <ellipse cx="50" cy="37" rx="25" ry="19"/>
  <path class="shade" d="M48 18l2 10 2-10zM41 19l3 7 1-8zM59 19l-3 7-1-8z"/>
  <ellipse class="pale" cx="50" cy="45" rx="10" ry="7"/>
  <path class="pink" d="M46 39h8l-4 5z"/>
  <path class="line" d="M44 46q4 2 6-2 2 4 6 2M36 42l-17-2M36 46l-16 4M64 42l17-2M64 46l16 4"/>
}

view PointedEars() {
  <path class="shade" d="M27 31L28 3l19 15zM73 31L72 3 53 18z"/>
  <path class="pink" d="M31 24V11l9 8zM69 24V11l-9 8z"/>
}

view Curls(x: Int, y: Int) {
  <circle class="curls" cx={x} cy={y} r="6" pathLength="7"/>
}
