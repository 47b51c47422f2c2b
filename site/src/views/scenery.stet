// The parts of the street scene that don't depend on the pets. The ground is at y = 250.

pub view Street() {
  <rect class="sky" width="760" height="275"/>
  <circle cx="212" cy="30" r="17" fill="#ffdf8a"/>
  <path class="hedge" d="M0 250V170q60-50 130-10 60-40 110 0t200 0 220-20q60-40 100 10v100z"/>
  <rect y="250" width="760" height="25" fill="#77797f"/>
  <rect y="246" width="222" height="29" fill="#b9b5ac"/>
}

pub view House() {
  <rect x="146" y="26" width="20" height="40" fill="#a84a3a"/>
  <rect x="10" y="84" width="196" height="162" fill="#f6d9b0"/>
  <path d="M0 90L108 26l108 64z" fill="#cf5f4a"/>
  <rect
    x="20"
    y="104"
    width="138"
    height="120"
    rx="5"
    fill="#fff6da"
    stroke="white"
    stroke-width="5"
  />
  <path d="M20 164h138" stroke="white" stroke-width="5"/>
  <path d="M167 246v-70a16 16 0 0 1 32 0v70z" fill="#0f7b76"/>
  <circle cx="192" cy="208" r="2.5" fill="#ffcf5c"/>
}

pub view Van() {
  <path
    d="M232 228V76q0-24 24-24h396q22 0 26 22l3 26h16q12 0 17 12l20 48q18 6 18 26v42z"
    fill="#2aa79e"
  />
  <path d="M686 112h14l20 48h-34z" fill="#dff4fb"/>
  <rect x="742" y="182" width="11" height="15" rx="4" fill="#ffcf5c"/>
  <rect x="227" y="219" width="530" height="11" rx="5" fill="#0e4644"/>
  <rect x="243" y="63" width="424" height="145" rx="14" fill="#fffaf0"/>
  for x in [310, 690] {
    <circle cx={x} cy="235" r="17" fill="#e4e4e4" stroke="#2b2b30" stroke-width="13"/>
  }

  // These are the table, the shower, the inside of the dryer and the two crates.
  <path
    d="M255 172h78M270 206l48-34M318 206l-48-34"
    stroke="#8f79c0"
    stroke-width="6"
    stroke-linecap="round"
  />
  <path
    d="M481 170V90q0-14-14-14h-14v6"
    fill="none"
    stroke="#9fb0b8"
    stroke-width="5"
    stroke-linecap="round"
  />
  <rect x="498" y="98" width="88" height="110" rx="12" fill="#ffefd2"/>
  for y in [70, 140] {
    <rect
      x="596"
      y={y}
      width="64"
      height="65"
      rx="10"
      fill="#f0e9dc"
      stroke="#cfc4b0"
      stroke-width="3"
    />
  }
}

// The tub and the dryer's door are drawn in front of the pets.
pub view Tub(is_in_use: Bool) {
  if is_in_use {
    for i in 0..7 {
      <circle class="foam" cx={403 + i * 12} cy={166 - i % 2 * 4} r="9"/>
      <circle
        class="foam rising"
        cx={400 + i * 13}
        cy={140 - i % 3 * 14}
        r={3 + i % 3}
        style.animation-delay="{i * -370}ms"
      />
    }
  }
  <path d="M393 168h92v14q0 26-24 26h-44q-24 0-24-26z" fill="#8fd0f5"/>
  <rect x="388" y="165" width="102" height="8" rx="4" fill="#58b0e3"/>
}

pub view DryerDoor(is_in_use: Bool) {
  <rect
    x="501"
    y="101"
    width="82"
    height="104"
    rx="10"
    fill="none"
    stroke="#f5ac3d"
    stroke-width="7"
  />
  <rect x="501" y="101" width="82" height="14" rx="6" fill="#f5ac3d"/>
  <circle cx="572" cy="107" r="4" fill={if is_in_use { "#e2452f" } else { "#fff3dc" }}/>
  if is_in_use {
    for x in [522, 542, 562] {
      <path class="heat rising" d="M{x} 95q-5-5 0-9t0-9" style.animation-delay="{x * -40}ms"/>
    }
  }
}

// She stands on the origin, and faces right.
pub view Groomer(is_busy: Bool) {
  <path d="M-6 -40V-4h3M6 -40V-4h3" class="limb" stroke="#33506b" stroke-width="9"/>
  <rect x="-14" y="-90" width="28" height="52" rx="12" fill="#e8604c"/>
  <path d="M-6 -82h18l4 52h-28z" fill="#0e4644"/>
  <circle cx="-12" cy="-118" r="7" fill="#45291b"/>
  <circle cx="-1" cy="-106" r="15" fill="#45291b"/>
  <circle cx="3" cy="-102" r="12" fill="#d9a077"/>
  <circle cx="8" cy="-104" r="1.6" fill="#1d1512"/>
  <path d="M5 -97q3 2 6-1" class="limb" stroke="#1d1512"/>
  if is_busy {
    <path d="M-2 -78l18 10 24-6" class="limb scrubbing" stroke="#d9a077" stroke-width="7"/>
  } else {
    <path d="M-3 -78l4 16 15-6" class="limb" stroke="#d9a077" stroke-width="7"/>
    <rect x="15" y="-79" width="11" height="13" rx="2" fill="#ffcf5c"/>
  }
}
