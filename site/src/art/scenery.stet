// The fixed parts of the map. Each building is about 56 units wide, and centered on the origin.
import ../rules/valley { Landmark, Site }

const trees = [
  (40, 60), (72, 84), (110, 48), (520, 56), (556, 96), (562, 210), (44, 500), (84, 548), (470, 556),
  (520, 530), (556, 566), (290, 44),
]

pub view Countryside() {
  <rect width="600" height="600" fill="#eee6c6"/>
  <path
    d="M0 0H190Q170 110 90 140T0 310ZM600 0H300Q330 110 470 110T600 290ZM600 600H380Q400 500 500 470T600 320ZM0 600V430Q110 470 160 600Z"
    fill="#dadfb2"
  />
  <path
    d="M215 0C200 70 235 110 250 165S340 215 390 215S450 260 430 310S400 390 350 446S250 480 233 538S215 580 205 600"
    fill="none"
    stroke="#9cc7d8"
    stroke-width="13"
  />
  <g fill="none" stroke="#8c8068">
    <path d="M0 392Q80 364 190 370" stroke-width="2.5"/>
    <path d="M0 392Q80 364 190 370" stroke-width="11" stroke-dasharray="2 9"/>
  </g>
  for at, (x, y) in trees key at {
    <path d="M{x} {y}m0-18l12 26h-10v7h-4v-7h-10Z" fill="#93ad78"/>
  }
}

pub view House() {
  <g class="building">
    <path d="M-26-4H26V22H-26Z" fill="#fff6df"/>
    <path d="M-31-4L-20-22H10V-29H17V-22H20L31-4Z" fill="#b8574b"/>
    <path d="M-4 22V7H4V22M-19 3h8v8h-8ZM11 3h8v8h-8Z" fill="#6a45c4"/>
  </g>
}

pub view LandmarkPicture(landmark: Landmark) {
  <g class="building">
    match landmark {
      :bridge => <path d="M-32 14V-4Q0-24 32-4V14H17C17-8-17-8-17 14Z" fill="#cdbfa3"/>
      :lock => {
        <path d="M-20-10L0-4L20-10V12L0 18L-20 12ZM0-4V18" fill="#a9794c"/>
        <path d="M-32-20L0-10L32-20V-14L0-4L-32-14Z" fill="#fff6df"/>
      }
      :mill => {
        <path d="M-28 18V-8L-12-24L4-8V18Z" fill="#fff6df"/>
        <circle cx="11" cy="4" r="15" fill="#c99a62"/>
        <path d="M-4 4H26M11-11V19M0-7L22 15M22-7L0 15"/>
      }
      :station => {
        <path d="M-26 10V-20H-8V-8H12V-20H21V-8H26V10Z" fill="#5d8f6d"/>
        <g fill="#b8574b"><circle cx="-14" cy="10" r="9"/><circle cx="14" cy="12" r="7"/></g>
      }
    }
  </g>
}

pub view SitePicture(site: Site) {
  <g class="building">
    match site {
      :cave => {
        <path d="M-32 18L-24-10L-6-24L18-16L32 18Z" fill="#b3ab9b"/>
        <path d="M-13 18C-15-14 15-14 13 18Z" fill="#342c3c"/>
      }
      :quarry => {
        <path d="M-36 18C-30-36 28-38 36 18Z" fill="#93ad78"/>
        <path
          d="M-27 18L-24 4L-19 2L-17-9L-10-10L-7-17H11L13-9L20-7L21 3L26 5L28 18Z"
          fill="#ddd0b5"
        />
        <path d="M-10-10L8-8M-19 2L-4 4M6 2L21 3" fill="none" opacity="0.5"/>
        <path d="M-15 12L-5 9L1-1L14-4" fill="none" stroke="#8058d0" stroke-width="2"/>
        <path d="M6 18L9 11L16 10L20 18Z" fill="#b3ab9b"/>
      }
      :mine => {
        <path d="M-32 18C-28-34 28-34 32 18Z" fill="#a8a58a"/>
        <path d="M-16 18V-10H16V18Z" fill="#c99a62"/>
        <path d="M-10 18V-4H10V18Z" fill="#342c3c"/>
      }
      :falls => {
        <path d="M-30 18L-26-20H26L30 18Z" fill="#b3ab9b"/>
        <path d="M-12-20H12L15 12Q26 22 0 22T-15 12Z" fill="#bfe3f0"/>
        <path d="M-5-14V8M5-8V14" stroke="#fff"/>
      }
    }
  </g>
}

// Water up to the eaves of a building.
pub view Flood() {
  <g class="building flood">
    <path
      d="M-40-2q7-8 13 0t14 0t13 0t13 0t14 0t13 0q22 8 10 20T0 30T-50 18T-40-2Z"
      fill="#5aa5d6"
      stroke="#2f7bb0"
    />
    <path d="M-24 10q5-5 10 0t10 0M6 14q5-5 10 0t10 0" fill="none" stroke="#fff"/>
  </g>
}

pub view Bull() {
  <g class="building bull">
    <path d="M-14-14Q-36-14-32-36Q-26-24-10-24ZM14-14Q36-14 32-36Q26-24 10-24Z" fill="#fff6df"/>
    <path d="M-28-10L-16-16Q-16-27 0-27T16-16L28-10L17-5L13 12H-13L-17-5Z" fill="#6b3f2a"/>
    <ellipse cy="11" rx="15" ry="10" fill="#e3ad98"/>
    <path d="M-12-13l8 4M12-13l-8 4" stroke="#fff" stroke-width="3"/>
    <circle cy="19" r="6" fill="none" stroke="#c9962b" stroke-width="3"/>
    <path d="M-6 8v3M6 8v3" stroke-width="3"/>
  </g>
}
