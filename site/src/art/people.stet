// The people, for use inside an svg. Each head is about 60 units wide, and centered on the origin.
import ../rules/sentences { Relative }

const outline: Literal = "#3a2b2b"

// A small round portrait, for use outside an svg.
pub view Cameo(relative: Relative) {
  <svg class="cameo {relative.name}" viewBox="-48 -54 96 96" aria-hidden="true">
    <Person relative={relative} is_carried_away={false}/>
  </svg>
}

pub view Person(relative: Relative, is_carried_away: Bool) {
  <path d="M-50 100C-52 50-30 36 0 36S52 50 50 100Z" class="coat {relative.name}"/>
  <path d="M-15 34L0 58L15 34Z" fill="#fffaf0"/>
  <g fill="#f3d98b"><circle cy="68" r="2.6"/><circle cy="82" r="2.6"/></g>
  <Head relative={relative} is_carried_away={is_carried_away}/>
}

// A relative who is carried away wears the hat for their scheme.
pub view Head(relative: Relative, is_carried_away: Bool) {
  match relative {
    :aunt => <Aunt has_hat={is_carried_away}/>
    :colonel => <Colonel has_hat={is_carried_away}/>
    :granny => <Granny has_hat={is_carried_away}/>
    :cedric => <Cedric has_hat={is_carried_away}/>
  }
}

view Face(skin: Literal, half_width: Int) {
  <g fill={skin}>
    <rect x="-8" y="24" width="16" height="17" rx="7"/>
    <circle cx={-half_width} cy="3" r="5"/>
    <circle cx={half_width} cy="3" r="5"/>
    <ellipse rx={half_width} ry="33"/>
  </g>
  <g fill="#e2685f" opacity="0.35">
    <circle cx="-16" cy="11" r="6"/><circle cx="16" cy="11" r="6"/>
  </g>
  <g fill={outline}><circle cx="-10" cy="-1" r="2.5"/><circle cx="10" cy="-1" r="2.5"/></g>
  <Pen d="M1 2Q6 11-1 11"/>
}

view Pen(d: Literal) {
  <path d={d} fill="none" stroke={outline} stroke-width="1.7" stroke-linecap="round"/>
}

view Aunt(has_hat: Bool) {
  <g fill="#5b4a5e"><circle cy="-40" r="14"/><ellipse cy="-12" rx="34" ry="27"/></g>
  <Face skin="#f5d3bb" half_width={25}/>
  <path d="M-27-6C-30-42 30-42 27-6Q16-14 0-25Q-16-14-27-6Z" fill="#5b4a5e"/>
  <Pen d="M-16-8Q-10-14-5-8M5-10Q11-17 17-10"/>
  <path d="M-7 21Q0 15 7 21Q0 24-7 21Z" fill="#b3294f"/>
  <path
    d="M-16 37Q0 54 16 37"
    fill="none"
    stroke="#ead9c0"
    stroke-width="6"
    stroke-linecap="round"
    stroke-dasharray="0 6.4"
  />
  if has_hat {
    <path d="M-28-24Q0-35 28-24L38-10Q0-24-38-10Z" fill="#2f9c6b"/>
  }
}

view Colonel(has_hat: Bool) {
  <g fill="#f4f1ea"><circle cx="-28" cy="-9" r="9"/><circle cx="28" cy="-9" r="9"/></g>
  <Face skin="#eeac92" half_width={29}/>
  <path
    d="M0 13C-12 7-18 22-35 10C-32 29-10 28 0 19C10 28 32 29 35 10C18 22 12 7 0 13Z"
    fill="#fff"
  />
  <path d="M-19-13L-5-8M5-12L19-16" stroke="#fff" stroke-width="5" stroke-linecap="round"/>
  <circle cx="10" cy="-1" r="7.5" fill="#fff3" stroke="#96701c" stroke-width="2"/>
  if has_hat {
    <path d="M-30-22C-32-62 32-62 30-22L45-12Q0-26-45-12Z" fill="#cdb578"/>
    <path d="M-30-25Q0-33 30-25" fill="none" stroke="#7c5a22" stroke-width="4"/>
  }
}

view Granny(has_hat: Bool) {
  <g fill="#d5d6e0"><circle cy="-39" r="12"/><ellipse cy="-9" rx="35" ry="28"/></g>
  <Face skin="#f3cdb4" half_width={28}/>
  <path d="M-29-8C-30-42 30-42 29-8Q20-22 10-19Q0-28-10-19Q-20-22-29-8Z" fill="#d5d6e0"/>
  <g fill="#fff4" stroke={outline} stroke-width="1.5">
    <circle cx="-10" cy="-1" r="8"/><circle cx="10" cy="-1" r="8"/>
  </g>
  <Pen d="M-9 18Q0 26 9 18"/>
  if has_hat {
    <path
      d="M-27-28C-38-64 38-64 27-28L39-17L24-19L16-15L8-21L0-17L-8-21L-16-15L-24-19L-39-17Z"
      fill="#d8504d"
    />
    <path d="M-27-29Q0-35 27-29" fill="none" stroke="#fff" stroke-width="3"/>
  }
}

view Cedric(has_hat: Bool) {
  <ellipse cy="-4" rx="30" ry="33" fill="#d9a441"/>
  <Face skin="#f7dcc6" half_width={23}/>
  <path d="M-28 0C-36-46 30-46 25-10Q16-18 12-24Q-2-8-28 0Z" fill="#d9a441"/>
  <Pen d="M6-11L16-7"/>
  <ellipse cy="21" rx="4" ry="4.5" fill="#8c3b3b"/>
  <path d="M0 42L-15 35V51L15 35V51Z" fill="#e9b93f"/>
  if has_hat {
    <path
      d="M-24-22Q-52-28-43-58Q-38-38-18-36ZM24-22Q52-28 43-58Q38-38 18-36Z"
      fill="#fffaf0"
      stroke="#b9a880"
    />
    <path d="M-29-15C-30-55 30-55 29-15Q0-22-29-15Z" fill="#8a96a6"/>
  }
}

pub view Winnie() {
  <path d="M-42 100C-44 52-26 37 0 37S44 52 42 100Z" fill="#6a45c4"/>
  <path d="M0 40Q-12 56-21 39ZM0 40Q12 56 21 39Z" fill="#fffaf0"/>
  <path
    d="M-29 8Q-40 30-36 56M29 8Q40 30 36 56"
    fill="none"
    stroke="#b9512a"
    stroke-width="13"
    stroke-linecap="round"
    stroke-dasharray="1 10"
  />
  <ellipse cy="-7" rx="32" ry="31" fill="#b9512a"/>
  <Face skin="#f8d8c0" half_width={27}/>
  <path d="M-28-6C-32-44 32-44 28-6L20-17L-18-15Z" fill="#b9512a"/>
  <Pen d="M-7 20Q3 25 10 16M-15-8H-6M6-10Q11-13 16-9"/>
}

pub view Kit() {
  <path d="M-42 100C-44 52-26 37 0 37S44 52 42 100Z" fill="#27808a"/>
  <path d="M-26 46L30 100" stroke="#7c5a22" stroke-width="7"/>
  <ellipse cy="-8" rx="32" ry="28" fill="#33241f"/>
  <Face skin="#c99268" half_width={27}/>
  <path d="M-31-14C-34-48 34-48 31-20L44-12Q0-20-31-14Z" fill="#7d6a4a"/>
  <Pen d="M-8 19Q0 26 8 19"/>
}

// The disguise that hides them both.
pub view Hedge() {
  <path d="M-58 60V100M-32 60V100M32 60V100M58 60V100" stroke="#4a3b3b" stroke-width="11"/>
  <rect
    x="-78"
    y="-24"
    width="156"
    height="84"
    rx="24"
    fill="#3f7d45"
    stroke="#3f7d45"
    stroke-width="34"
    stroke-linecap="round"
    stroke-dasharray="0 25.8"
  />
  for x in [-54, -34, 34, 54] {
    <circle cx={x} r="8" fill="#fff"/>
    <circle cx={x + 3} r="3" fill={outline}/>
  }
}
