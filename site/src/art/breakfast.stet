// The breakfast table, which disappears under the family's schemes as the week goes on.
import ../rules/family { Family }
import ../rules/outing { Outing }
import ../rules/sentences { Relative }
import ./people { Person, Winnie }
import ./specimen { Gravel, Specimen }

// Where each relative sits, and where their things pile up.
table setting(relative: Relative) -> (Int, Int) {
  :aunt    => (160, 64)
  :colonel => (345, 252)
  :granny  => (615, 708)
  :cedric  => (800, 896)
}

pub view Breakfast(family: Family) {
  <svg viewBox="0 0 960 246" role="img" aria-label="Winnie and her family at breakfast">
    <DiningRoom family={family} is_night={false}/>
    <HeldLetter/>
  </svg>
}

// The same table on Saturday night, with the lights out and the find in front of Winnie.
pub view Homecoming(outing: Outing) {
  <svg
    class="lights-out"
    viewBox="0 0 960 270"
    role="img"
    aria-label="The family gazes at your find"
  >
    <DiningRoom family={outing.family} is_night/>
    if outing.plan.site is some(site) {
      <g transform="translate(480 258) scale(1.4)">
        <Specimen site={site} stars={outing.stars()}/>
      </g>
    } else {
      <g transform="translate(480 229) scale(1.4)"><Gravel/></g>
    }
  </svg>
}

view DiningRoom(family: Family, is_night: Bool) {
  <g class="daylit">
    <Wall is_night={is_night}/>
    for relative in Relative.all key relative {
      <g transform="translate({setting(relative).0} 92)">
        <Person relative={relative} is_carried_away={family.is_carried_away(relative)}/>
      </g>
    }
    <g transform="translate(480 106) scale(0.88)"><Winnie/></g>
    <Tablecloth/>
    if not is_night { <BreakfastThings/> }
    for relative in Relative.all key relative {
      <Pile relative={relative} rows={family.stage(relative)} x={setting(relative).1} y={204}/>
    }
  </g>
}

view Wall(is_night: Bool) {
  <rect width="960" height="230" fill="#ecd3a2"/>
  <path d="M0 115H960" stroke="#e4c68e" stroke-width="230" stroke-dasharray="14 26"/>
  <rect y="140" width="960" height="90" fill="#a9794c"/>
  <rect y="137" width="960" height="6" fill="#8a5d38"/>
  if is_night { <NightSky/> } else { <MorningSky/> }
  <path
    d="M415 84Q445 52 480 80T545 72V126H415Z"
    fill={if is_night { "#27403a" } else { "#97bd7f" }}
  />
  <path d="M415 14H545V126H415ZM480 14V126" fill="none" stroke="#fffaf0" stroke-width="6"/>
  <path
    d="M398 6H438Q434 60 410 84L416 134H398ZM562 6H522Q526 60 550 84L544 134H562Z"
    fill="#b8574b"
  />
  for x in [252, 708] {
    <g transform="translate({x} 46)">
      <ellipse rx="21" ry="27" fill="#fbf4e2" stroke="#a67c2e" stroke-width="5"/>
      <path
        d="M-12 20Q-10 8-4 6C-16-2-8-18 3-15Q9-13 8-6L13-1L8 1Q8 6 3 6Q11 10 12 20Z"
        fill="#4a3b3b"
      />
    </g>
  }
}

view MorningSky() {
  <rect x="415" y="14" width="130" height="112" fill="#c4e5ee"/>
  <circle class="sun" cx="518" cy="42" r="13" fill="#fff1a8"/>
}

view NightSky() {
  <g class="night-sky">
    <rect x="415" y="14" width="130" height="112" fill="#070a24"/>
    <path d="M508 25A14 14 0 1 0 520 46A12 12 0 0 1 508 25Z" fill="#fff"/>
    <path
      d="M446 27h0M466 24h0M457 41h0M471 53h0M441 54h0M489 27h0M491 58h0M520 61h0"
      stroke="#fff"
      stroke-width="3.5"
      stroke-linecap="round"
    />
  </g>
}

view Tablecloth() {
  <rect y="182" width="960" height="88" fill="#fffaf0"/>
  <path d="M0 239H960" stroke="#b5cbe0" stroke-width="6" stroke-dasharray="12 6"/>
  <NameCard x={480} name="Winnie"/>
  for relative in Relative.all key relative {
    <NameCard x={setting(relative).0} name={relative.subject}/>
  }
}

view BreakfastThings() {
  for relative in Relative.all key relative {
    <g class="egg" transform="translate({setting(relative).0} 200)">
      <ellipse rx="30" ry="8" fill="#fff" stroke="#7fa3c6" stroke-width="2"/>
      <ellipse cy="-18" rx="7.5" ry="10" fill="#ecc79a"/>
      <path d="M-9-17H9Q9-6 2-4L6 2H-6L-2-4Q-9-6-9-17Z" fill="#7fa3c6"/>
    </g>
  }
  <g class="teapot" transform="translate(553 188)" fill="#4d7cab">
    <path
      d="M14-10C34-16 32 10 14 8M-14 6Q-26 4-28-12"
      fill="none"
      stroke="#4d7cab"
      stroke-width="5"
      stroke-linecap="round"
    />
    <ellipse rx="19" ry="17"/>
    <circle cy="-19" r="4"/>
    <path d="M-18-3H18" stroke="#fff" stroke-width="3"/>
  </g>
}

view NameCard(x: Int, name: Str) {
  <text x={x} y="227" fill="#4d5f7c" font-size="18" font-style="italic" text-anchor="middle">
    {name}
  </text>
}

// A pyramid of a relative's equipment, with a row for each stage of their scheme.
pub view Pile(relative: Relative, rows: Int, x: Int, y: Int) {
  <g class="pile {relative.name}" transform="translate({x} {y})">
    for row in 0..rows {
      for column in 0..rows - row {
        <g transform="translate({22 * column - 11 * (rows - row - 1)} {-23 * row})">
          <Prop relative={relative}/>
        </g>
      }
    }
  </g>
}

// Two cards, a tin of bait, a jar or a shield.
view Prop(relative: Relative) {
  match relative {
    :aunt => {
      <path d="M-10 0L0-23L10 0ZM-11-23H11" fill="#fff" stroke="#a92f5c" stroke-width="1.6"/>
      <path d="M0-12L3-7.5L0-3L-3-7.5Z" fill="#d02b3f"/>
    }
    :colonel => {
      <rect x="-10" y="-22" width="20" height="22" rx="2" fill="#d8b45a" stroke="#6b4a12"/>
      <path
        d="M-1-7H1M-5-13h0M0-16h0M5-13h0"
        stroke="#4b3410"
        stroke-width="4.5"
        stroke-linecap="round"
      />
    }
    :granny => {
      <rect x="-10" y="-20" width="20" height="20" rx="4" fill="#7d1f46"/>
      <path d="M-8-23H8L11-16H-11Z" fill="#5aa36e"/>
      <rect x="-6" y="-12" width="12" height="7" fill="#fff3d6"/>
    }
    :cedric => {
      <circle cy="-11" r="11" fill="#f3d98b" stroke="#235fa6" stroke-width="2"/>
      <path d="M0-22V0M-11-11H11" stroke="#235fa6" stroke-width="4"/>
      <circle cy="-11" r="3.5" fill="#dfe5ee"/>
    }
  }
}

view HeldLetter() {
  <g transform="translate(480 178) rotate(-5)">
    <g class="held-letter">
      <rect x="-24" y="-24" width="48" height="46" fill="#fff" stroke="#c9bd9f"/>
      <path
        d="M-17-14H17M-17-5H17M-17 4H17M-17 13H6"
        stroke="#8d88a0"
        stroke-width="2"
        stroke-dasharray="8 2 5 2"
      />
      <g fill="#f8d8c0"><circle cx="-25" cy="4" r="6"/><circle cx="25" cy="4" r="6"/></g>
    </g>
    <path class="invisible-ink" d="M-7-14H0M8-5H15M-17 4H-9"/>
  </g>
}
