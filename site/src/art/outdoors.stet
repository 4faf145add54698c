// A picture of one of Saturday's stops, with whoever turns out to be there.
import ../rules/outing { Outing }
import ../rules/sentences { Relative }
import ../rules/valley { Hour }
import ../story/scenes { Scene, cast }
import ./breakfast { Pile }
import ./people { Hedge, Kit, Person, Winnie }
import ./scenery { House, LandmarkPicture, SitePicture }

// The color of the sky, the color of the hills, and how far down the sun or the moon is.
table daylight(hour: Hour) -> (Literal, Literal, Int) {
  :dawn  => ("#f6c5b4", "#a5b58a", 132)
  :lunch => ("#b9e1f0", "#9cc47c", 40)
  :tea   => ("#f5dc9e", "#a9b96c", 84)
  :dark  => ("#232a5c", "#3c5a58", 52)
}

pub view Outdoors(outing: Outing, scene: Scene) {
  live present = cast(outing, scene)

  <svg class="outdoors" viewBox="0 0 960 300" aria-hidden="true">
    <g class="daylit">
      <Backdrop hour={outing.plan.starting_hour()}/>
      <g class="close-up" transform="translate(385 172) scale(4)">
        match (scene, outing.plan.meeting, outing.plan.site) {
          (:meeting, some(landmark), _) => <LandmarkPicture landmark={landmark}/>
          (:dig, _, some(site)) => <SitePicture site={site}/>
          else => <House/>
        }
      </g>
      for (relative, encounter) in @present key relative {
        if encounter == :helping { <Crowd relative={relative}/> }
      }
      for at, (relative, encounter) in @present key relative {
        x = 590 + 205 * at
        <Pile relative={relative} rows={outing.family.stage(relative)} x={x + 104} y={294}/>
        if encounter != :resting {
          <g transform="translate({x} 185) scale(1.15)">
            <Person relative={relative} is_carried_away/>
          </g>
        }
      }
      <Collectors is_hiding={@present.any(((_, encounter)) => encounter == :avoided)}/>
    </g>
  </svg>
}

view Backdrop(hour: Hour) {
  (sky, hills, sun) = daylight(hour)

  <rect width="960" height="300" fill={sky}/>
  <circle cx="200" cy={sun} r="28" fill="#fff6cf"/>
  <path
    d="M600 52h110M640 34h44M800 84h90M40 60h70"
    stroke="#fff"
    stroke-opacity="0.4"
    stroke-width="24"
    stroke-linecap="round"
  />
  <path d="M0 150Q110 105 260 160T560 140T960 150V300H0Z" fill={hills}/>
  <path d="M0 235Q300 195 560 220T960 205V300H0Z" fill="#1d3833" opacity="0.2"/>
}

view Collectors(is_hiding: Bool) {
  <g class="collectors" class.hiding={is_hiding} transform="translate(135 200)">
    if is_hiding {
      <Hedge/>
    } else {
      <g transform="translate(-46 0)"><Kit/></g>
      <g transform="translate(46 0)"><Winnie/></g>
    }
  </g>
}

view Crowd(relative: Relative) {
  for at in 0..13 {
    // The first few are at the rock face, and the rest wait their turn on the hill.
    ground = if at < 5 { 244 } else { 128 }
    <g transform="translate({290 + 52 * at} {ground + at % 2 * 12})">
      <g class="digger" style.animation-delay="{at * -170}ms">
        <path class="coat {relative.name}" d="M-14 38C-14 2 14 2 14 38Z"/>
        <circle r="10" fill="#f3cdb4"/>
        <path d="M6 8L22 30" stroke="#7c5a22" stroke-width="3"/>
        <path d="M20 27L27 37" stroke="#77808c" stroke-width="10"/>
      </g>
    </g>
  }
}
