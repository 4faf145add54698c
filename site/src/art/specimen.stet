// A find under the lamp. It grows, and gains crystals, with each star.
import ../rules/outing { Stars }
import ../rules/valley { Site }

table glow(site: Site) -> Literal {
  :cave   => "#ff6f9f"
  :quarry => "#62a0ff"
  :mine   => "#74f75a"
  :falls  => "#ffa133"
}

// Each crystal's lean in degrees and its height, in the order that they are earned.
const crystals = [
  (4, 78), (-27, 62), (33, 58), (-54, 48), (60, 44), (-13, 92), (19, 86), (-41, 74), (47, 70),
]

// It stands on the origin, and is at most 100 units high.
pub view Specimen(site: Site, stars: Stars) {
  <g class="specimen" style.color={glow(site)} transform="scale({0.36 + 0.16 * F64(stars)})">
    for at, (lean, height) in crystals[..2 * stars + 1].reversed() key at {
      <g class="crystal" transform="translate(0 -6) rotate({lean})">
        <path d="M-7 0L-11 {16 - height}L0 {-height}L11 {16 - height}L7 0Z" fill="currentColor"/>
        <path
          d="M-7 0L-11 {16 - height}L0 {-height}L-3 {19 - height}L-2 0Z"
          fill="#fff"
          opacity="0.5"
        />
        <path
          d="M7 0L11 {16 - height}L0 {-height}L5 {19 - height}L3 0Z"
          fill="#1a0e3d"
          opacity="0.3"
        />
      </g>
    }
    <path d="M-40 2L-30-12L-12-19L10-16L28-14L40 2Z" fill="#43336e"/>
    <path d="M-26-5L-12-11L2-6L22-9" fill="none" stroke="currentColor" stroke-width="2"/>
  </g>
}
