// A find under the lamp. It grows, and gains crystals, with each star.
import ../rules/outing { Stars }
import ../rules/valley { Site }

table glow(site: Site) -> Literal {
  :cave   => "#ff6f9f"
  :quarry => "#62a0ff"
  :mine   => "#74f75a"
  :falls  => "#ffa133"
}

// Each crystal's lean in degrees and its height, in the order that they are earned.
const crystals = [
  (4, 78), (-27, 62), (33, 58), (-54, 48), (60, 44), (-13, 92), (19, 86), (-41, 74), (47, 70),
]

// It stands on the origin, and is at most 100 units high.
pub view Specimen(site: Site, stars: Stars) {
  <g class="specimen" style.color={glow(site)} transform="scale({0.36 + 0.16 * F64(stars)})">
    for at, (lean, height) in crystals[..2 * stars + 1].reversed() key at {
      <g class="crystal" transform="translate(0 -6) rotate({lean})">
        <path d="M-7 0L-11 {16 - height}L0 {-height}L11 {16 - height}L7 0Z" fill="currentColor"/>
        <path
          d="M-7 0L-11 {16 - height}L0 {-height}L-3 {19 - height}L-2 0Z"
          fill="#fff"
          opacity="0.5"
        />
        <path
          d="M7 0L11 {16 - height}L0 {-height}L5 {19 - height}L3 0Z"
          fill="#1a0e3d"
          opacity="0.3"
        />
      </g>
    }
    <path d="M-40 2L-30-12L-12-19L10-16L28-14L40 2Z" fill="#43336e"/>
    <path d="M-26-5L-12-11L2-6L22-9" fill="none" stroke="currentColor" stroke-width="2"/>
  </g>
}

// Where each pebble lies in the heap, and how wide it is.
const pebbles = [
  (-2, -29, 6), (8, -24, 5), (-11, -22, 6), (-1, -18, 7), (16, -16, 6), (-21, -13, 6), (-10, -9, 6),
  (8, -10, 6), (26, -7, 6), (-31, -4, 6), (-18, -2, 6), (-2, -2, 7), (15, -1, 6), (35, 0, 5),
  (-46, 1, 4), (48, 2, 3),
]

// What the front drive yields. It stands on the origin too, and doesn't glow.
pub view Gravel() {
  <g class="gravel" stroke="#2f2b3b" stroke-width="0.8">
    <path d="M-39 2Q-20-16-2-31Q18-18 39 2Z" fill="#45404f"/>
    for at, (x, y, radius) in pebbles key at {
      <ellipse
        cx={x}
        cy={y}
        rx={radius}
        ry={radius - 1}
        fill={if at % 3 == 0 { "#7a7585" } else { "#625d6e" }}
      />
    }
  </g>
}
