// The parts of the plan that keep their places. The furniture is only there to find one's way by.
import ./angles { Facing }
import ./geometry { sheet, walls }

// A plan of the room, with `wedges` cast on its floor and `children` standing on it.
pub view Plan(facing: Facing, wedges: view(), children: view(), ...svg) {
  <svg viewBox="{-sheet.aside} {-sheet.ahead} {sheet.width()} {sheet.height()}" ...>
    // An inner drawing cuts the wedges off at the walls.
    <svg
      x={-walls.aside}
      y={-walls.ahead}
      width={walls.width()}
      height={walls.height()}
      viewBox="{-walls.aside} {-walls.ahead} {walls.width()} {walls.height()}"
      aria-hidden="true"
    >
      <Floor/>
      <Furniture/>
      wedges()
    </svg>
    <Walls/>
    <Magician facing={facing}/>
    children()
  </svg>
}

view Floor() {
  <rect
    class="floor"
    x={-walls.aside}
    y={-walls.ahead}
    width={walls.width()}
    height={walls.height()}
  />
  for board in 1..15 {
    <path class="board" d="M{-walls.aside} {F64(board * 25) - walls.ahead} h{walls.width()}"/>
  }
}

view Furniture() {
  <g class="furniture">
    <ellipse cy="-145" rx="125" ry="52"/>
    <ellipse class="fringe" cy="-145" rx="129" ry="56"/>
    <ellipse class="stitched" cy="-145" rx="112" ry="41"/>

    <path d="M-55 -240 v26 h110 v-26 M-36 -240 v20 h72 v-20"/>
    <text y="-225">"hearth"</text>

    <g class="sofa" transform="translate(205 30) rotate(90)">
      <rect x="-80" y="-30" width="160" height="58" rx="10"/>
      <path d="M-66 28 v-44 h132 v44 M-22 -16 v44 M22 -16 v44"/>
      <text y="10">"sofa"</text>
    </g>

    <g transform="translate(-166 -184) rotate(-42)">
      <path d="M-29 26 v-30 a29 26 0 0 1 58 0 v30 z M-19 26 v-28 a19 17 0 0 1 38 0 v28"/>
    </g>

    <g transform="translate(-290 -70) rotate(-90)">
      <path d="M-62 -26 h124 v42 h-124 z M-62 4 h124"/>
      <path class="keys" d="M-57 10 h114"/>
      <text y="-7">"piano"</text>
    </g>

    <circle cx="262" cy="-188" r="33"/>
    <circle class="stitched" cx="262" cy="-188" r="27"/>
    <text x="262" y="-184">"cake"</text>

    <path class="swing" d="M-270 135 v-60 a60 60 0 0 1 60 60"/>
    <text x="-246" y="118">"door"</text>
  </g>
}

view Walls() {
  <rect
    class="wall"
    x={-walls.aside}
    y={-walls.ahead}
    width={walls.width()}
    height={walls.height()}
  />
  <path class="doorway" d="M-270 135 h60"/>
  <path class="window" d="M120 131 h110 v8 h-110 z m0 4 h110 M316 -135 v100 h8 v-100 z m4 0 v100"/>
}

view Magician(facing: Facing) {
  <g class="magician" aria-hidden="true">
    <path class="nose" transform="rotate({facing})" d="M-8 -19 l8 -11 l8 11 z"/>
    <circle r="21"/>
    <path class="hat" d="M-7 -14 h14 l-1 11 h5 v3 h-22 v-3 h5 z"/>
    <text y="12">"YOU"</text>
  </g>
}
