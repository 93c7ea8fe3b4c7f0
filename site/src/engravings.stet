// The little engravings of props. Each is in black line, tinted with the ink of what's round it.
import ./tricks { Figure }

pub view Engraving(figure: Figure) {
  <svg class="engraving" data-figure={figure.name} viewBox="-80 -52 160 104" aria-hidden="true">
    <circle class="rays" r="39" pathLength="240"/>
    match figure {
      :coin => <Coin/>
      :cards => <Cards/>
      :rings => <Rings/>
      :cups => <Cups/>
      :envelope => <Envelope/>
      :hat => <Hat/>
    }
  </svg>
}

view Sparkle(x: Int, y: Int) {
  <path class="solid" d="M{x} {y - 6} q1 5 6 6 q-5 1 -6 6 q-1 -5 -6 -6 q5 -1 6 -6"/>
}

view Coin() {
  <circle class="ghost" cx="42" cy="-12" r="17"/>
  <circle class="ghost" cx="22" cy="-6" r="24"/>
  <g transform="translate(-8 2)">
    <circle class="tinted" r="32"/>
    <circle class="hatched" r="29"/>
    <circle class="tinted" r="25"/>
    <path class="blank" d="M-13 8 l-4 -17 l10 8 l7 -13 l7 13 l10 -8 l-4 17 z M-13 8 v5 h26 v-5 z"/>
    <path class="beads" d="M-17 -10 h0 M0 -15 h0 M17 -10 h0 M0 3 h0"/>
  </g>
  <Sparkle x={62} y={-34}/>
  <Sparkle x={-56} y={24}/>
}

view Cards() {
  for tilt in [-34, 34, -17, 17] {
    <g transform="rotate({tilt} 0 56)">
      <rect class="blank" x="-17" y="-12" width="34" height="50" rx="3"/>
      <rect class="tinted fine" x="-13" y="-8" width="26" height="42"/>
    </g>
  }
  <rect class="blank" x="-17" y="-47" width="34" height="50" rx="3"/>
  <path class="solid" d="M1 -15 c-16 -11 -6 -21 0 -13 c6 -8 16 2 0 13"/>
  <text x="-14" y="-36">"Q"</text>
  <rect class="blank" x="-17" y="-8" width="34" height="52" rx="3"/>
  <rect class="tinted fine" x="-13" y="-4" width="26" height="44"/>
  <path class="fine" d="M0 -4 l13 22 l-13 22 l-13 -22 z M-13 -4 l26 44 M13 -4 l-26 44"/>
  <Sparkle x={-52} y={-28}/>
  <Sparkle x={56} y={-22}/>
}

view Rings() {
  <Band outline="M-56 8 a24 24 0 0 1 48 0 a24 24 0 0 1 -48 0"/>
  <Band outline="M8 8 a24 24 0 0 1 48 0 a24 24 0 0 1 -48 0"/>
  <Band outline="M-24 -8 a24 24 0 0 1 48 0 a24 24 0 0 1 -48 0"/>

  // A quarter of each outer ring is drawn again on top, so that they look linked.
  <Band outline="M-32 -16 a24 24 0 0 1 21 12.4"/>
  <Band outline="M8 8 a24 24 0 0 0 24 24"/>
  <Sparkle x={-50} y={-32}/>
  <Sparkle x={54} y={-30}/>
}

view Band(outline: Literal) {
  <path class="band" d={outline}/>
  <path class="band gleam" d={outline}/>
}

view Cups() {
  <path class="fine" d="M-68 38 h136 M-56 42 h112 M-36 46 h72"/>
  <g transform="translate(-40 34)"><Cup/></g>
  <g transform="translate(40 34)"><Cup/></g>
  <g transform="translate(2 0) rotate(-14)"><Cup/></g>
  <ellipse class="solid" cy="31" rx="8" ry="6"/>
  <circle class="blank fine" cx="4" cy="30" r="2"/>
  <Sparkle x={52} y={-30}/>
}

view Cup() {
  <path class="tinted" d="M-19 0 l6 -38 q13 -5 26 0 l6 38 q-19 7 -38 0 z"/>
  <path class="hatched" d="M10 -36 l6 36"/>
  <path class="blank" d="M-18 -7 q18 6 36 0 l-0.7 -5 q-17.3 6 -34.6 0 z"/>
  <path class="fine" d="M-13 -38 q13 4 26 0"/>
}

view Envelope() {
  <g transform="rotate(-7)">
    <rect class="tinted" x="-44" y="-27" width="88" height="56" rx="2"/>
    <path class="hatched" d="M-42 26 h84"/>
    <path class="fine" d="M-44 29 l34 -28 M44 29 l-34 -28"/>
    <path class="blank" d="M-44 -27 l44 34 l44 -34 z"/>
    <circle class="solid" cy="5" r="12"/>
    <path class="blank fine" d="M-8 5 q8 -9 16 0 q-8 9 -16 0 z"/>
    <path class="beads" d="M0 5 h0"/>
  </g>
  <Sparkle x={-60} y={-28}/>
  <Sparkle x={62} y={26}/>
}

view Hat() {
  <path class="blank" d="M-12 -6 q-18 -30 -6 -40 q14 8 16 40 z M2 -6 q2 -32 20 -37 q8 13 -10 37 z"/>
  <path class="fine" d="M-8 -12 q-3 -16 -8 -26 M8 -12 q4 -15 11 -24"/>
  <path class="tinted" d="M-24 0 q4 20 -1 40 q25 9 50 0 q-5 -20 -1 -40 z"/>
  <path class="hatched" d="M19 16 q0 13 3 25"/>
  <path class="solid" d="M-23 4 h46 l-1 10 q-22 7 -44 0 z"/>
  <path class="tinted" d="M-42 -9 q42 6 84 0 q-4 16 -42 16 q-38 0 -42 -16 z"/>
  <Sparkle x={-52} y={-30}/>
  <Sparkle x={54} y={22}/>
}
