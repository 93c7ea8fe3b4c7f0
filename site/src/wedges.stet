// A trick's wedge, as it's cast on the floor of the plan.
import ./angles { Wedge }
import ./geometry
import ./wording

const beyond_the_walls = 450.0

// Every wedge is a faint wash. The one that's being studied is hatched too.
pub view CastWedge(wedge: Wedge, position: Size, is_studied: Bool) {
  if wedge.width == 0 { return }
  <g class="wedge ink-{position}" class.studied={is_studied} class.whole={wedge.width == 360}>
    <Sector class="wash" wedge={wedge} inner={0.0} outer={beyond_the_walls}/>
    if is_studied {
      for ripple in 2..26 {
        radius = F64(ripple * 16)
        <Sector class="ripple" wedge={wedge} inner={radius} outer={radius + 8.0}/>
      }
    }
  </g>
}

// Each trick also has a ring of its own round the magician, so wedges that overlap can be told
// apart.
pub view Ring(wedge: Wedge, position: Size) {
  if wedge.width == 0 { return }

  radius = F64(36 + position * 12)
  label = geometry.along(wedge.middle(), radius).rounded()

  // The numeral lies along its ring, whichever way up is easier to read.
  tilt = if 90 < wedge.middle() < 270 { wedge.middle() - 180 } else { wedge.middle() }

  <g class="ring ink-{position}">
    <Sector wedge={wedge} inner={radius - 5.5} outer={radius + 5.5}/>
    <text transform="translate({label.x} {label.y}) rotate({tilt})">
      {wording.numeral(position)}
    </text>
  </g>
}

// Each curve is drawn in two halves, since a single SVG arc can't make a whole circle.
view Sector(wedge: Wedge, inner: F64, outer: F64, ...path) {
  (a, b, c) = corners(wedge, outer)
  (d, e, f) = corners(wedge, inner)
  <path
    d="""
      M{a.x} {a.y} A{outer} {outer} 0 0 1 {b.x} {b.y} A{outer} {outer} 0 0 1 {c.x} {c.y}
      L{f.x} {f.y} A{inner} {inner} 0 0 0 {e.x} {e.y} A{inner} {inner} 0 0 0 {d.x} {d.y} Z
      """
    ...
  />
}

fn corners(wedge: Wedge, radius: F64) -> (geometry.Point, geometry.Point, geometry.Point) {
  (
    geometry.along(wedge.start, radius).rounded(),
    geometry.along(wedge.middle(), radius).rounded(),
    geometry.along(wedge.end(), radius).rounded(),
  )
}
