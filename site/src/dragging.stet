// How a piece on the plan follows the pointer that has hold of it.
import ./angles { EdgeDrag }
import ./geometry { Point, sheet }
import ./party

// The magician is turned by either of the first two.
pub type Piece = figure | arrow | guest(id: Int) | edge(trick_id: Int, drag: EdgeDrag)

// A piece follows the pointer from wherever it was taken hold of, so a press never makes it jump.
pub type Grip { pub readonly piece: Piece, origin: Point, pressed_at: Point? = none }

// Nearer to the magician's middle than this, the least tremor would swing him right round.
const least_pull = 15.0

pub fn Grip.new(piece: Piece, origin: Point) -> Grip { Grip { piece, origin } }

pub fn Grip.press(edit self, event: PointerEvent) { @pressed_at = point_under(event) }

pub fn Grip.follow(edit self, event: PointerEvent) {
  from = @pressed_at else return
  to = point_under(event)
  target = Point { x: @origin.x + to.x - from.x, y: @origin.y + to.y - from.y }
  match edit @piece {
    :figure | :arrow if target.x.hypot(target.y) >= least_pull =>
      party.try_out(:face(angles.turn_toward(geometry.bearing_of(target), party.current.facing)))
    :figure => party.drop_trial()  // It's back where it was taken hold of.
    :arrow => {}  // It points no way from his middle, so he keeps the last that it did.
    :guest(id) => party.try_out(:move_guest(id, geometry.spot_at(target)))
    :edge(id, drag) => {
      bearing = angles.relative(geometry.bearing_of(target), party.current.facing)
      party.try_out(:set_wedge(id, drag.follow(bearing)))
    }
  }
}

// The event has to be one that the plan itself heard.
fn point_under(event: PointerEvent) -> Point {
  scale = sheet.width() / event.width
  Point { x: event.x * scale - sheet.aside, y: event.y * scale - sheet.ahead }
}
