// Moving things about the plan, by the pointer or by the arrow keys.
import ./angles
import ./geometry { Point, sheet }
import ./guests { Guest }
import ./party

pub type Piece = guest(id: Int)

// A piece follows the pointer from wherever it was taken hold of, so a press never makes it jump.
data Grip { pointer: Int, piece: Piece, origin: Point, pressed_at: Point? = none }

var grip: Grip? = none

// Only one pointer holds anything at a time, so a second finger is ignored.
pub fn grab(piece: Piece, origin: Point, event: PointerEvent) {
  if event.button != 0 or (@grip is some(held) and held.pointer != event.id) { return }
  @grip = Grip { pointer: event.id, piece, origin }
}

// The press reaches the plan just after the piece, and only there is it measured against the plan.
pub fn press(event: PointerEvent) {
  if edit @grip is some(held) and held.pointer == event.id { held.pressed_at = point_under(event) }
}

pub fn follow(event: PointerEvent) {
  held = @grip else return
  from = held.pressed_at else return
  if held.pointer != event.id { return }

  to = point_under(event)
  target = Point { x: held.origin.x + to.x - from.x, y: held.origin.y + to.y - from.y }
  match held.piece {
    :guest(id) => party.try_out(:move_guest(id, geometry.spot_at(target)))
  }
}

pub fn release(event: PointerEvent) {
  if @grip?.pointer != event.id { return }
  @grip = none
  party.keep_trial()
}

pub fn cancel() {
  @grip = none
  party.drop_trial()
}

fn point_under(event: PointerEvent) -> Point {
  scale = sheet.width() / event.width
  Point { x: event.x * scale - sheet.aside, y: event.y * scale - sheet.ahead }
}

// Left and right walk a guest round the magician, and up and down take them farther or nearer.
pub fn walk(guest: Guest, event: KeyEvent) {
  if event.alt or event.ctrl or event.meta { return }
  (turn, stride) = match event.key {
    "ArrowLeft" => (-degrees_a_press(event), 0)
    "ArrowRight" => (degrees_a_press(event), 0)
    "ArrowUp" => (0, 15)
    "ArrowDown" => (0, -15)
    else => return
  }

  event.prevent_default()
  bearing = angles.turned(guest.spot.bearing, turn)
  party.make(:move_guest(guest.id, geometry.indoors(bearing, F64(guest.spot.distance + stride))))
}

fn degrees_a_press(event: KeyEvent) -> Int {
  if event.shift { 1 } else { 5 }
}
