// Moving things about the plan by the pointer.
import browser
import ./angles { EdgeDrag }
import ./geometry { Point, sheet }
import ./party
import ./steadying

// The magician is turned by either of the first two.
pub type Piece = figure | arrow | guest(id: Int) | edge(trick_id: Int, drag: EdgeDrag)

// A piece follows the pointer from wherever it was taken hold of, so a press never makes it jump.
data Grip { pointer: Int, piece: Piece, origin: Point, pressed_at: Point? = none }

// Nearer to the magician's middle than this, the least tremor would swing him right round.
const least_pull = 15.0

var grip: Grip? = none

pub live in_hand = @grip?.piece

// Only one pointer holds anything at a time, so a second finger is ignored.
pub fn grab(piece: Piece, origin: Point, event: PointerEvent) {
  // The right button opens a menu, which would swallow the release and leave the piece stuck.
  claim if event.button != 0 { identical(@grip, old @grip) }

  if event.button != 0 or (@grip is some(held) and held.pointer != event.id) { return }
  if event.touch and not is_on_a_piece(event) { return }
  @grip = Grip { pointer: event.id, piece, origin }
}

// A browser also hands a piece the touches that land near it, which may be meant to scroll.
fn is_on_a_piece(event: PointerEvent) -> Bool {
  touched = document.element_from_point(event.client_x, event.client_y) else return false
  touched.closest("[role=slider]") is not none
}

// No finger scrolls while a piece is in hand. A touch-action on the pieces would stop those near
// misses from scrolling too.
task keep_swipes_for_the_piece {
  window.on_touchmove(event => if @grip is not none { event.prevent_default() }, passive: false)
  await until false
}

// The press reaches the plan just after the piece, and only there is it measured against the plan.
pub fn press(event: PointerEvent) {
  if edit @grip is some(held) and held.pointer == event.id {
    held.pressed_at = point_under(event)
    steadying.keep_still(".plan", event.id)
  }
}

pub fn follow(event: PointerEvent) {
  edit held = @grip else return
  from = held.pressed_at else return
  if held.pointer != event.id { return }

  to = point_under(event)
  target = Point { x: held.origin.x + to.x - from.x, y: held.origin.y + to.y - from.y }
  match edit held.piece {
    :figure | :arrow if target.x.hypot(target.y) >= least_pull =>
      party.try_out(:face(angles.turn_toward(geometry.bearing_of(target), party.current.facing)))
    :figure => party.drop_trial()  // It's back where it was taken hold of.
    :arrow => {}  // It points no way from his middle, so he keeps the last that it did.
    :guest(id) => party.try_out(:move_guest(id, geometry.spot_at(target)))
    :edge(id, drag) => {
      bearing = angles.relative(geometry.bearing_of(target), party.current.facing)
      party.try_out(:set_wedge(id, drag.follow(bearing)))
    }
  }
}

pub fn release(event: PointerEvent) {
  if @grip?.pointer != event.id { return }
  @grip = none
  party.keep_trial()
}

pub fn cancel() {
  @grip = none
  party.drop_trial()
}

// A menu can swallow a release. A mouse that then moves with no button down, or presses afresh, has
// already let go. That may happen anywhere on the page, and these hear of it before the plan does.
task watch_for_lost_releases {
  run while @grip is not none

  document.on_pointermove(event => if event.buttons == 0 { give_up_on(event) }, capture: true)
  document.on_pointerdown(event => give_up_on(event), capture: true)
  await until @grip is none
}

fn give_up_on(event: browser.PointerEvent) {
  if event.pointer_type == "mouse" and @grip?.pointer == event.pointer_id { cancel() }
}

fn point_under(event: PointerEvent) -> Point {
  scale = sheet.width() / event.width
  Point { x: event.x * scale - sheet.aside, y: event.y * scale - sheet.ahead }
}
