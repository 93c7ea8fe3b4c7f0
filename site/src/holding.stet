// What each pointer holds, from its press until it lets go.
import browser
import ./dragging { Grip, Piece }
import ./geometry { Point }
import ./party
import ./steadying

// Only a piece needs a grip, since a weight's slider follows the pointer by itself. The page is
// kept still while any of these is down, even one whose drag has been called off.
data Hold { grip: Grip? = none, is_down: Bool = false }

// By the pointer's id.
var holds = Map<Int, Hold>()

pub live in_hand = @holds.values().filter_map(hold => hold.grip?.piece).first()

// Only one pointer has a piece at a time, so a second finger is ignored.
pub fn grab(piece: Piece, origin: Point, event: PointerEvent) {
  // The right button opens a menu, which would swallow the release and leave the piece stuck.
  claim if event.button != 0 { identical(@holds, old @holds) }

  if event.button != 0 or (@in_hand is not none and not has_a_piece(event.id)) { return }
  if event.touch and not is_on_a_piece(event) { return }
  @holds.get_or_insert(event.id, Hold {}).grip = Grip(piece, origin)
}

fn has_a_piece(pointer: Int) -> Bool { @holds.get(pointer)?.grip is not none }

// A browser also hands a piece the touches that land near it, which may be meant to scroll.
fn is_on_a_piece(event: PointerEvent) -> Bool {
  touched = document.element_from_point(event.client_x, event.client_y) else return false
  touched.closest("[role=slider]") is not none
}

// The press reaches the plan just after the piece, and only there is it measured against the plan.
pub fn press(event: PointerEvent) {
  edit hold = @holds.get(event.id) else return
  edit grip = hold.grip else return
  grip.press(event)
  take_hold(".plan", event.id)
}

// The selector finds the plan or a weight. This has to come before the pointer's first change.
pub fn take_hold(selector: Str, pointer: Int) {
  @holds.get_or_insert(pointer, Hold {}).is_down = true
  steadying.keep_still(selector)
}

pub fn follow(event: PointerEvent) {
  edit hold = @holds.get(event.id) else return
  if edit hold.grip is some(grip) { grip.follow(event) }
}

pub fn release(event: PointerEvent) {
  if not has_a_piece(event.id) { return }
  drop_the_piece()
  party.keep_trial()
}

pub fn cancel() {
  drop_the_piece()
  party.drop_trial()
}

fn drop_the_piece() {
  for _, edit hold in @holds { hold.grip = none }
  @holds.retain((_, hold) => hold.is_down)
}

fn lift(pointer: Int) {
  if edit @holds.get(pointer) is some(hold) { hold.is_down = false }
  @holds.retain((_, hold) => hold.is_down or hold.grip is not none)
  if not @holds.any((_, hold) => hold.is_down) { steadying.let_settle() }
}

// No finger scrolls while a piece is in hand. A touch-action on the pieces would stop those near
// misses from scrolling too.
task keep_swipes_for_the_piece {
  window.on_touchmove(event => if @in_hand is not none { event.prevent_default() }, passive: false)
  await until false
}

// A pointer may let go anywhere on the page, and these hear of it before the plan does.
task watch_for_releases {
  run while not @holds.is_empty()

  window.on_pointerup(event => lift(event.pointer_id), capture: true)
  window.on_pointercancel(event => lift(event.pointer_id), capture: true)

  // A menu can swallow a release. A pointer that then hovers, or presses afresh, has let go.
  window.on_pointermove(event => if is_hovering(event) { lose_release(event) }, capture: true)
  window.on_pointerdown(event => give_up_on(event), capture: true)
  await until @holds.is_empty()
}

fn is_hovering(event: browser.PointerEvent) -> Bool {
  event.pointer_type != "touch" and event.buttons == 0
}

fn lose_release(event: browser.PointerEvent) {
  lift(event.pointer_id)
  give_up_on(event)
}

// Freeing the page loses nothing, so that's done for a pen too. This throws a drag away, so it's
// only done for a mouse. A pen keeps its piece until its next release.
fn give_up_on(event: browser.PointerEvent) {
  if event.pointer_type == "mouse" and has_a_piece(event.pointer_id) { cancel() }
}
