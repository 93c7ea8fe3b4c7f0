// Moving a guest, a ◆ or the magician by the arrow keys.
import ./angles { Edge }
import ./geometry
import ./guests { Guest }
import ./holding
import ./party
import ./tricks { Trick }

// Left and right walk a guest round the magician, and up and down take them farther or nearer.
pub fn walk(guest: Guest, event: KeyEvent) {
  (turn, stride) = take_arrow(event) else return
  if is_in_hand(guest.id) { return }
  bearing = angles.turned(guest.spot.bearing, turn)
  distance = F64(guest.spot.distance + stride * 3)
  party.make(:move_guest(guest.id, geometry.indoors(bearing, distance)))
}

pub fn swing(trick: Trick, edge: Edge, event: KeyEvent) {
  (right, up) = take_arrow(event) else return
  if is_in_hand(trick.id) { return }
  party.make(:set_wedge(trick.id, trick.wedge.with_edge_turned(edge, right + up)))
}

// He stays still while a ◆ is in hand too, since it would turn with him.
pub fn pivot(event: KeyEvent) {
  if event.key is not "ArrowLeft" | "ArrowRight" { return }
  (right, _) = take_arrow(event) else return
  if holding.in_hand is some(:figure) | some(:arrow) | some(:edge(_, _)) { return }
  party.make(:face(angles.turn_by(right, party.current.facing)))
}

// A key leaves such a piece alone, since a step from where it's held would save the drag too. The
// id may be a guest's or a trick's, since an evening numbers both from one counter.
fn is_in_hand(id: Int) -> Bool {
  match holding.in_hand {
    some(:guest(held)) | some(:edge(held, _)) => held == id
    some(:figure) | some(:arrow) | none => false
  }
}

// How far right and up an arrow key goes. Any other key is left to the browser.
fn take_arrow(event: KeyEvent) -> (Int, Int)? {
  if event.alt or event.ctrl or event.meta { return none }
  size = if event.shift { 1 } else { 5 }
  arrow = match event.key {
    "ArrowLeft" => (-size, 0)
    "ArrowRight" => (size, 0)
    "ArrowUp" => (0, size)
    "ArrowDown" => (0, -size)
    else => return none
  }

  event.prevent_default()
  arrow
}
