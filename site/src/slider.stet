// A slider that a finger can scroll past. The browser's own is set as soon as it's touched.
import ./geometry { Point }

// A finger that has gone more pixels than this isn't tapping, and the browser has by then chosen
// whether to scroll.
const tap_distance = 16.0

// Until a finger shows what it means, the value under it is only drawn.
type Touch = undecided(from: Point, under: Int?) | scrolling

// on.grab is sent with the pointer's id before a slide's first change, and on.settle when the slide
// ends or is interrupted.
pub view Slider(current: Int, on.grab: Int, on.slide: Int, on.settle, ...input) {
  var touch: Touch? = none
  live shown = if @touch is some(:undecided(_, some(under))) { under } else { current }

  fn press(event: PointerEvent) {
    from = Point { x: event.client_x, y: event.client_y }
    @touch = if event.touch or event.pen { :undecided(from, none) } else { none }
    if @touch is none and event.button == 0 { on.grab(event.id) }
  }

  fn hear(value: Int) {
    match edit @touch {
      none => on.slide(value)
      some(:undecided(_, under)) => under = value
      some(:scrolling) => {}
    }
  }

  fn follow(event: PointerEvent) {
    some(:undecided(from, _)) = @touch else return
    (along, across) = ((event.client_x - from.x).abs(), (event.client_y - from.y).abs())
    if max(along, across) <= tap_distance { return }
    if along > across {
      on.grab(event.id)
      accept()
    } else {
      @touch = :scrolling
    }
  }

  fn accept() {
    if @touch.take() is some(:undecided(_, some(value))) { on.slide(value) }
  }

  <input
    type="range"
    value={@shown}
    on.input={hear(value)}
    on.change={on.settle()}
    on.pointerdown={press(event)}
    on.pointermove={follow(event)}
    on.pointerup={accept()}
    on.pointercancel={if @touch is none { on.settle() } else { @touch = :scrolling }}
    // A finger that lands while another is scrolling comes with no pointerdown.
    on.touchstart={if @touch is none { @touch = :scrolling }}
    on.touchend={@touch = none}
    on.touchcancel={@touch = none}
    ...
  />
}
