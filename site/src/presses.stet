// The second half of a double tap would land on whatever the first had uncovered, so it's ignored.
import browser

const double_tap_time = 500ms
const double_tap_pixels = 30.0

data Release { event: browser.PointerEvent, at: MonotonicTime }

// The end of the latest press, unless a key has been pressed since.
var last_release: Release? = none

// The ends of the recent presses that opened or closed a trick's form or the guest list.
var first_halves: List<Release> = []
var is_ignoring = false

// This is drawn in a dialog, whose coming and going it puts down to the latest press.
pub view DoubleTapGuard() {
  task guard {
    note_first_half()
    on_exit(() => note_first_half())
    await until false
  }
}

fn note_first_half() { @first_halves.push(@last_release.take() else return) }

// These hear of a press before any control does. A slider is set by the touch itself, a button by
// the click, and a click that a key made has no count.
task ignore_second_halves {
  window.on_pointerdown(event => judge(event), capture: true)
  window.on_pointerup(event => @last_release = Release { event, at: time_of(event) }, capture: true)
  window.on_keydown(_ => @last_release = none, capture: true)
  window.on_touchstart(event => finish_ignoring(event), capture: true, passive: false)
  window.on_click(event => if event.detail > 0 { finish_ignoring(event) }, capture: true)
  await until false
}

fn judge(press: browser.PointerEvent) {
  now = time_of(press)
  @last_release = none
  @first_halves.retain(first => now - first.at <= double_tap_time)
  @is_ignoring = @first_halves.any(first => distance(first.event, press) <= double_tap_pixels)
  if @is_ignoring { swallow(press) }
}

fn finish_ignoring(event: Event) {
  if @is_ignoring { swallow(event) }
  @is_ignoring = false
}

fn distance(from: browser.PointerEvent, to: browser.PointerEvent) -> F64 {
  (to.client_x - from.client_x).hypot(to.client_y - from.client_y)
}

// A page that's busy drawing a form hears late of the next press. A new event is stamped with the
// present, and so tells how late.
fn time_of(event: Event) -> MonotonicTime {
  delay = Event("now").time_stamp - event.time_stamp
  Clock.monotonic() - Duration.from_ms(delay.to_int() else panic("a delay is finite"))
}

fn swallow(event: Event) {
  event.prevent_default()
  event.stop_immediate_propagation()
}
