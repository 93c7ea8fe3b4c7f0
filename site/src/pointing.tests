// Points at places in the window, whatever lies there, for the page tests.
import test_tabs { BoundingBox, BrowserTab, css, open_blank_tab, wait }
import ./geometry { Point, sheet }

const root = css("html")
pub const plan = css(".plan")

// Where he stands on the example's plan, which is 55° right and 1.9 m away.
pub const uncle_ray = Point { x: 155.6, y: -109.0 }

// For a button that opens or closes a dialog. A press that came at once might be half of a double
// tap, and only Chromium could tell.
pub fn click_and_pause(tab: BrowserTab, target: Str) {
  tab.click(target)
  wait(600ms)
}

pub fn open_phone(width: Int, height: Int) -> BrowserTab {
  tab = open_blank_tab()
  tab.add_touch_screen()
  tab.resize(width, height)
  tab.visit("/")
  tab
}

pub fn scrolled(tab: BrowserTab) -> F64 { -tab.bounding_box(root).y }

pub fn scroll_to(tab: BrowserTab, top: F64) { tab.scroll_by(root, 0.0, top - scrolled(tab)) }

pub fn middle_of(tab: BrowserTab, target: Str) -> Point {
  box = tab.bounding_box(target)
  Point { x: box.x + box.width / 2.0, y: box.y + box.height / 2.0 }
}

pub type Pointer = finger | mouse

// A step can't go through what's behind a dialog, so it's measured from the one that's on top.
fn on_top(tab: BrowserTab, at: Point) -> (Text, F64, F64) {
  surface = match tab.count(css("dialog")) {
    0 => root
    1 => css("dialog")
    else => css("dialog:not(.editor)")
  }

  box = tab.bounding_box(surface)
  (surface, at.x - box.x, at.y - box.y)
}

pub fn Pointer.go_down(self, tab: BrowserTab, at: Point) {
  (surface, x, y) = on_top(tab, at)
  match self {
    :finger => tab.finger_down(surface, x, y)
    :mouse => {
      tab.point_at(surface, x, y)
      tab.pointer_down()
    }
  }
}

pub fn Pointer.move_to(self, tab: BrowserTab, to: Point) {
  (surface, x, y) = on_top(tab, to)
  match self {
    :finger => tab.finger_move(surface, x, y)
    :mouse => tab.point_at(surface, x, y)
  }
}

pub fn Pointer.let_go(self, tab: BrowserTab) {
  match self {
    :finger => tab.finger_up()
    :mouse => tab.pointer_up()
  }
}

pub fn Pointer.press(self, tab: BrowserTab, at: Point) {
  @go_down(tab, at)
  @let_go(tab)
}

pub fn Pointer.drag(self, tab: BrowserTab, from: Point, to: Point) {
  @go_down(tab, from)
  @move_to(tab, to)
  @let_go(tab)
}

// A place on a slider's track, from 0.0 at its least value to 1.0 at its greatest.
pub fn on_track(tab: BrowserTab, slider: Str, share: F64) -> Point {
  on_track_in(tab.bounding_box(slider), share)
}

pub fn on_track_in(box: BoundingBox, share: F64) -> Point {
  Point { x: box.x + 8.0 + (box.width - 16.0) * share, y: box.y + box.height / 2.0 }
}

// Where a point of the plan is in the window just now.
pub fn on_plan(tab: BrowserTab, point: Point) -> Point {
  box = tab.bounding_box(plan)
  scale = box.width / sheet.width()
  Point { x: box.x + (point.x + sheet.aside) * scale, y: box.y + (point.y + sheet.ahead) * scale }
}

pub fn pick_up_uncle(tab: BrowserTab) {
  tab.point_at(plan, uncle_ray.x, uncle_ray.y)
  tab.pointer_down()
}

// This leaves him held at that point of the plan.
pub fn carry_uncle(tab: BrowserTab, x: F64, y: F64) {
  pick_up_uncle(tab)
  tab.point_at(plan, x, y)
}
