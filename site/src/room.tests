import test_tabs { BrowserTab, css, open_tab }
import ./reading { ratings, reasons, standings, totals, winner }

with test_tabs

const plan = css(".plan")

// Picks Uncle Ray up, and holds him at a point of the plan.
fn carry_uncle(tab: BrowserTab, x: F64, y: F64) {
  tab.point_at(plan, 155.6, -109.0)
  tab.pointer_down()
  tab.point_at(plan, x, y)
}

fn place_of(tab: BrowserTab, name: Str) -> Text? {
  tab.attribute(css(".guest", showing: name), "transform")
}

test "a wedge is drawn between its two edges" {
  tab = open_tab("/")
  expect tab.count(css(".plan .wedge")) == 5
  expect tab.texts(css(".plan .ring")) == ["I", "II", "III", "IV", "V"]

  // These are 450 times the sine and cosine of 75°, 102° and 130°.
  outline = tab.attribute(css(".wedge.ink-0 .wash"), "d") else ""
  expect outline.starts_with("M434.7 -116.5 A450 450 0 0 1 440.2 93.6 A450 450 0 0 1 344.7 289.3")
}

test "guests are drawn where they stand, and one who can see has a sightline" {
  tab = open_tab("/")
  expect place_of(tab, "Uncle Ray") == "translate(155.6 -109)"
  expect place_of(tab, "Little Ivy") == "translate(-174.3 15.3)"
  expect tab.texts(css(".guest.witness")) == ["Little Ivy"]
  expect tab.attribute(css(".sightline"), "x1") == "-174.3"
}

test "moving the uncle behind the sofa knocks out the favorite, and alters no rating or total" {
  tab = open_tab("/")
  before = (ratings(tab), totals(tab))
  carry_uncle(tab, 270.0, 0.0)
  tab.pointer_up()
  tab.point_at(plan, 0.0, -100.0)
  expect tab.attribute("Uncle Ray", "aria-valuetext") == "90° right, 2.7 m away"
  expect winner(tab) == "The Restless Queen"
  expect standings(tab)
    == ["Ruled out", "Tonight’s trick", "Ruled out", "In the running", "Runner-up"]
  expect reasons(tab)[0] == "Uncle Ray would see the coin clipped behind your fingers."
  expect (ratings(tab), totals(tab)) == before
}

test "the verdict follows a drag, and Escape takes it back" {
  tab = open_tab("/")
  carry_uncle(tab, 270.0, 0.0)
  expect winner(tab) == "The Restless Queen"
  tab.press("escape")
  tab.point_at(plan, 260.0, 10.0)
  tab.pointer_up()
  expect winner(tab) == "The Miser’s Farewell"
  expect place_of(tab, "Uncle Ray") == "translate(155.6 -109)"
}

test "a guest who's dragged off the plan stops at the wall" {
  tab = open_tab("/")
  carry_uncle(tab, 500.0, 0.0)
  tab.pointer_up()
  expect place_of(tab, "Uncle Ray") == "translate(285 0)"
}

test "a second finger is ignored, and an interrupted touch puts the guest back" {
  tab = open_tab("/")
  tab.finger_down(plan, 155.6, -109.0)
  tab.finger_move(plan, 270.0, 0.0)
  tab.finger_down(plan, -174.0, 15.0, finger: 2)
  tab.finger_move(plan, 0.0, -100.0, finger: 2)
  tab.finger_up(finger: 2)
  expect tab.texts(css(".guest.witness")) == ["Uncle Ray", "Little Ivy"]
  tab.cancel_touch()
  expect tab.texts(css(".guest.witness")) == ["Little Ivy"]
}

test "by the arrow keys, one degree is the difference between safe and seen" {
  tab = open_tab("/")
  for _ in 0..4 { tab.press_in("Uncle Ray", "right") }
  tab.press("up")
  tab.press("up")
  expect tab.attribute("Uncle Ray", "aria-valuetext") == "75° right, 2.2 m away"
  expect winner(tab) == "The Restless Queen"
  tab.press("shift+left")
  expect winner(tab) == "The Miser’s Farewell"
}

test "a guest who's held by the shoulder doesn't jump to the pointer" {
  tab = open_tab("/")
  tab.point_at(plan, 155.6, -94.0)
  tab.pointer_down()
  tab.point_at(plan, 270.0, 15.0)
  tab.pointer_up()
  expect tab.attribute("Uncle Ray", "aria-valuetext") == "90° right, 2.7 m away"
}
