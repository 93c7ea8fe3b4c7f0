import test_tabs { BrowserTab, css, open_tab }
import ./angles { Bearing }
import ./geometry
import ./pointing { plan }
import ./reading { ratings, reasons, winner }
import ./staging { example_after, open_evening, uncle_behind_sofa }

with test_tabs

test "dragging a handle widens the favorite's wedge over the uncle" {
  tab = open_tab("/")
  before = ratings(tab)
  expect tab.attribute("Wedge’s start", "transform") == "translate(320 -85.7)"
  tab.point_at(plan, 320.0, -85.7)
  tab.pointer_down()
  tab.point_at(plan, 200.0, -200.0)
  tab.pointer_up()
  expect tab.texts(css(".ink-0 .exposure")) == ["Shows from 45° right, clockwise to 130° right."]
  expect reasons(tab)[0] == "Uncle Ray would see the coin clipped behind your fingers."
  expect tab.count(css(".wedge.studied.ink-0")) == 1
  expect ratings(tab) == before
}

test "narrowing a chosen wedge by the keys lets its trick back in" {
  tab = open_tab("/")
  tab.click("Wedge III")
  expect tab.texts(css(".studied-name")) == ["The Wedded Rings"]
  expect tab.count(css(".wedge.studied")) == 1 and tab.count(css(".wedge.studied.ink-2")) == 1
  for _ in 0..4 { tab.press_in("Wedge’s end", "left") }
  expect reasons(tab).size == 1
  tab.press("shift+left")
  expect reasons(tab).is_empty()
}

test "a handle that's dragged far past the other edge waits there, until it's brought back" {
  tab = open_tab("/")
  tab.point_at(plan, 160.9, 135.0)
  tab.pointer_down()

  // From 130° right, anticlockwise round the front, to 110° left.
  route = [(300.0, 0.0), (200.0, -200.0), (0.0, -220.0), (-300.0, -100.0), (-300.0, 109.0)]
  for (x, y) in route { tab.point_at(plan, x, y) }
  expect tab.texts(css(".ink-0 .exposure")) == ["Shows from 75° right, clockwise to 76° right."]

  for (x, y) in route.reversed() { tab.point_at(plan, x, y) }
  tab.pointer_up()
  expect tab.texts(css(".ink-0 .exposure")) == ["Shows from 75° right, clockwise to 90° right."]
}

test "once he has turned, a handle is drawn in the room, and read from the way he faces" {
  tab = open_evening(example_after([uncle_behind_sofa, :face(35)]))
  expect tab.texts(css(".ink-0 .exposure")) == ["Shows from 75° right, clockwise to 130° right."]
  expect tab.attribute("Wedge’s end", "aria-valuetext") == "130° right"

  // Along the back wall, from 165° to 175°.
  expect tab.attribute("Wedge’s end", "transform") == "translate(36.2 135)"
  tab.point_at(plan, 36.2, 135.0)
  tab.pointer_down()
  tab.point_at(plan, 11.8, 135.0)
  tab.pointer_up()
  expect tab.attribute("Wedge’s end", "transform") == "translate(11.8 135)"
  expect tab.texts(css(".ink-0 .exposure")) == ["Shows from 75° right, clockwise to 140° right."]
}

// Drags the ◆ at the end of the Miser's wedge by way of these bearings, and back to where it began.
fn take_round(tab: BrowserTab, route: [Bearing]) {
  tab.resize(1280, 900)
  tab.point_at(plan, 160.9, 135.0)
  tab.pointer_down()
  for bearing in route {
    point = geometry.on_wall(bearing)
    tab.point_at(plan, point.x, point.y)
  }

  tab.point_at(plan, 160.9, 135.0)
  tab.pointer_up()
}

test "a handle that's taken right round him stays at the other edge" {
  tab = open_tab("/")
  take_round(tab, [220, 310, 40])
  expect tab.texts(css(".ink-0 .exposure")) == ["Shows from every side."]
  expect tab.texts(css(".ink-0 .way-out")) == ["No turn would hide it."]
  expect reasons(tab)[0]
    == "Uncle Ray, Grandma, Aunt Bea, Cousin Theo and Little Ivy "
      + "would see the coin clipped behind your fingers."
  expect winner(tab) == "The Restless Queen"
  tab.click("Undo")
  expect tab.texts(css(".ink-0 .exposure")) == ["Shows from 75° right, clockwise to 130° right."]

  take_round(tab, [40, 310, 220])
  expect tab.texts(css(".ink-0 .exposure")) == ["Shows from 75° right, clockwise to 76° right."]
  expect winner(tab) == "The Miser’s Farewell"
}
