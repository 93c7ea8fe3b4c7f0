import test_tabs { css, open_tab }
import ./reading { ratings, reasons }
import ./staging { example_after, open_evening, uncle_behind_sofa }

with test_tabs

test "dragging a handle widens the favorite's wedge over the uncle" {
  tab = open_tab("/")
  before = ratings(tab)
  expect tab.attribute("Wedge’s start", "transform") == "translate(320 -85.7)"
  tab.point_at(css(".plan"), 320.0, -85.7)
  tab.pointer_down()
  tab.point_at(css(".plan"), 200.0, -200.0)
  tab.pointer_up()
  expect tab.texts(css(".ink-0 .exposure")) == ["Shows from 45° right, clockwise to 130° right."]
  expect reasons(tab)[0] == "Uncle Ray would see the coin clipped behind your fingers."
  expect tab.count(css(".wedge.studied.ink-0")) == 1
  expect ratings(tab) == before
}

test "narrowing a chosen wedge by the keys lets its trick back in" {
  tab = open_tab("/")
  tab.click("Wedge III")
  expect tab.texts(css(".studied-name")) == ["The Wedded Rings"]
  expect tab.count(css(".wedge.studied")) == 1 and tab.count(css(".wedge.studied.ink-2")) == 1
  for _ in 0..4 { tab.press_in("Wedge’s end", "left") }
  expect reasons(tab).size == 1
  tab.press("shift+left")
  expect reasons(tab).is_empty()
}

test "a handle that's dragged far past the other edge waits there, until it's brought back" {
  tab = open_tab("/")
  plan = css(".plan")
  tab.point_at(plan, 160.9, 135.0)
  tab.pointer_down()

  // From 130° right, anticlockwise round the front, to 110° left.
  route = [(300.0, 0.0), (200.0, -200.0), (0.0, -220.0), (-300.0, -100.0), (-300.0, 109.0)]
  for (x, y) in route { tab.point_at(plan, x, y) }
  expect tab.texts(css(".ink-0 .exposure")) == ["Shows from 75° right, clockwise to 76° right."]

  for (x, y) in route.reversed() { tab.point_at(plan, x, y) }
  tab.pointer_up()
  expect tab.texts(css(".ink-0 .exposure")) == ["Shows from 75° right, clockwise to 90° right."]
}

test "once he has turned, a handle is drawn in the room, and read from the way he faces" {
  tab = open_evening(example_after([uncle_behind_sofa, :face(35)]))
  expect tab.texts(css(".ink-0 .exposure")) == ["Shows from 75° right, clockwise to 130° right."]
  expect tab.attribute("Wedge’s end", "aria-valuetext") == "130° right"

  // Along the back wall, from 165° to 175°.
  expect tab.attribute("Wedge’s end", "transform") == "translate(36.2 135)"
  tab.point_at(css(".plan"), 36.2, 135.0)
  tab.pointer_down()
  tab.point_at(css(".plan"), 11.8, 135.0)
  tab.pointer_up()
  expect tab.attribute("Wedge’s end", "transform") == "translate(11.8 135)"
  expect tab.texts(css(".ink-0 .exposure")) == ["Shows from 75° right, clockwise to 140° right."]
}
