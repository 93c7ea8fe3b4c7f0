import test_tabs { BrowserTab, css, open_tab }
import ./pointing { plan }
import ./reading { ratings, stance, standings, totals }

with test_tabs

test "he faces where his figure or its arrow is dragged, and that's one step to undo" {
  tab = open_tab("/")
  before = (ratings(tab), totals(tab), tab.attribute("Uncle Ray", "transform"))
  tab.point_at(plan, 0.0, each(0.0, -66.0))
  tab.pointer_down()
  for x in [100.0, -30.0, -200.0] { tab.point_at(plan, x, -200.0) }
  expect standings(tab)[0] == "Ruled out" and tab.stored(:local, "evening") is none
  tab.pointer_up()
  expect stance(tab) == "Facing 45° left of the hearth"
  expect tab.attribute(css(".arrow"), "transform") == "rotate(-45)"
  expect (ratings(tab), totals(tab), tab.attribute("Uncle Ray", "transform")) == before
  tab.click("Undo")
  expect stance(tab) == "Facing the hearth" and tab.is_disabled("Undo")
}

test "a press with a tremor in it doesn't swing him round" {
  tab = open_tab("/")
  tab.point_at(plan, 15.0, 10.0)
  tab.pointer_down()
  tab.point_at(plan, 19.0, 12.0)
  tab.pointer_up()
  expect stance(tab) == "Facing the hearth" and tab.is_focused("Your facing")
}

test "pulled by his figure and brought back to within a tremor, he faces as he did" {
  tab = open_tab("/")
  tab.press_in("Your facing", "left")
  tab.point_at(plan, 0.0, 0.0)
  tab.pointer_down()
  tab.point_at(plan, 200.0, -200.0)
  expect stance(tab) == "Facing 45° right of the hearth"
  tab.point_at(plan, 4.0, -2.0)
  tab.pointer_up()
  expect stance(tab) == "Facing 5° left of the hearth"
}

test "a drag stops at the limit, even if it strays behind him, and Escape takes it back" {
  tab = open_tab("/")
  for _ in 0..4 { tab.press_in("Your facing", "left") }
  tab.point_at(plan, 0.0, 0.0)
  tab.pointer_down()

  // Toward 100° left, and on round to 170° right.
  for (x, y) in [(-197.0, 34.7), (17.4, 98.5)] {
    tab.point_at(plan, x, y)
    expect stance(tab) == "Facing 60° left of the hearth"
  }

  tab.press("escape")
  tab.pointer_up()
  expect stance(tab) == "Facing 20° left of the hearth"
}

fn pull_by_finger(tab: BrowserTab, x: F64) {
  tab.finger_down(plan, 0.0, 0.0)
  tab.finger_move(plan, x, -200.0)
}

test "on a phone a finger turns him, unless the touch is interrupted" {
  tab = open_tab("/")
  tab.resize(360, 800)
  expect tab.bounding_boxes(css(".pivot .reach")).count(box => box.width >= 44.0) == 2
  pull_by_finger(tab, 200.0)
  tab.finger_up()
  pull_by_finger(tab, -200.0)
  expect stance(tab) == "Facing 45° left of the hearth"
  tab.cancel_touch()
  expect stance(tab) == "Facing 45° right of the hearth"
}

test "taken out and back to his middle, his arrow leaves him turned, and his figure doesn't" {
  (held_at, facing, can_undo) =
    each((-66.0, "Facing 40° right of the hearth", true), (0.0, "Facing the hearth", false))
  tab = open_tab("/")
  tab.resize(1280, 900)
  tab.point_at(plan, 0.0, held_at)
  tab.pointer_down()
  for (x, y) in [(128.6, -153.2), (64.3, -76.6), (0.0, 0.0)] { tab.point_at(plan, x, y) }
  tab.pointer_up()
  expect stance(tab) == facing and tab.is_enabled("Undo") == can_undo
}
