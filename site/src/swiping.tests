import test_tabs
import ./geometry { Point }
import ./pointing { Pointer, on_plan, open_phone, scroll_to, scrolled }
import ./reading { standings, totals, winner }

with test_tabs

test "on a phone held sideways, a swipe on the floor scrolls, and a drag of a guest doesn't" {
  tab = open_phone(667, 331)
  scroll_to(tab, 175.0)
  floor = on_plan(tab, Point { x: -80.0, y: 60.0 })
  Pointer.finger.drag(tab, floor, Point { ..floor, y: floor.y - 150.0 })
  expect scrolled(tab) > 275.0 and tab.is_disabled("Undo")

  scroll_to(tab, 175.0)
  Pointer.finger.drag(
    tab,
    on_plan(tab, Point { x: 155.6, y: -109.0 }),
    on_plan(tab, Point { x: 187.1, y: 33.0 }),
  )
  expect scrolled(tab) == 175.0 and tab.attribute("Uncle Ray", "aria-valuenow") == "100"
  expect standings(tab)[0] == "Ruled out"
  expect winner(tab) == "The Restless Queen" and totals(tab)[1] == "70"
}
