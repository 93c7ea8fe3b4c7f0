import test_tabs { BrowserTab, css }
import ./geometry { Point }
import ./pointing { Pointer, middle_of, on_plan, open_phone, plan, scroll_to, scrolled, uncle_ray }
import ./reading { saved_text, standings, totals, winner }

with test_tabs

test "on a phone held sideways, a swipe on the floor scrolls, and a drag of a guest doesn't" {
  tab = open_phone(667, 331)
  scroll_to(tab, 175.0)
  floor = on_plan(tab, Point { x: -80.0, y: 60.0 })
  Pointer.finger.drag(tab, floor, Point { ..floor, y: floor.y - 150.0 })
  expect scrolled(tab) > 275.0 and tab.is_disabled("Undo")

  scroll_to(tab, 175.0)
  Pointer.finger.drag(tab, on_plan(tab, uncle_ray), on_plan(tab, Point { x: 187.1, y: 33.0 }))
  expect scrolled(tab) == 175.0 and tab.attribute("Uncle Ray", "aria-valuenow") == "100"
  expect standings(tab)[0] == "Ruled out"
  expect winner(tab) == "The Restless Queen" and totals(tab)[1] == "70"
}

// Bare boards, a wedge, a ring, a sightline, the sofa, the track of his arrow, and a corner outside
// the walls. On a phone, some are within a few pixels of a piece.
const no_piece = [
  Point { x: -80.0, y: -100.0 },
  Point { x: 0.0, y: 110.0 },
  Point { x: 0.0, y: 65.0 },
  Point { x: -100.0, y: 8.7 },
  Point { x: 205.0, y: 30.0 },
  Point { x: -57.0, y: -33.0 },
  Point { x: -330.0, y: 145.0 },
]

// Scrolls a point of the plan toward the middle of the window, and gives its place there.
fn bring_into_view(tab: BrowserTab, point: Point) -> Point {
  scroll_to(tab, max(70.0, scrolled(tab) + on_plan(tab, point).y - 160.0))
  on_plan(tab, point)
}

test "at any size, a swipe that begins on the plan but on no piece scrolls, and changes nothing" {
  set_time_limit(120s)
  (width, height) = each((667, 331), (360, 740), (1280, 800))
  tab = open_phone(width, height)
  shown = tab.screen()
  for at, point in no_piece {
    from = bring_into_view(tab, point)
    (before, rise) = (scrolled(tab), if at % 2 == 0 { 100.0 } else { -100.0 })
    Pointer.finger.drag(tab, from, Point { ..from, y: from.y - rise })
    expect (scrolled(tab) - before) / rise > 0.5
    expect tab.screen() == shown and tab.stored(:local, "evening") is none
  }
}

test "a swipe that begins on a piece drags it, whichever way it sets off, and doesn't scroll" {
  set_time_limit(120s)
  tab = open_phone(667, 331)
  (piece, point) = each(
    ("Uncle Ray", uncle_ray),
    ("Wedge’s start", Point { x: 320.0, y: -85.7 }),
    ("Your facing", Point { x: 0.0, y: 0.0 }),
    ("Your facing", Point { x: 0.0, y: -66.0 }),
  )
  from = bring_into_view(tab, point)
  (before, was) = (scrolled(tab), tab.attribute(piece, "aria-valuenow"))
  for (x, y) in [(10.0, -90.0), (10.0, 90.0), (-90.0, 10.0)] {
    Pointer.finger.drag(tab, from, Point { x: from.x + x, y: from.y + y })
    expect scrolled(tab) == before and tab.attribute(piece, "aria-valuenow") != was
    tab.press("ctrl+z")
  }
}

test "a second finger neither scrolls the page nor calls off the first's drag" {
  tab = open_phone(390, 800)
  tab.finger_down(plan, uncle_ray.x, uncle_ray.y)
  place = each(plan, css(".caption"))
  tab.finger_down(place, 100.0, 10.0, finger: 2)
  tab.finger_move(place, 100.0, -200.0, finger: 2)
  tab.finger_up(finger: 2)
  tab.finger_move(plan, 270.0, 0.0)
  tab.finger_up()
  expect scrolled(tab) == 0.0 and tab.attribute("Uncle Ray", "aria-valuenow") == "90"
}

test "a finger on a guest's name drags the guest, and doesn't scroll" {
  tab = open_phone(390, 800)
  name = middle_of(tab, css(".guest text", text: "Uncle Ray"))
  (from, to) = (on_plan(tab, uncle_ray), on_plan(tab, geometry.along(100, 190.0)))
  Pointer.finger.drag(tab, name, Point { x: name.x + to.x - from.x, y: name.y + to.y - from.y })
  expect saved_text(tab).contains(`"name":"Uncle Ray","spot":{"bearing":100,"distance":190}`)
  expect scrolled(tab) == 0.0 and winner(tab) == "The Restless Queen" and totals(tab)[1] == "70"
}
