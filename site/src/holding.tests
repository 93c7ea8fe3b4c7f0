import test_tabs { BrowserTab, css, open_tab }
import ./geometry { Point }
import ./pointing {
  Pointer, carry_uncle, middle_of, on_plan, open_phone, pick_up_uncle, plan, scroll_to, scrolled,
  uncle_ray,
}
import ./reading { saved_text, standings, totals, winner }

with test_tabs

test "on a phone held sideways, a swipe on the floor scrolls, and a drag of a guest doesn't" {
  tab = open_phone(667, 331)
  scroll_to(tab, 175.0)
  floor = on_plan(tab, Point { x: -80.0, y: 60.0 })
  Pointer.finger.drag(tab, floor, Point { ..floor, y: floor.y - 150.0 })
  expect scrolled(tab) > 275.0 and tab.is_disabled("Undo")

  scroll_to(tab, 175.0)
  Pointer.finger.drag(tab, on_plan(tab, uncle_ray), on_plan(tab, Point { x: 187.1, y: 33.0 }))
  expect scrolled(tab) == 175.0 and tab.attribute("Uncle Ray", "aria-valuenow") == "100"
  expect standings(tab)[0] == "Ruled out"
  expect winner(tab) == "The Restless Queen" and totals(tab)[1] == "70"
}

// Bare boards, a wedge, a ring, a sightline, the sofa, the track of his arrow, and a corner outside
// the walls. On a phone, some are within a few pixels of a piece.
const no_piece = [
  Point { x: -80.0, y: -100.0 },
  Point { x: 0.0, y: 110.0 },
  Point { x: 0.0, y: 65.0 },
  Point { x: -100.0, y: 8.7 },
  Point { x: 205.0, y: 30.0 },
  Point { x: -57.0, y: -33.0 },
  Point { x: -330.0, y: 145.0 },
]

// Scrolls a point of the plan toward the middle of the window, and gives its place there.
fn bring_into_view(tab: BrowserTab, point: Point) -> Point {
  scroll_to(tab, max(70.0, scrolled(tab) + on_plan(tab, point).y - 160.0))
  on_plan(tab, point)
}

test "at any size, a swipe that begins on the plan but on no piece scrolls, and changes nothing" {
  set_time_limit(120s)
  (width, height) = each((667, 331), (360, 740), (1280, 800))
  tab = open_phone(width, height)
  shown = tab.screen()
  for at, point in no_piece {
    from = bring_into_view(tab, point)
    (before, rise) = (scrolled(tab), if at % 2 == 0 { 100.0 } else { -100.0 })
    Pointer.finger.drag(tab, from, Point { ..from, y: from.y - rise })
    expect (scrolled(tab) - before) / rise > 0.5
    expect tab.screen() == shown and tab.stored(:local, "evening") is none
  }
}

test "a swipe that begins on a piece drags it, whichever way it sets off, and doesn't scroll" {
  set_time_limit(120s)
  tab = open_phone(667, 331)
  (piece, point) = each(
    ("Uncle Ray", uncle_ray),
    ("Wedge’s start", Point { x: 320.0, y: -85.7 }),
    ("Your facing", Point { x: 0.0, y: 0.0 }),
    ("Your facing", Point { x: 0.0, y: -66.0 }),
  )
  from = bring_into_view(tab, point)
  (before, was) = (scrolled(tab), tab.attribute(piece, "aria-valuenow"))
  for (x, y) in [(10.0, -90.0), (10.0, 90.0), (-90.0, 10.0)] {
    Pointer.finger.drag(tab, from, Point { x: from.x + x, y: from.y + y })
    expect scrolled(tab) == before and tab.attribute(piece, "aria-valuenow") != was
    tab.press("ctrl+z")
  }
}

test "a finger on a guest's name drags the guest, and doesn't scroll" {
  tab = open_phone(390, 800)
  name = middle_of(tab, css(".guest text", text: "Uncle Ray"))
  (from, to) = (on_plan(tab, uncle_ray), on_plan(tab, geometry.along(100, 190.0)))
  Pointer.finger.drag(tab, name, Point { x: name.x + to.x - from.x, y: name.y + to.y - from.y })
  expect saved_text(tab).contains(`"name":"Uncle Ray","spot":{"bearing":100,"distance":190}`)
  expect scrolled(tab) == 0.0 and winner(tab) == "The Restless Queen" and totals(tab)[1] == "70"
}

test "a second finger neither scrolls the page nor calls off the first's drag" {
  tab = open_phone(390, 800)
  tab.finger_down(plan, uncle_ray.x, uncle_ray.y)
  place = each(plan, css(".caption"))
  tab.finger_down(place, 100.0, 10.0, finger: 2)
  tab.finger_move(place, 100.0, -200.0, finger: 2)
  tab.finger_up(finger: 2)
  tab.finger_move(plan, 270.0, 0.0)
  tab.finger_up()
  expect scrolled(tab) == 0.0 and tab.attribute("Uncle Ray", "aria-valuenow") == "90"
}

test "a second finger is ignored, and an interrupted touch puts the guest back" {
  tab = open_tab("/")
  tab.finger_down(plan, uncle_ray.x, uncle_ray.y)
  tab.finger_move(plan, 270.0, 0.0)
  tab.finger_down(plan, -174.0, 15.0, finger: 2)
  tab.finger_move(plan, 0.0, -100.0, finger: 2)
  tab.finger_up(finger: 2)
  expect tab.texts(css(".guest.witness")) == ["Uncle Ray", "Little Ivy"]
  tab.cancel_touch()
  expect tab.texts(css(".guest.witness")) == ["Little Ivy"]
}

// The event that this fires has no button down, though the page has heard of no release.
fn move_with_no_button(tab: BrowserTab, over: Str) { tab.fire_event(over, "pointermove") }

test "a guest doesn't follow a mouse whose release went unreported" {
  tab = open_tab("/")
  pick_up_uncle(tab)
  move_with_no_button(tab, css(".sofa"))
  expect tab.attribute("Uncle Ray", "aria-valuetext") == "55° right, 1.9 m away"
  expect winner(tab) == "The Miser’s Farewell" and tab.is_disabled("Undo")

  tab.pointer_up()
  carry_uncle(tab, 197.0, 34.7)
  tab.pointer_up()
  expect tab.attribute("Uncle Ray", "aria-valuetext") == "100° right, 2.0 m away"
  expect standings(tab)[0] == "Ruled out"
}

// All that shows but the raised names, which follow the pointer and the focus.
fn screen_of(tab: BrowserTab) -> Text {
  raised = tab.texts(css(".raised")).join(" ")
  tab.screen().replace("> {raised} <Wedge’s start", "> <Wedge’s start")
}

type Interruption = escape | move_over_plan | move_elsewhere | fresh_press

test "a drag that's called off leaves the evening, Undo and Redo as they were" {
  set_time_limit(120s)
  tab = open_tab("/")
  for pressed in ["left", "left", "ctrl+z"] { tab.press_in("Grandma", pressed) }
  piece = each("Uncle Ray", "Wedge’s start", "Wedge’s end", "Your facing")
  (shown, saved) = (screen_of(tab), tab.stored(:local, "evening"))
  place = tab.attribute(piece, "transform")

  tab.hover(piece)
  tab.pointer_down()
  tab.point_at(plan, 270.0, 0.0)
  expect screen_of(tab) != shown
  match each(Interruption.all) {
    :escape => tab.press("escape")
    :move_over_plan => move_with_no_button(tab, plan)
    :move_elsewhere => move_with_no_button(tab, css("body"))
    :fresh_press => tab.fire_event(plan, "pointerdown")
  }

  expect screen_of(tab) == shown and tab.attribute(piece, "transform") == place

  // Nor does it carry on when the button is next down.
  tab.point_at(plan, 260.0, 10.0)
  tab.pointer_up()
  expect screen_of(tab) == shown and tab.stored(:local, "evening") == saved
  tab.click("Undo")
  expect tab.attribute("Grandma", "aria-valuenow") == "318" and tab.is_disabled("Undo")
}

test "a mouse that moves meanwhile doesn't call off a finger's drag" {
  tab = open_tab("/")
  tab.finger_down(plan, uncle_ray.x, uncle_ray.y)
  tab.finger_move(plan, 200.0, 0.0)
  move_with_no_button(tab, plan)
  tab.finger_move(plan, 270.0, 0.0)
  tab.finger_up()
  expect tab.attribute("Uncle Ray", "aria-valuetext") == "90° right, 2.7 m away"
}
