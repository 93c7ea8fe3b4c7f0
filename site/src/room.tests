import test_tabs { BrowserTab, css, open_tab }
import ./pointing { carry_uncle, click_and_pause, pick_up_uncle, plan, uncle_ray }
import ./reading { is_uncle_where_he_began, place_of, ratings, reasons, standings, totals, winner }
import ./staging { example_after, open_evening, uncle_behind_sofa }
import ./writing { revise }

with test_tabs

test "a wedge is drawn between its two edges" {
  tab = open_tab("/")
  expect tab.count(css(".plan .wedge")) == 5
  expect tab.texts(css(".plan .ring")) == ["I", "II", "III", "IV", "V"]

  // These are 450 times the sine and cosine of 75°, 102° and 130°.
  outline = tab.attribute(css(".wedge.ink-0 .wash"), "d") else ""
  expect outline.starts_with("M434.7 -116.5 A450 450 0 0 1 440.2 93.6 A450 450 0 0 1 344.7 289.3")

  // Its ring and its hatching have the same bearings, at 41.5 and 40.
  ring = tab.attribute(css(".ring.ink-0 path"), "d") else ""
  expect ring.starts_with("M40.1 -10.7 A41.5 41.5 0 0 1 40.6 8.6 A41.5 41.5 0 0 1 31.8 26.7")
  ripple = tab.attribute(css(".wedge.ink-0 .wash + .ripple"), "d") else ""
  expect ripple.starts_with("M38.6 -10.4 A40 40 0 0 1 39.1 8.3 A40 40 0 0 1 30.6 25.7")
}

test "guests are drawn where they stand, and one who can see has a sightline" {
  tab = open_tab("/")
  expect place_of(tab, "Uncle Ray") == "translate(155.6 -109)"
  expect place_of(tab, "Little Ivy") == "translate(-174.3 15.3)"
  expect tab.texts(css(".guest.witness")) == ["Little Ivy"]
  expect tab.attribute(css(".sightline"), "x1") == "-174.3"
}

test "moving the uncle behind the sofa knocks out the favorite, and alters no rating or total" {
  tab = open_tab("/")
  before = (ratings(tab), totals(tab))
  carry_uncle(tab, 270.0, 0.0)
  tab.pointer_up()
  tab.point_at(plan, 0.0, -100.0)
  expect tab.attribute("Uncle Ray", "aria-valuetext") == "90° right, 2.7 m away"
  expect winner(tab) == "The Restless Queen"
  expect standings(tab)
    == ["Ruled out", "Tonight’s trick", "Ruled out", "In the running", "Runner-up"]
  expect reasons(tab)[0] == "Uncle Ray would see the coin clipped behind your fingers."
  expect (ratings(tab), totals(tab)) == before
}

test "the verdict follows a drag, and Escape takes it back" {
  tab = open_tab("/")
  carry_uncle(tab, 270.0, 0.0)
  expect winner(tab) == "The Restless Queen"
  tab.press("escape")
  tab.point_at(plan, 260.0, 10.0)
  tab.pointer_up()
  expect winner(tab) == "The Miser’s Farewell"
  expect is_uncle_where_he_began(tab)
}

test "a guest who's dragged off the plan stops at the wall" {
  tab = open_tab("/")
  carry_uncle(tab, 500.0, 0.0)
  tab.pointer_up()
  expect place_of(tab, "Uncle Ray") == "translate(285 0)"
}

test "a second finger is ignored, and an interrupted touch puts the guest back" {
  tab = open_tab("/")
  tab.finger_down(plan, uncle_ray.x, uncle_ray.y)
  tab.finger_move(plan, 270.0, 0.0)
  tab.finger_down(plan, -174.0, 15.0, finger: 2)
  tab.finger_move(plan, 0.0, -100.0, finger: 2)
  tab.finger_up(finger: 2)
  expect tab.texts(css(".guest.witness")) == ["Uncle Ray", "Little Ivy"]
  tab.cancel_touch()
  expect tab.texts(css(".guest.witness")) == ["Little Ivy"]
}

test "by the arrow keys, one degree is the difference between safe and seen" {
  tab = open_tab("/")
  for _ in 0..4 { tab.press_in("Uncle Ray", "right") }
  tab.press("up")
  tab.press("up")
  expect tab.attribute("Uncle Ray", "aria-valuetext") == "75° right, 2.2 m away"
  expect winner(tab) == "The Restless Queen"
  tab.press("shift+left")
  expect winner(tab) == "The Miser’s Farewell"
}

test "a guest who's held by the shoulder doesn't jump to the pointer" {
  tab = open_tab("/")
  (aside, below) = each((0.0, 15.0), (15.0, 0.0))
  tab.point_at(plan, uncle_ray.x + aside, uncle_ray.y + below)
  tab.pointer_down()
  tab.point_at(plan, 270.0 + aside, below)
  tab.pointer_up()
  expect tab.attribute("Uncle Ray", "aria-valuetext") == "90° right, 2.7 m away"
}

test "Down brings a guest nearer, and a press that can't move them is no step to undo" {
  tab = open_tab("/")
  for _ in 0..9 { tab.press_in("Cousin Theo", "down") }
  expect tab.attribute("Cousin Theo", "aria-valuetext") == "15° left, 0.5 m away"
  for _ in 0..3 { tab.click("Undo") }
  tab.press("ctrl+shift+z")
  expect tab.attribute("Cousin Theo", "aria-valuetext") == "15° left, 0.8 m away"
}

test "a drag that's called off isn't saved along with a change that was made during it" {
  tab = open_tab("/")
  carry_uncle(tab, 270.0, 0.0)
  tab.press_in("Grandma", "right")
  tab.press(each("escape", "ctrl+z"))
  tab.pointer_up()
  expect is_uncle_where_he_began(tab)
}

test "a drag keeps a rating that another tab revised while it was under way" {
  (first, second) = (open_tab("/"), open_tab("/"))
  carry_uncle(first, 270.0, 0.0)
  revise(second, "The Sealed Prophecy", "Rating for Surprise", "5")
  first.pointer_up()
  expect totals(first) == ["72", "70", "65", "57", "79"] and totals(second) == totals(first)
  expect standings(second)[0] == "Ruled out"
}

test "Escape takes a drag back even after an arrow key" {
  tab = open_tab("/")
  carry_uncle(tab, 270.0, 0.0)
  tab.press("right")
  tab.press("escape")
  tab.pointer_up()
  expect is_uncle_where_he_began(tab)
}

test "nothing is saved while a piece is in hand, whatever key is pressed" {
  tab = open_tab("/")
  tab.hover(each("Uncle Ray", "Wedge’s start", "Wedge’s end", "Your facing"))
  tab.pointer_down()
  tab.point_at(plan, 270.0, 0.0)
  for pressed in ["left", "right", "up", "down", "shift+left", "enter", "escape"] {
    tab.press(pressed)
    expect tab.stored(:local, "evening") is none
  }

  tab.pointer_up()
  tab.press("left")
  expect tab.stored(:local, "evening") is not none
}

// The event that this fires has no button down, though the page has heard of no release.
fn move_with_no_button(tab: BrowserTab, over: Str) { tab.fire_event(over, "pointermove") }

test "a guest doesn't follow a mouse whose release went unreported" {
  tab = open_tab("/")
  pick_up_uncle(tab)
  move_with_no_button(tab, css(".sofa"))
  expect tab.attribute("Uncle Ray", "aria-valuetext") == "55° right, 1.9 m away"
  expect winner(tab) == "The Miser’s Farewell" and tab.is_disabled("Undo")

  tab.pointer_up()
  carry_uncle(tab, 197.0, 34.7)
  tab.pointer_up()
  expect tab.attribute("Uncle Ray", "aria-valuetext") == "100° right, 2.0 m away"
  expect standings(tab)[0] == "Ruled out"
}

// All that shows but the raised names, which follow the pointer and the focus.
fn screen_of(tab: BrowserTab) -> Text {
  raised = tab.texts(css(".raised")).join(" ")
  tab.screen().replace("> {raised} <Wedge’s start", "> <Wedge’s start")
}

type Interruption = escape | move_over_plan | move_elsewhere | fresh_press

test "a drag that's called off leaves the evening, Undo and Redo as they were" {
  set_time_limit(120s)
  tab = open_tab("/")
  for pressed in ["left", "left", "ctrl+z"] { tab.press_in("Grandma", pressed) }
  piece = each("Uncle Ray", "Wedge’s start", "Wedge’s end", "Your facing")
  (shown, saved) = (screen_of(tab), tab.stored(:local, "evening"))
  place = tab.attribute(piece, "transform")

  tab.hover(piece)
  tab.pointer_down()
  tab.point_at(plan, 270.0, 0.0)
  expect screen_of(tab) != shown
  match each(Interruption.all) {
    :escape => tab.press("escape")
    :move_over_plan => move_with_no_button(tab, plan)
    :move_elsewhere => move_with_no_button(tab, css("body"))
    :fresh_press => tab.fire_event(plan, "pointerdown")
  }

  expect screen_of(tab) == shown and tab.attribute(piece, "transform") == place

  // Nor does it carry on when the button is next down.
  tab.point_at(plan, 260.0, 10.0)
  tab.pointer_up()
  expect screen_of(tab) == shown and tab.stored(:local, "evening") == saved
  tab.click("Undo")
  expect tab.attribute("Grandma", "aria-valuenow") == "318" and tab.is_disabled("Undo")
}

test "a mouse that moves meanwhile doesn't call off a finger's drag" {
  tab = open_tab("/")
  tab.finger_down(plan, uncle_ray.x, uncle_ray.y)
  tab.finger_move(plan, 200.0, 0.0)
  move_with_no_button(tab, plan)
  tab.finger_move(plan, 270.0, 0.0)
  tab.finger_up()
  expect tab.attribute("Uncle Ray", "aria-valuetext") == "90° right, 2.7 m away"
}

fn rename_ivy(tab: BrowserTab, name: Str) {
  click_and_pause(tab, "Guest list")
  tab.type("Name of Little Ivy", name)
  click_and_pause(tab, "Done")
}

test "a long name by the left wall isn't cut off on a phone" {
  tab = open_tab("/")
  tab.resize(360, 800)
  rename_ivy(tab, "Grandmamma Rosamund")
  tab.point_at(plan, -174.3, 15.3)
  tab.pointer_down()
  tab.point_at(plan, -320.0, 0.0)
  tab.pointer_up()
  expect tab.bounding_box(css(".guest text", text: "Grandmamma Rosamund")).x >= 0.0
}

test "a name is on the floor, clear of where a ◆ can be, by each wall and in each corner" {
  set_time_limit(120s)
  name = each("Al", "Grandmamma Rosamund", "WWWWWWWWWWWWWWWWWWWW")
  tab = open_tab("/")
  tab.resize(each(360, 1280), 800)
  rename_ivy(tab, name)
  tab.point_at(plan, -174.3, 15.3)
  tab.pointer_down()

  floor = tab.bounding_box(css(".plan .floor"))
  margin = tab.bounding_boxes(css(".handle path"))[0].width / 2.0
  for x in [-320.0, 0.0, 320.0] {
    for y in [-240.0, 0.0, 70.0, 110.0] {
      tab.point_at(plan, x, y)
      label = tab.bounding_box(css(".guest text", text: name))
      expect floor.x + margin <= label.x <= floor.x + floor.width - margin - label.width
      expect floor.y + margin <= label.y <= floor.y + floor.height - margin - label.height
    }
  }
}

test "on the first screen, no guest or name runs into the sofa" {
  tab = open_tab("/")
  for width in [360, 1280] {
    tab.resize(width, 800)
    sofa = tab.bounding_box(css(".sofa"))
    expect not tab.bounding_boxes(css(".guest")).any(guest => guest.overlaps(sofa))
  }
}

test "the wedges turn with him, and the guests stay put, though their directions change" {
  tab = open_evening(example_after([uncle_behind_sofa, :face(35)]))
  expect tab.is_visible("Facing 35° right of the hearth")
  expect tab.attribute(css(".plan .nose"), "transform") == "rotate(35)"
  expect winner(tab) == "The Miser’s Farewell" and totals(tab) == ["72", "70", "65", "57", "63"]
  expect reasons(tab) == [
    "Grandma and Little Ivy would see the gap in the key ring.",
    "Little Ivy would see the lemon waiting in your palm.",
  ]
  expect tab.texts(css(".guest.witness")) == ["Grandma", "Little Ivy"]
  expect place_of(tab, "Uncle Ray") == "translate(197 34.7)"
  expect tab.attribute("Uncle Ray", "aria-valuetext") == "65° right, 2.0 m away"

  // These are at 110°, 137° and 165°.
  outline = "M422.9 153.9 A450 450 0 0 1 306.9 329.1 A450 450 0 0 1 116.5 434.7"
  expect (tab.attribute(css(".wedge.ink-0 .wash"), "d") else "").starts_with(outline)
  expect (tab.attribute(css(".ring.ink-0 path"), "d") else "").starts_with("M39 14.2 ")

  click_and_pause(tab, "Revise The Miser’s Farewell")
  expect (tab.attribute(css(".preview .wash"), "d") else "").starts_with(outline)
  expect tab.attribute(css(".preview .nose"), "transform") == "rotate(35)"
  expect tab.value("Start of the wedge") == "75" and tab.count(css(".preview .seen")) == 0
  expect tab.texts(css("figcaption")) == ["Nobody stands in this wedge tonight."]
}

// In a drawing, what comes later is on top.
fn raised_names(tab: BrowserTab) -> List<Text> {
  expect tab.count(css(".raised ~ .guest")) == 0
  tab.texts(css(".guest ~ .raised"))
}

test "the name of a guest who's pointed at, focused or dragged is on top" {
  tab = open_tab("/")
  tab.resize(each(360, 1280), 800)
  expect raised_names(tab).is_empty()
  tab.focus("Grandma")
  tab.point_at(plan, uncle_ray.x, uncle_ray.y)
  expect raised_names(tab) == ["Grandma", "Uncle Ray"]

  // He's carried onto Aunt Bea, and loses the focus on the way.
  tab.pointer_down()
  tab.point_at(plan, 73.0, -164.0)
  tab.focus("Your facing")
  expect raised_names(tab) == ["Uncle Ray"]
  own = tab.bounding_box(css(".guest text", text: "Uncle Ray"))
  expect tab.bounding_box(css(".raised text")) == own

  tab.pointer_up()
  tab.point_at(plan, -250.0, -200.0)
  expect raised_names(tab).is_empty()
}
