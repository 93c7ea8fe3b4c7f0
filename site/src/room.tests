import test_tabs { BrowserTab, css, open_tab }
import ./pointing { click_and_pause, plan, uncle_ray }
import ./reading { place_of, reasons, totals, winner }
import ./staging { example_after, open_evening, uncle_behind_sofa }

with test_tabs

test "guests are drawn where they stand, and one who can see has a sightline" {
  tab = open_tab("/")
  expect place_of(tab, "Uncle Ray") == "translate(155.6 -109)"
  expect place_of(tab, "Little Ivy") == "translate(-174.3 15.3)"
  expect tab.texts(css(".guest.witness")) == ["Little Ivy"]
  expect tab.attribute(css(".sightline"), "x1") == "-174.3"
}

fn rename_ivy(tab: BrowserTab, name: Str) {
  click_and_pause(tab, "Guest list")
  tab.type("Name of Little Ivy", name)
  click_and_pause(tab, "Done")
}

test "a long name by the left wall isn't cut off on a phone" {
  tab = open_tab("/")
  tab.resize(360, 800)
  rename_ivy(tab, "Grandmamma Rosamund")
  tab.point_at(plan, -174.3, 15.3)
  tab.pointer_down()
  tab.point_at(plan, -320.0, 0.0)
  tab.pointer_up()
  expect tab.bounding_box(css(".guest text", text: "Grandmamma Rosamund")).x >= 0.0
}

test "a name is on the floor, clear of where a ◆ can be, by each wall and in each corner" {
  set_time_limit(120s)
  name = each("Al", "Grandmamma Rosamund", "WWWWWWWWWWWWWWWWWWWW")
  tab = open_tab("/")
  tab.resize(each(360, 1280), 800)
  rename_ivy(tab, name)
  tab.point_at(plan, -174.3, 15.3)
  tab.pointer_down()

  floor = tab.bounding_box(css(".plan .floor"))
  margin = tab.bounding_boxes(css(".handle path"))[0].width / 2.0
  for x in [-320.0, 0.0, 320.0] {
    for y in [-240.0, 0.0, 70.0, 110.0] {
      tab.point_at(plan, x, y)
      label = tab.bounding_box(css(".guest text", text: name))
      expect floor.x + margin <= label.x <= floor.x + floor.width - margin - label.width
      expect floor.y + margin <= label.y <= floor.y + floor.height - margin - label.height
    }
  }
}

test "on the first screen, no guest or name runs into the sofa" {
  tab = open_tab("/")
  for width in [360, 1280] {
    tab.resize(width, 800)
    sofa = tab.bounding_box(css(".sofa"))
    expect not tab.bounding_boxes(css(".guest")).any(guest => guest.overlaps(sofa))
  }
}

test "the wedges turn with him, and the guests stay put, though their directions change" {
  tab = open_evening(example_after([uncle_behind_sofa, :face(35)]))
  expect tab.is_visible("Facing 35° right of the hearth")
  expect tab.attribute(css(".plan .nose"), "transform") == "rotate(35)"
  expect winner(tab) == "The Miser’s Farewell" and totals(tab) == ["72", "70", "65", "57", "63"]
  expect reasons(tab) == [
    "Grandma and Little Ivy would see the gap in the key ring.",
    "Little Ivy would see the lemon waiting in your palm.",
  ]
  expect tab.texts(css(".guest.witness")) == ["Grandma", "Little Ivy"]
  expect place_of(tab, "Uncle Ray") == "translate(197 34.7)"
  expect tab.attribute("Uncle Ray", "aria-valuetext") == "65° right, 2.0 m away"

  // These are at 110°, 137° and 165°.
  outline = "M422.9 153.9 A450 450 0 0 1 306.9 329.1 A450 450 0 0 1 116.5 434.7"
  expect (tab.attribute(css(".wedge.ink-0 .wash"), "d") else "").starts_with(outline)
  expect (tab.attribute(css(".ring.ink-0 path"), "d") else "").starts_with("M39 14.2 ")

  click_and_pause(tab, "Revise The Miser’s Farewell")
  expect (tab.attribute(css(".preview .wash"), "d") else "").starts_with(outline)
  expect tab.attribute(css(".preview .nose"), "transform") == "rotate(35)"
  expect tab.value("Start of the wedge") == "75" and tab.count(css(".preview .seen")) == 0
  expect tab.texts(css("figcaption")) == ["Nobody stands in this wedge tonight."]
}

// In a drawing, what comes later is on top.
fn raised_names(tab: BrowserTab) -> List<Text> {
  expect tab.count(css(".raised ~ .guest")) == 0
  tab.texts(css(".guest ~ .raised"))
}

test "the name of a guest who's pointed at, focused or dragged is on top" {
  tab = open_tab("/")
  tab.resize(each(360, 1280), 800)
  expect raised_names(tab).is_empty()
  tab.focus("Grandma")
  tab.point_at(plan, uncle_ray.x, uncle_ray.y)
  expect raised_names(tab) == ["Grandma", "Uncle Ray"]

  // He's carried onto Aunt Bea, and loses the focus on the way.
  tab.pointer_down()
  tab.point_at(plan, 73.0, -164.0)
  tab.focus("Your facing")
  expect raised_names(tab) == ["Uncle Ray"]
  own = tab.bounding_box(css(".guest text", text: "Uncle Ray"))
  expect tab.bounding_box(css(".raised text")) == own

  tab.pointer_up()
  tab.point_at(plan, -250.0, -200.0)
  expect raised_names(tab).is_empty()
}
