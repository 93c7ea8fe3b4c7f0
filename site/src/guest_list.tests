import test_tabs { BrowserTab, css, open_tab, role, wait }
import ./pointing { click_and_pause }
import ./reading { reasons }
import ./staging { example_after, open_evening }

with test_tabs

fn open_list() -> BrowserTab {
  tab = open_tab("/")
  click_and_pause(tab, "Guest list")
  tab
}

fn invite(tab: BrowserTab, name: Str) {
  tab.type("New guest’s name", name)
  tab.click("Invite")
}

test "a new guest appears on the plan once, however often Invite is pressed" {
  tab = open_list()
  invite(tab, " Mr. Okafor ")
  tab.click("Invite")
  expect tab.texts(role(:alert)) == ["A name is needed."]
  invite(tab, "mr. okafor")
  expect tab.texts(role(:alert)) == ["The name “Mr. Okafor” is taken."]
  click_and_pause(tab, "Done")
  expect tab.texts(css(".guest"))[4..] == ["Little Ivy", "Mr. Okafor"]
}

test "the list says what each guest would see" {
  outlooks = open_list().texts(css(".outlook"))
  expect outlooks[0] == "Stands 55° right, 1.9 m away, and suspects nothing."
  expect outlooks[4] == "Stands 95° left, 1.8 m away, and sees through The Wedded Rings."
}

test "a new name reaches the reason, and a blank one doesn't" {
  tab = open_list()
  tab.type("Name of Little Ivy", "Ivy")
  tab.press("enter")
  tab.type("Name of Ivy", "")
  tab.press("enter")
  expect tab.texts(css("[data-kind=error]")) == ["A name is needed. ×"]
  click_and_pause(tab, "Done")
  expect tab.texts(css("[data-kind=error]")) == ["A name is needed. ×"]
  expect reasons(tab) == ["Ivy would see the gap in the key ring."]
}

test "with everyone sent home, nothing is ruled out" {
  tab = open_list()
  for name in ["Little Ivy", "Grandma", "Uncle Ray", "Aunt Bea", "Cousin Theo"] {
    tab.click("Send {name} home")
  }

  expect tab.is_visible("Nobody is coming yet, so every trick is safe.")
  click_and_pause(tab, "Done")
  expect reasons(tab).is_empty() and tab.count(css(".guest")) == 0
}

test "a full room takes no more" {
  tab = open_list()
  for number in 6..=20 { invite(tab, "{number}") }
  expect tab.is_disabled("Invite") and tab.is_visible("The room holds 20, and is full.")
}

test "Done keeps a name that was only typed, unless it's taken" {
  tab = open_list()
  tab.type("New guest’s name", "Grandma")
  click_and_pause(tab, "Done")
  expect tab.texts(role(:alert)) == ["The name “Grandma” is taken."]
  tab.type("Name of Grandma", "Nan")
  click_and_pause(tab, "Done")
  expect tab.count(role(:dialog)) == 0
  expect tab.texts(css(".guest"))
    == ["Uncle Ray", "Nan", "Aunt Bea", "Cousin Theo", "Little Ivy", "Grandma"]
}

test "a guest's own name can be respelled, and is trimmed" {
  tab = open_list()
  tab.type("Name of Little Ivy", " little ivy ")
  tab.press("enter")
  click_and_pause(tab, "Done")
  expect tab.attribute(css(".guest.witness"), "aria-label") == "little ivy"
}

test "two newcomers don't stand on the same spot" {
  tab = open_list()
  for name in ["Ann", "Bob"] { invite(tab, name) }
  outlooks = tab.texts(css(".outlook"))
  expect outlooks[5] != outlooks[6]
}

test "Done doesn't drop a guest for whom there's no room" {
  tab = open_list()
  for number in 6..=20 { invite(tab, "{number}") }
  tab.type("New guest’s name", "Zed")
  click_and_pause(tab, "Done")
  expect tab.texts(role(:alert)) == ["There’s no room. Send someone home first."]
  tab.click("Send Grandma home")
  click_and_pause(tab, "Done")
  expect tab.texts(css(".guest")).last() == "Zed"
}

test "a name that was typed is still there when the list is opened again" {
  tab = open_list()
  tab.type("New guest’s name", "Zed")
  tab.press("escape")
  expect tab.count(css(".guest")) == 5
  click_and_pause(tab, "Guest list")
  expect tab.value("New guest’s name") == "Zed"
}

test "Done doesn't slip from under the pointer as a refused name is mended" {
  tab = open_list()
  tab.type("Name of Grandma", "Aunt Bea")
  tab.press("enter")
  tab.type("Name of Grandma", "Nan")
  tab.point_at("Done", 20.0, 20.0)
  tab.pointer_down()
  tab.pointer_up()
  expect tab.count(role(:dialog)) == 0 and tab.texts(css(".guest"))[1] == "Nan"
}

test "leaving a guest's name never moves a control, whether or not it's refused" {
  tab = open_list()
  tab.resize(each(340, 1280), 800)
  wait(1s)
  controls = css("dialog .stack :is(button, input)")
  before = tab.bounding_boxes(controls)
  for name in ["", "Aunt Bea", "W".repeat(20), "Cousin Theo", "Ray"] {
    tab.type(css("dialog li:first-child input"), name)
    tab.press("tab")
    expect tab.bounding_boxes(controls) == before
  }
}

test "a name can't be invisible, or differ from another only by a space that isn't shown" {
  tab = open_list()
  invite(tab, "Uncle  Ray")
  expect tab.texts(role(:alert)) == ["The name “Uncle Ray” is taken."]
  invite(tab, "\u{200b}")
  expect tab.texts(role(:alert)) == ["A name is needed."]
}

test "the list goes by the way he faces, and a newcomer is put in front of him" {
  tab = open_evening(example_after([:face(-30)]))
  click_and_pause(tab, "Guest list")
  outlooks = tab.texts(css(".outlook"))
  expect outlooks[0] == "Stands 85° right, 1.9 m away, and sees through The Miser’s Farewell."
  expect outlooks[4] == "Stands 65° left, 1.8 m away, and suspects nothing."

  for guest in example_after([]).guests { tab.click("Send {guest.name} home") }
  invite(tab, "Nan")
  expect tab.texts(css(".outlook")) == ["Stands dead ahead, 1.5 m away, and suspects nothing."]
}

test "Escape abandons a renaming, and a reload drops a name that was only typed" {
  tab = open_list()
  tab.resize(1280, 900)
  tab.type("Name of Grandma", "Nan")
  tab.press("escape")
  expect tab.count(role(:dialog)) == 0
  expect tab.texts(css(".guest"))[1] == "Grandma" and tab.is_disabled("Undo")

  click_and_pause(tab, "Guest list")
  tab.type("New guest’s name", "Zed")
  tab.reload()
  click_and_pause(tab, "Guest list")
  expect tab.count(css(".guest")) == 5 and tab.value("New guest’s name") == ""
}
