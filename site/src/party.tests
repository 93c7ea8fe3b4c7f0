import test_tabs { BrowserTab, css, open_blank_tab, open_tab, role }
import ./pointing { click_and_pause, pick_up_uncle, plan }
import ./reading { reasons, saved_text, totals, weights, winner }
import ./staging { edit_save, example_after, open_evening }
import ./writing { add_trick, tear_out }

with test_tabs

test "tricks, weights, guests and wedges all outlast a reload" {
  tab = open_tab("/")
  tab.type("Weight of Surprise", "10")
  for _ in 0..3 { tab.press_in("Uncle Ray", "right") }
  tab.press_in("Wedge’s start", "left")
  add_trick(tab, "The Shy Thimble")
  tab.reload()
  expect totals(tab) == ["80", "78", "73", "67", "69", "60"]
  expect reasons(tab)[0] == "Uncle Ray would see the coin clipped behind your fingers."
}

test "a save that breaks the rules is set aside, and the page says so" {
  tab = open_tab("/")
  tab.type("Weight of Surprise", "10")
  (sound, damaged) = each(
    (`"surprise":10`, `"surprise":11`),
    (`"id":2`, `"id":1`),
    (`"id":2,`, ""),
    (`{`, `[`),
    ("Aunt Bea", "Grandma"),
    ("Aunt Bea", " grandma"),
    ("Aunt Bea", " "),
    ("The Restless Queen", ""),
    ("The Restless Queen", "THE WEDDED RINGS"),
    (`"bearing":55,"distance":190`, `"bearing":180,"distance":400`),
    (`"bearing":55,"distance":190`, `"bearing":180,"distance":99`),
  )
  edit_save(tab, sound, damaged)
  unreadable = saved_text(tab)
  tab.reload()
  expect tab.has_text(role(:alert), "couldn’t be read")
  expect totals(tab) == ["72", "70", "65", "57", "63"]
  tab.type("Weight of Surprise", "9")
  expect tab.stored(:local, "evening.unread") == unreadable
}

test "a save with no ids left refuses a new trick and a new guest, and says why" {
  tab = open_tab("/")
  tab.type("Weight of Surprise", "10")
  edit_save(tab, `"next_id":11`, `"next_id":9223372036854775807`)
  spent = saved_text(tab)
  tab.reload()

  reason = "This evening has no numbers left for new tricks or guests. "
    + "Restore the example to start afresh."
  add_trick(tab, "One")
  expect tab.texts(role(:alert)) == [reason]
  tab.click("Cancel")
  click_and_pause(tab, "Guest list")
  tab.type("New guest’s name", "Nan")
  tab.click("Invite")
  expect tab.texts(role(:alert)) == [reason] and saved_text(tab) == spent
}

// This is cut from a save by the first release. Uncle Ray is against the back wall, and a trick has
// a guest's name.
const early_save = `{"tricks":[{"id":11,"name":"Grandma","effect":"","secret":"","figure":"hat",`
  + `"ratings":{"surprise":3,"reliability":3,"reset":3,"pocket":3},`
  + `"wedge":{"start":135,"width":0}}],`
  + `"guests":[{"id":6,"name":"Uncle Ray","spot":{"bearing":180,"distance":98}},`
  + `{"id":7,"name":"Grandma","spot":{"bearing":318,"distance":245}}],`
  + `"weights":{"surprise":8,"reliability":5,"reset":2,"pocket":3},"next_id":12}`

test "an evening that the first release saved still loads" {
  tab = open_blank_tab()
  tab.store(:local, "evening", early_save)
  tab.visit("/")
  expect tab.count(role(:alert)) == 0
  expect winner(tab) == "Grandma" and totals(tab) == ["54"]
  expect tab.is_visible("Facing the hearth")
}

test "a save may face as far as the limit, and is set aside if it faces beyond it" {
  (limit, side, beyond) = each((60, "right", "61"), (-60, "left", "-61"), (60, "right", "0.5"))
  tab = open_evening(example_after([:face(limit)]))
  expect tab.count(role(:alert)) == 0 and tab.is_visible("Facing 60° {side} of the hearth")

  edit_save(tab, "\"facing\":{limit}", "\"facing\":{beyond}")
  tab.reload()
  expect tab.has_text(role(:alert), "couldn’t be read") and tab.is_visible("Facing the hearth")
}

test "the page still works when nothing can be saved" {
  tab = open_tab("/")
  tab.set_storage_full(true)
  tab.type("Weight of Reset time", "0")
  tab.type("Weight of Surprise", "0")
  expect totals(tab) == ["30", "32", "23", "13", "37"]
  tab.click("Undo")
  expect totals(tab) == ["62", "64", "55", "53", "61"]
}

test "Undo brings back a trick that was torn out, and Redo takes it away again" {
  tab = open_tab("/")
  expect tab.is_disabled("Undo") and tab.is_disabled("Redo")
  tear_out(tab, "The Restless Queen")
  tab.press("ctrl+z")
  expect totals(tab) == ["72", "70", "65", "57", "63"]
  tab.click("Redo")
  tab.reload()
  expect totals(tab) == ["72", "65", "57", "63"]
}

test "each whole slide is one step to undo" {
  tab = open_tab("/")
  tab.type("Weight of Surprise", "7")
  tab.point_at("Weight of Surprise", 190.0, 10.0)
  tab.pointer_down()
  for x in [140.0, 80.0, 2.0] { tab.point_at("Weight of Surprise", x, 10.0) }
  tab.pointer_up()
  expect tab.value("Weight of Surprise") == "0"
  tab.click("Undo")
  expect tab.value("Weight of Surprise") == "7"
}

test "a slide that ends where it began is no step to undo, and leaves Redo" {
  tab = open_tab("/")
  tab.click("Try that weight")
  tab.click("Undo")
  slider = "Weight of Reliability"
  middle = tab.bounding_box(slider).width / 2.0
  tab.point_at(slider, middle, 10.0)
  tab.pointer_down()
  tab.point_at(slider, 2.0, 10.0)
  expect tab.value(slider) == "0"
  tab.point_at(slider, middle, 10.0)
  tab.pointer_up()
  expect tab.is_disabled("Undo") and tab.is_enabled("Redo")

  // Nor does it get mixed up with the next change.
  tab.press_in("Uncle Ray", "left")
  tab.click("Undo")
  expect tab.is_disabled("Undo")
}

test "a whole drag is one step to undo, and a press that goes nowhere is none" {
  tab = open_tab("/")
  tab.click("Uncle Ray")
  expect tab.is_disabled("Undo")
  pick_up_uncle(tab)
  for y in [-150.0, -30.0, 20.0] { tab.point_at(plan, 270.0, y) }
  tab.pointer_up()
  expect winner(tab) == "The Restless Queen"
  tab.click("Undo")
  expect winner(tab) == "The Miser’s Farewell" and tab.is_disabled("Undo")
}

test "restoring the example asks first, and can be undone" {
  tab = open_tab("/")
  tab.type("Weight of Surprise", "1")
  tab.click("Restore the example")
  tab.click("Cancel")
  expect tab.value("Weight of Surprise") == "1"
  tab.click("Restore the example")
  tab.click("Restore")
  expect tab.value("Weight of Surprise") == "8"
  tab.click("Undo")
  expect tab.value("Weight of Surprise") == "1"
}

test "a trick with a guest's name outlasts a reload, while Undo and Redo don't" {
  tab = open_tab("/")
  tab.resize(1280, 900)
  add_trick(tab, "Grandma")
  expect tab.texts(css(".entry.ink-5 :is(h3, .spare, .total)"))
    == ["Grandma", "Little Ivy is 40° from seeing it.", "54"]
  tab.click("Try that weight")
  tab.click("Undo")
  expect tab.is_enabled("Undo") and tab.is_enabled("Redo")
  tab.reload()
  expect tab.is_disabled("Undo") and tab.is_disabled("Redo")
  expect totals(tab) == ["72", "70", "65", "57", "63", "54"]
}

test "Undo can't erase another tab's work" {
  (first, second) = (open_tab("/"), open_tab("/"))
  first.type("Weight of Surprise", "1")
  expect first.is_enabled("Undo")
  second.type("Weight of Reliability", "1")
  expect first.is_disabled("Undo") and weights(first) == ["× 1", "× 1", "× 2", "× 3"]
}

test "Undo doesn't erase a change that another tab made while this one was asleep" {
  tab = open_tab("/")
  tab.type("Weight of Surprise", "1")
  edit_save(tab, "Grandma", "Nan", is_heard: false)
  tab.click("Undo")
  tab.reload()
  expect tab.texts(css(".guest"))[1] == "Nan"
}

type Doing = slide | walk | advice | write | undo | redo

fn carry_out(tab: BrowserTab, doing: Doing, number: Int) {
  match doing {
    :slide => tab.type("Weight of Reliability", "{number}")
    :walk => {
      tab.press_in("Uncle Ray", "left")
      tab.focus("Guest list")  // A click that lowered his name would need Chromium.
    }
    :advice => tab.click("Try that weight")
    :write => add_trick(tab, "Trick {number}")
    :undo => tab.press("ctrl+z")
    :redo => tab.press("ctrl+shift+z")
  }
}

test "nothing that a tab does on waking loses a change that it slept through" {
  set_time_limit(120s)
  tab = open_tab("/")
  for doing in [Doing.walk, :walk, :undo] { carry_out(tab, doing, 0) }
  edit_save(tab, "Grandma", "Nan", is_heard: false)
  for number, doing in [each(Doing.all), each(Doing.all), :undo, :undo] {
    carry_out(tab, doing, number)
    expect saved_text(tab).contains("Nan")
  }
}
