import test_tabs { BrowserTab, css, open_blank_tab, open_tab, role }
import ./pointing { click_and_pause }
import ./reading { reasons, saved_text, totals, winner }
import ./staging { edit_save, example_after, open_evening }
import ./writing { add_trick, revise, tear_out }

with test_tabs

test "tricks, weights, guests and wedges all outlast a reload" {
  tab = open_tab("/")
  tab.type("Weight of Surprise", "10")
  for _ in 0..3 { tab.press_in("Uncle Ray", "right") }
  tab.press_in("Wedge’s start", "left")
  add_trick(tab, "The Shy Thimble")
  tab.reload()
  expect totals(tab) == ["80", "78", "73", "67", "69", "60"]
  expect reasons(tab)[0] == "Uncle Ray would see the coin clipped behind your fingers."
}

test "a save that breaks the rules is set aside, and the page says so" {
  tab = open_tab("/")
  tab.type("Weight of Surprise", "10")
  (sound, damaged) = each(
    (`"surprise":10`, `"surprise":11`),
    (`"id":2`, `"id":1`),
    (`"id":2,`, ""),
    (`{`, `[`),
    ("Aunt Bea", "Grandma"),
    ("Aunt Bea", " grandma"),
    ("Aunt Bea", " "),
    ("The Restless Queen", ""),
    ("The Restless Queen", "THE WEDDED RINGS"),
    (`"bearing":55,"distance":190`, `"bearing":180,"distance":400`),
    (`"bearing":55,"distance":190`, `"bearing":180,"distance":99`),
  )
  edit_save(tab, sound, damaged)
  unreadable = saved_text(tab)
  tab.reload()
  expect tab.has_text(role(:alert), "couldn’t be read")
  expect totals(tab) == ["72", "70", "65", "57", "63"]
  tab.type("Weight of Surprise", "9")
  expect tab.stored(:local, "evening.unread") == unreadable
}

test "a save with no ids left refuses a new trick and a new guest, and says why" {
  tab = open_tab("/")
  tab.type("Weight of Surprise", "10")
  edit_save(tab, `"next_id":11`, `"next_id":9223372036854775807`)
  spent = saved_text(tab)
  tab.reload()

  reason = "This evening has no numbers left for new tricks or guests. "
    + "Restore the example to start afresh."
  add_trick(tab, "One")
  expect tab.texts(role(:alert)) == [reason]
  tab.click("Cancel")
  click_and_pause(tab, "Guest list")
  tab.type("New guest’s name", "Nan")
  tab.click("Invite")
  expect tab.texts(role(:alert)) == [reason] and saved_text(tab) == spent
}

// This is cut from a save by the first release. Uncle Ray is against the back wall, and a trick has
// a guest's name.
const early_save = `{"tricks":[{"id":11,"name":"Grandma","effect":"","secret":"","figure":"hat",`
  + `"ratings":{"surprise":3,"reliability":3,"reset":3,"pocket":3},`
  + `"wedge":{"start":135,"width":0}}],`
  + `"guests":[{"id":6,"name":"Uncle Ray","spot":{"bearing":180,"distance":98}},`
  + `{"id":7,"name":"Grandma","spot":{"bearing":318,"distance":245}}],`
  + `"weights":{"surprise":8,"reliability":5,"reset":2,"pocket":3},"next_id":12}`

test "an evening that the first release saved still loads" {
  tab = open_blank_tab()
  tab.store(:local, "evening", early_save)
  tab.visit("/")
  expect tab.count(role(:alert)) == 0
  expect winner(tab) == "Grandma" and totals(tab) == ["54"]
  expect tab.is_visible("Facing the hearth")
}

test "a save may face as far as the limit, and is set aside if it faces beyond it" {
  (limit, side, beyond) = each((60, "right", "61"), (-60, "left", "-61"), (60, "right", "0.5"))
  tab = open_evening(example_after([:face(limit)]))
  expect tab.count(role(:alert)) == 0 and tab.is_visible("Facing 60° {side} of the hearth")

  edit_save(tab, "\"facing\":{limit}", "\"facing\":{beyond}")
  tab.reload()
  expect tab.has_text(role(:alert), "couldn’t be read") and tab.is_visible("Facing the hearth")
}

test "the page still works when nothing can be saved" {
  tab = open_tab("/")
  tab.set_storage_full(true)
  tab.type("Weight of Reset time", "0")
  tab.type("Weight of Surprise", "0")
  expect totals(tab) == ["30", "32", "23", "13", "37"]
  tab.click("Undo")
  expect totals(tab) == ["62", "64", "55", "53", "61"]
}

test "saving a revision puts back a trick that another tab tore out meanwhile" {
  (first, second) = (open_tab("/"), open_tab("/"))
  click_and_pause(first, "Revise The Restless Queen")
  first.type("Rating for Surprise", "5")
  tear_out(second, "The Restless Queen")
  second.type("Weight of Pocket space", "4")
  click_and_pause(first, "Save")
  expect totals(first) == ["77", "66", "58", "67", "82"] and totals(second) == totals(first)
}

test "a form that was left open doesn't write over what another tab has revised" {
  (first, second) = (open_tab("/"), open_tab("/"))
  click_and_pause(first, "Revise The Restless Queen")
  first.type("Rating for Pocket space", "5")
  notice = "This entry was changed in another tab, so Save adds yours as a new one."
  expect not first.is_visible(notice) and first.is_visible("Tear it out")
  revise(second, "The Restless Queen", "Rating for Surprise", "1")
  expect first.is_visible(notice) and not first.is_visible("Tear it out")
  click_and_pause(first, "Save")
  expect totals(second) == ["72", "46", "65", "57", "63"]

  // His own version isn't lost either.
  first.type("Name", "The Queen Again")
  click_and_pause(first, "Save")
  expect totals(second) == ["72", "46", "65", "57", "63", "73"]
}

test "a form that was left open doesn't write over a new trick that has been given its id" {
  (first, second) = (open_tab("/"), open_tab("/"))
  add_trick(second, "One")
  click_and_pause(first, "Revise One")
  second.click("Undo")
  add_trick(second, "Two")
  click_and_pause(first, "Save")
  expect second.texts(css(".entry h3"))[5..] == ["Two", "One"]
}

test "Undo doesn't erase a change that another tab made while this one was asleep" {
  tab = open_tab("/")
  tab.type("Weight of Surprise", "1")
  edit_save(tab, "Grandma", "Nan", is_heard: false)
  tab.click("Undo")
  tab.reload()
  expect tab.texts(css(".guest"))[1] == "Nan"
}

type Doing = slide | walk | advice | write | undo | redo

fn carry_out(tab: BrowserTab, doing: Doing, number: Int) {
  match doing {
    :slide => tab.type("Weight of Reliability", "{number}")
    :walk => {
      tab.press_in("Uncle Ray", "left")
      tab.focus("Guest list")  // A click that lowered his name would need Chromium.
    }
    :advice => tab.click("Try that weight")
    :write => add_trick(tab, "Trick {number}")
    :undo => tab.press("ctrl+z")
    :redo => tab.press("ctrl+shift+z")
  }
}

test "nothing that a tab does on waking loses a change that it slept through" {
  set_time_limit(120s)
  tab = open_tab("/")
  for doing in [Doing.walk, :walk, :undo] { carry_out(tab, doing, 0) }
  edit_save(tab, "Grandma", "Nan", is_heard: false)
  for number, doing in [each(Doing.all), each(Doing.all), :undo, :undo] {
    carry_out(tab, doing, number)
    expect saved_text(tab).contains("Nan")
  }
}

test "a form isn't dropped because of a change that its tab slept through" {
  tab = open_tab("/")
  add_trick(tab, "One")
  (opener, button) =
    each(("Add a trick", "Save"), ("Revise One", "Save"), ("Revise One", "Tear it out"))
  click_and_pause(tab, opener)
  tab.type("Name", "Two")
  tab.type("The effect", "It hides.")
  edit_save(tab, `"One"`, `"Two"`, is_heard: false)
  tab.click(button)
  expect tab.count(role(:alert)) == 1 and tab.value("The effect") == "It hides."
}

test "a trick with a guest's name outlasts a reload, while Undo and Redo don't" {
  tab = open_tab("/")
  tab.resize(1280, 900)
  add_trick(tab, "Grandma")
  expect tab.texts(css(".entry.ink-5 :is(h3, .spare, .total)"))
    == ["Grandma", "Little Ivy is 40° from seeing it.", "54"]
  tab.click("Try that weight")
  tab.click("Undo")
  expect tab.is_enabled("Undo") and tab.is_enabled("Redo")
  tab.reload()
  expect tab.is_disabled("Undo") and tab.is_disabled("Redo")
  expect totals(tab) == ["72", "70", "65", "57", "63", "54"]
}
