import test_tabs { css, open_tab }
import ./example
import ./model { Action, Model }
import ./pointing { click_and_pause, pick_up_uncle, plan }
import ./reading { totals, weights, winner }
import ./writing { begin_trick, tear_out }

with test_tabs

test "Undo brings back a trick that was torn out, and Redo takes it away again" {
  tab = open_tab("/")
  expect tab.is_disabled("Undo") and tab.is_disabled("Redo")
  tear_out(tab, "The Restless Queen")
  tab.press("ctrl+z")
  expect totals(tab) == ["72", "70", "65", "57", "63"]
  tab.click("Redo")
  tab.reload()
  expect totals(tab) == ["72", "65", "57", "63"]
}

test "notices of tricks that were torn out don't cover the next form's Save" {
  tab = open_tab("/")
  for name in ["The Miser’s Farewell", "The Restless Queen"] {
    tear_out(tab, name)
    expect tab.is_visible("{name} was torn out of the book. Undo brings it back.")
  }

  click_and_pause(tab, "Revise The Wedded Rings")

  // Measuring moves the test to Chromium, where a click fails if its button is covered.
  expect tab.bounding_box("Save").y < 800.0
  tab.type("Rating for Surprise", "1")
  click_and_pause(tab, "Save")
  expect totals(tab) == ["41", "57", "63"]
}

test "each whole slide is one step to undo" {
  tab = open_tab("/")
  tab.type("Weight of Surprise", "7")
  tab.point_at("Weight of Surprise", 190.0, 10.0)
  tab.pointer_down()
  for x in [140.0, 80.0, 2.0] { tab.point_at("Weight of Surprise", x, 10.0) }
  tab.pointer_up()
  expect tab.value("Weight of Surprise") == "0"
  tab.click("Undo")
  expect tab.value("Weight of Surprise") == "7"
}

test "a slide that ends where it began is no step to undo, and leaves Redo" {
  tab = open_tab("/")
  tab.click("Try that weight")
  tab.click("Undo")
  slider = "Weight of Reliability"
  middle = tab.bounding_box(slider).width / 2.0
  tab.point_at(slider, middle, 10.0)
  tab.pointer_down()
  tab.point_at(slider, 2.0, 10.0)
  expect tab.value(slider) == "0"
  tab.point_at(slider, middle, 10.0)
  tab.pointer_up()
  expect tab.is_disabled("Undo") and tab.is_enabled("Redo")

  // Nor does it get mixed up with the next change.
  tab.press_in("Uncle Ray", "left")
  tab.click("Undo")
  expect tab.is_disabled("Undo")
}

test "a whole drag is one step to undo, and a press that goes nowhere is none" {
  tab = open_tab("/")
  tab.click("Uncle Ray")
  expect tab.is_disabled("Undo")
  pick_up_uncle(tab)
  for y in [-150.0, -30.0, 20.0] { tab.point_at(plan, 270.0, y) }
  tab.pointer_up()
  expect winner(tab) == "The Restless Queen"
  tab.click("Undo")
  expect winner(tab) == "The Miser’s Farewell" and tab.is_disabled("Undo")
}

test "Undo can't erase another tab's work" {
  (first, second) = (open_tab("/"), open_tab("/"))
  first.type("Weight of Surprise", "1")
  expect first.is_enabled("Undo")
  second.type("Weight of Reliability", "1")
  expect first.is_disabled("Undo") and weights(first) == ["× 1", "× 1", "× 2", "× 3"]
}

test "restoring the example asks first, and can be undone" {
  tab = open_tab("/")
  tab.type("Weight of Surprise", "1")
  tab.click("Restore the example")
  tab.click("Cancel")
  expect tab.value("Weight of Surprise") == "1"
  tab.click("Restore the example")
  tab.click("Restore")
  expect tab.value("Weight of Surprise") == "8"
  tab.click("Undo")
  expect tab.value("Weight of Surprise") == "1"
}

test "no form lets in a name that reads as blank or as another, however it's spaced" {
  set_time_limit(120s)
  gap = each("  ", "\u{a0}", " \u{3000}", "\u{200b} ", " \u{2060}")
  tab = open_tab("/")
  click_and_pause(tab, "Guest list")
  for field in [css("dialog li:last-child input"), "New guest’s name"] {
    for name in [gap, "Uncle{gap}Ray", "{gap}Grandma{gap}"] {
      tab.type(field, name)
      tab.press("enter")
    }
  }

  tab.press("escape")
  expect tab.stored(:local, "evening") is none
  click_and_pause(tab, "Add a trick")
  for name in [gap, "{gap}The Wedded{gap}Rings"] {
    tab.type("Name", name)
    click_and_pause(tab, "Save")
    expect tab.stored(:local, "evening") is none
  }
}

type Actions = List<Action> where it.size <= 8

test "the page agrees with a plain model, whatever he does" (starts_short: Bool, actions: Actions) {
  set_time_limit(120s)
  tab = open_tab("/")
  var plain = Model(example.party())
  if starts_short { plain.act(tab, :flip_short_list) }
  for action in actions {
    plain.act(tab, action)
    plain.expect_shown(tab)
  }
}

test "the page survives being used at random" {
  set_time_limit(120s)
  open_tab("/").run_random_steps(80)
}

test "a full book with long names fits a phone, a tablet and a laptop" {
  set_time_limit(120s)
  tab = open_tab("/")
  for letter in ["M", "W", "X"] {
    begin_trick(tab, letter.repeat(40))
    tab.type("Rating for Surprise", "5")
    tab.type("Rating for Reliability", "5")
    click_and_pause(tab, "Save")
  }

  for width in [340, 800, 1080] {
    tab.resize(width, 800)
    expect not tab.overflows_horizontally(css("html"))
  }
}
