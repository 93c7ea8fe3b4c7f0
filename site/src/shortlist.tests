import test_tabs { BrowserTab, css, open_tab, role }
import ./pointing { carry_uncle, click_and_pause }
import ./reading { numerals, put_away_line, reasons, standings, totals }
import ./staging { open_evening, small_evening }
import ./writing { add_trick, revise, tear_out }

with test_tabs

const olive_away = "Put away: The Wandering Olive."
const olive_and_prophecy_away = "Put away: The Wandering Olive and The Sealed Prophecy."

fn open_short_list() -> BrowserTab {
  tab = open_tab("/")
  tab.click("Short list")
  tab
}

fn set_weights(tab: BrowserTab, weights: [Int; 4]) {
  for at, criterion in ["Surprise", "Reliability", "Reset time", "Pocket space"] {
    tab.type("Weight of {criterion}", "{weights[at]}")
  }
}

test "the switch puts away a trick that's far behind, and changes nothing else" {
  tab = open_tab("/")
  rest_of_page = tab.texts(css(".desk"))
  expect not tab.is_checked(role(:switch, "Short list")) and put_away_line(tab) is none

  tab.click("Short list")
  expect tab.is_checked("Short list")
  expect numerals(tab) == ["No. I", "No. II", "No. III", "No. V"]
  expect totals(tab) == ["72", "70", "65", "63"] and put_away_line(tab) == olive_away
  expect tab.texts(css(".entry.ink-4 h3")) == ["The Sealed Prophecy"]
  expect tab.texts(css(".desk")) == rest_of_page and tab.count(css(".plan .wedge")) == 5
  expect tab.count(css(".chooser button")) == 5 and tab.count(css(".tally .score")) == 5
  expect tab.is_disabled("Undo")
  expect tab.stored_keys(:local).is_empty() and tab.stored_keys(:session).is_empty()

  tab.click("Short list")
  expect totals(tab) == ["72", "70", "65", "57", "63"] and put_away_line(tab) is none
}

test "a trick that falls just 10 behind is put away, and Undo brings it back" {
  tab = open_short_list()
  tab.type("Weight of Surprise", "9")
  expect totals(tab) == ["76", "74", "69"] and put_away_line(tab) == olive_and_prophecy_away
  tab.click("Undo")
  expect numerals(tab).last() == "No. V" and tab.is_checked("Short list")
}

test "the short list follows a drag before it's let go" {
  tab = open_short_list()
  tab.type("Weight of Surprise", "9")
  carry_uncle(tab, 197.0, 34.7)
  expect tab.attribute("Uncle Ray", "aria-valuenow") == "100"
  expect totals(tab) == ["76", "74", "69", "66"] and put_away_line(tab) == olive_away
  expect standings(tab) == ["Ruled out", "Tonight’s trick", "Ruled out", "Runner-up"]

  tab.press("escape")
  expect put_away_line(tab) == olive_and_prophecy_away
}

test "the runner-up stays however far behind it is, and level tricks all stay" {
  tab = open_tab("/")
  click_and_pause(tab, "Guest list")
  tab.click("Send Little Ivy home")
  click_and_pause(tab, "Done")
  tab.click("Short list")
  set_weights(tab, [10, 0, 0, 0])
  expect numerals(tab) == ["No. I", "No. IV"] and totals(tab) == ["40", "50"]
  expect standings(tab) == ["Runner-up", "Tonight’s trick"]
  expect put_away_line(tab)
    == "Put away: The Restless Queen, The Wedded Rings and The Sealed Prophecy."

  tab.type("Weight of Surprise", "0")
  expect numerals(tab).size == 5 and put_away_line(tab) is none
}

test "a ruled-out trick stays with its reason, however far behind it is" {
  tab = open_short_list()
  set_weights(tab, [0, 0, 0, 10])
  expect totals(tab) == ["50", "40", "10"]
  expect reasons(tab) == ["Little Ivy would see the gap in the key ring."]
  expect put_away_line(tab) == olive_and_prophecy_away
}

test "a trick that's put away keeps its name, and a reload turns the switch off" {
  tab = open_short_list()
  revise(tab, "The Sealed Prophecy", "Rating for Surprise", "2")
  expect totals(tab) == ["72", "70", "65"] and put_away_line(tab) == olive_and_prophecy_away

  add_trick(tab, "The Sealed Prophecy")
  expect tab.texts(role(:alert)) == ["The name “The Sealed Prophecy” is taken."]
  tab.click("Cancel")
  tab.reload()
  expect not tab.is_checked("Short list") and totals(tab) == ["72", "70", "65", "57", "55"]
}

test "with no winner, or no tricks, nothing is put away" {
  tab = open_evening(small_evening([0, 3], [100, 200]))
  tab.click("Short list")
  expect totals(tab) == ["72", "57"] and put_away_line(tab) is none
  for name in ["The Miser’s Farewell", "The Wandering Olive"] { tear_out(tab, name) }
  expect totals(tab).is_empty() and put_away_line(tab) is none and tab.is_checked("Short list")
}

test "the switch works by the keyboard, and leaves Undo and Redo to the last real change" {
  tab = open_tab("/")
  tab.type("Weight of Surprise", "9")
  tab.press_in("Add a trick", "shift+tab")
  tab.press("space")
  expect put_away_line(tab) == olive_and_prophecy_away
  tab.press("ctrl+z")
  expect put_away_line(tab) == olive_away and tab.is_disabled("Undo")
  tab.press("space")
  tab.press("ctrl+shift+z")
  expect totals(tab) == ["76", "74", "69", "62", "66"] and tab.is_focused("Short list")
}

test "the focus stays among the columns when its own is put away" {
  tab = open_short_list()
  tab.press_in("Revise The Sealed Prophecy", "enter")
  tab.type("Rating for Surprise", "2")
  tab.press_in("Save", "enter")
  expect tab.is_focused(css(".entries"))
}

test "neither another tab, Escape nor restoring the example moves the switch" {
  (first, second) = (open_short_list(), open_tab("/"))
  second.type("Weight of Surprise", "9")
  expect put_away_line(first) == olive_and_prophecy_away and put_away_line(second) is none
  first.press("escape")
  first.click("Restore the example")
  first.click("Restore")
  expect put_away_line(first) == olive_away and not second.is_checked("Short list")
}

test "on a phone, a finger can work the switch, and tricks that are put away still fill the book" {
  set_time_limit(120s)
  tab = open_short_list()
  long_names = ["M", "W", "X"].map(letter => letter.repeat(40))
  for name in long_names { add_trick(tab, name) }
  tab.resize(360, 800)
  expect put_away_line(tab)
    == "Put away: The Wandering Olive, {long_names[0]}, {long_names[1]} and {long_names[2]}."
  expect tab.is_disabled("Add a trick") and not tab.overflows_horizontally(css("html"))

  (switch, add) = (tab.bounding_box(css(".short-list")), tab.bounding_box("Add a trick"))
  expect switch.height >= 44.0 and switch.width >= 44.0
  expect switch.y == add.y and not switch.overlaps(add)
  tab.tap(css(".short-list"))
  expect totals(tab).size == 8 and put_away_line(tab) is none
}
