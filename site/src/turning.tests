import test_tabs { BrowserTab, css, open_tab, role }
import ./pointing { carry_uncle }
import ./reading { reasons, saved_text, stance, standings, winner }
import ./staging { edit_save, miser, open_evening, prophecy, small_evening }
import ./writing { revise }

with test_tabs

fn leeway(tab: BrowserTab, column: Int) -> List<Text> {
  tab.texts(css(".entry.ink-{column} .leeway > *"))
}

fn try_turn(tab: BrowserTab, column: Int) { tab.click(css(".entry.ink-{column} .try-turn")) }

test "each safe trick names the guest who's nearest to seeing it" {
  tab = open_tab("/")
  expect tab.texts(css(".spare")) == [
    "Uncle Ray is 20° from seeing it.",
    "Little Ivy is 50° from seeing it.",
    "Little Ivy is 20° from seeing it.",
    "Little Ivy is 75° from seeing it.",
  ]
  expect tab.count(css(".close-call")) == 0
}

test "under 10° is a close call, which is repeated under the winner and alters no standing" {
  tab = open_tab("/")
  before = standings(tab)
  for _ in 0..2 { tab.press_in("Your facing", "left") }
  expect leeway(tab, 0) == ["Uncle Ray is 10° from seeing it."]
  expect tab.count(css(".close-call")) == 0

  for degrees in reverse 1..=9 {
    tab.press("shift+left")
    warning = "A close call: Uncle Ray is {degrees}° from seeing it."
    expect tab.texts(css(".verdict .close-call")) == [warning]
    expect tab.texts(css(".entry.ink-0 .close-call")) == [warning] and standings(tab) == before
  }

  expect leeway(tab, 0)[1..] == ["Turn 9° right, and you have 10° to spare.", "Try that turn"]
  tab.press("shift+left")
  expect standings(tab)[0] == "Ruled out" and tab.count(css(".close-call")) == 0
}

test "a save with no facing faces the hearth, and the earlier of two equally near guests is named" {
  tab = open_evening(small_evening([miser], each([145, 60], [60, 145])))
  edit_save(tab, `,"facing":0`, "")
  expect not saved_text(tab).contains("facing")
  tab.reload()
  expect tab.count(role(:alert)) == 0 and stance(tab) == "Facing the hearth"
  expect leeway(tab, 0) == ["Ann is 15° from seeing it."]
}

test "with no guests, nothing is said of room" {
  tab = open_evening(small_evening([miser], []))
  expect winner(tab) == "The Miser’s Farewell" and leeway(tab, 0).is_empty()
}

test "a ruled-out trick is offered a turn, which comes true and is one step to undo" {
  tab = open_tab("/")
  expect leeway(tab, 2) == ["Turn 30° left, and you have 10° to spare.", "Try that turn"]
  tab.click("Try that turn")
  expect leeway(tab, 2) == ["Little Ivy is 10° from seeing it."]
  expect reasons(tab) == ["Uncle Ray would see the coin clipped behind your fingers."]
  expect winner(tab) == "The Restless Queen"
  expect tab.texts(css(".advice"))
    == ["Lower Pocket space from 3 to 1, and The Wedded Rings goes ahead, 63 to 62."]
  tab.click("Undo")
  expect stance(tab) == "Facing the hearth" and tab.is_disabled("Undo")
}

test "if no turn leaves 10°, the one that leaves the most is offered, and then no other" {
  tab = open_evening(small_evening([miser], [30, 90, 154]))
  expect leeway(tab, 0)[0] == "Turn 19° right, and you have 4° to spare."
  try_turn(tab, 0)
  expect leeway(tab, 0) == ["A close call: Bob is 4° from seeing it."]
  tab.click("Undo")
  for _ in 0..8 { tab.press_in("Cy", "shift+left") }
  expect leeway(tab, 0)[0] == "Turn 42° left, and you have 2° to spare."
}

test "he turns right if either way would do, and not at all for a full circle or no wedge" {
  tab = open_evening(small_evening([prophecy], [180]))
  expect winner(tab) == "Nothing, as yet"
  expect leeway(tab, 0)[0] == "Turn 20° right, and you have 10° to spare."
  revise(tab, "The Sealed Prophecy", "Width of the wedge", "360")
  expect leeway(tab, 0) == ["No turn would hide it."]
  revise(tab, "The Sealed Prophecy", "Width of the wedge", "0")
  expect winner(tab) == "The Sealed Prophecy" and leeway(tab, 0).is_empty()
}

test "a turn past the limit isn't offered, and only the winner's close call is repeated" {
  tab = open_evening(small_evening([0, 1, 2, 3, 4], [34, 90, 146]))
  expect winner(tab) == "The Wedded Rings" and tab.count(css(".verdict .close-call")) == 0
  expect leeway(tab, 0) == ["No turn would hide it."]
  expect leeway(tab, 3) == [
    "A close call: Cy is 4° from seeing it.",
    "Turn 6° right, and you have 10° to spare.",
    "Try that turn",
  ]
}

test "a turn may go from one limit to the other" {
  var planned = small_evening([miser], [20, 75, 130])
  planned.apply(:face(-60))
  tab = open_evening(planned)
  expect leeway(tab, 0)[0] == "Turn 120° right, and you have 5° to spare."
  try_turn(tab, 0)
  expect stance(tab) == "Facing 60° right of the hearth"
}

test "a turn that was offered before a save that the tab slept through is offered afresh" {
  tab = open_evening(small_evening([miser], [100]))
  edit_save(tab, `"bearing":100`, `"bearing":120`, is_heard: false)
  try_turn(tab, 0)
  expect stance(tab) == "Facing the hearth"
  expect leeway(tab, 0)[0] == "Turn 20° left, and you have 10° to spare."
}

test "a turn that's offered during a drag can't be taken until it's over" {
  tab = open_tab("/")
  carry_uncle(tab, 270.0, 0.0)
  tab.press_in(css(".entry.ink-0 .try-turn"), "enter")
  expect stance(tab) == "Facing the hearth"
  tab.pointer_up()
  tab.press("enter")
  expect leeway(tab, 0) == ["Uncle Ray is 10° from seeing it."]
}
