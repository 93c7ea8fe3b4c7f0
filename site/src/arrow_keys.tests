import test_tabs { open_tab }
import ./pointing { carry_uncle, plan }
import ./reading { is_uncle_where_he_began, stance, winner }

with test_tabs

test "by the arrow keys, one degree is the difference between safe and seen" {
  tab = open_tab("/")
  for _ in 0..4 { tab.press_in("Uncle Ray", "right") }
  tab.press("up")
  tab.press("up")
  expect tab.attribute("Uncle Ray", "aria-valuetext") == "75° right, 2.2 m away"
  expect winner(tab) == "The Restless Queen"
  tab.press("shift+left")
  expect winner(tab) == "The Miser’s Farewell"
}

test "Down brings a guest nearer, and a press that can't move them is no step to undo" {
  tab = open_tab("/")
  for _ in 0..9 { tab.press_in("Cousin Theo", "down") }
  expect tab.attribute("Cousin Theo", "aria-valuetext") == "15° left, 0.5 m away"
  for _ in 0..3 { tab.click("Undo") }
  tab.press("ctrl+shift+z")
  expect tab.attribute("Cousin Theo", "aria-valuetext") == "15° left, 0.8 m away"
}

test "Left and Right turn him by 5°, or 1° with Shift, as far as the limit" {
  tab = open_tab("/")
  for pressed in ["up", "down", "ctrl+left"] { tab.press_in("Your facing", pressed) }
  expect stance(tab) == "Facing the hearth" and tab.is_disabled("Undo")
  for pressed in ["left", "left", "shift+right"] { tab.press(pressed) }
  expect stance(tab) == "Facing 9° left of the hearth"
  for _ in 0..16 { tab.press("right") }
  expect stance(tab) == "Facing 60° right of the hearth"
  expect tab.attribute("Your facing", "aria-valuetext") == stance(tab)

  // A press that can't turn him is no step to undo.
  tab.click("Undo")
  tab.reload()
  expect stance(tab) == "Facing 56° right of the hearth"
}

test "Escape takes a drag back even after an arrow key" {
  tab = open_tab("/")
  carry_uncle(tab, 270.0, 0.0)
  tab.press("right")
  tab.press("escape")
  tab.pointer_up()
  expect is_uncle_where_he_began(tab)
}

test "nothing is saved while a piece is in hand, whatever key is pressed" {
  tab = open_tab("/")
  tab.hover(each("Uncle Ray", "Wedge’s start", "Wedge’s end", "Your facing"))
  tab.pointer_down()
  tab.point_at(plan, 270.0, 0.0)
  for pressed in ["left", "right", "up", "down", "shift+left", "enter", "escape"] {
    tab.press(pressed)
    expect tab.stored(:local, "evening") is none
  }

  tab.pointer_up()
  tab.press("left")
  expect tab.stored(:local, "evening") is not none
}

test "the keys don't turn a ◆ out of the hand that holds it" {
  tab = open_tab("/")
  tab.hover("Wedge’s start")
  tab.pointer_down()
  tab.press_in("Your facing", "left")
  expect stance(tab) == "Facing the hearth"
}
