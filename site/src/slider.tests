import test_tabs { BrowserTab }
import ./geometry { Point }
import ./pointing { Pointer, click_and_pause, on_track, open_phone, scroll_to, scrolled }
import ./reading { totals, winner }

with test_tabs

const surprise = "Weight of Surprise"

fn swipe_up(tab: BrowserTab, from: Point) {
  Pointer.finger.drag(tab, from, Point { ..from, y: from.y - 200.0 })
}

fn the_miser_wins_with(tab: BrowserTab, total: Str) -> Bool {
  winner(tab) == "The Miser’s Farewell" and totals(tab)[0] == total
}

test "a swipe up from a weight's track scrolls the page, and leaves the weight" {
  tab = open_phone(390, 800)
  scroll_to(tab, 200.0)
  swipe_up(tab, on_track(tab, surprise, 0.2))
  expect scrolled(tab) > 300.0
  expect tab.value(surprise) == "8" and tab.is_disabled("Undo")
}

test "a swipe up from a rating's track leaves the rating" {
  tab = open_phone(390, 800)
  click_and_pause(tab, "Revise The Miser’s Farewell")
  swipe_up(tab, on_track(tab, "Rating for Reset time", 0.0))
  expect tab.value("Rating for Reset time") == "5"
  tab.tap("Save")
  expect the_miser_wins_with(tab, "72")
}

test "a tap on a track sets the slider, as does a slide along it, and each is a step to undo" {
  tab = open_phone(390, 800)
  Pointer.finger.press(tab, on_track(tab, surprise, 0.2))
  expect tab.value(surprise) == "2" and the_miser_wins_with(tab, "48") and tab.is_enabled("Undo")

  Pointer.finger.go_down(tab, on_track(tab, surprise, 0.2))
  Pointer.finger.move_to(tab, on_track(tab, surprise, 1.0))
  expect the_miser_wins_with(tab, "80")
  tab.finger_up()
  for weight in ["2", "8"] {
    tab.tap("Undo")
    expect tab.value(surprise) == weight
  }
}
