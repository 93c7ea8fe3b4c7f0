import test_tabs { BrowserTab, css }
import ./geometry { Point }
import ./pointing {
  Pointer, click_and_pause, on_track, on_track_in, open_phone, scroll_to, scrolled,
}
import ./reading { totals, weights, winner }

with test_tabs

const surprise = "Weight of Surprise"

fn swipe_up(tab: BrowserTab, from: Point) {
  Pointer.finger.drag(tab, from, Point { ..from, y: from.y - 200.0 })
}

fn the_miser_wins_with(tab: BrowserTab, total: Str) -> Bool {
  winner(tab) == "The Miser’s Farewell" and totals(tab)[0] == total
}

test "a swipe up from a weight's track scrolls the page, and leaves the weight" {
  tab = open_phone(390, 800)
  scroll_to(tab, 200.0)
  swipe_up(tab, on_track(tab, surprise, 0.2))
  expect scrolled(tab) > 300.0
  expect tab.value(surprise) == "8" and tab.is_disabled("Undo")
}

test "a swipe up from a rating's track leaves the rating" {
  tab = open_phone(390, 800)
  click_and_pause(tab, "Revise The Miser’s Farewell")
  swipe_up(tab, on_track(tab, "Rating for Reset time", 0.0))
  expect tab.value("Rating for Reset time") == "5"
  tab.tap("Save")
  expect the_miser_wins_with(tab, "72")
}

test "a tap on a track sets the slider, as does a slide along it, and each is a step to undo" {
  tab = open_phone(390, 800)
  Pointer.finger.press(tab, on_track(tab, surprise, 0.2))
  expect tab.value(surprise) == "2" and the_miser_wins_with(tab, "48") and tab.is_enabled("Undo")

  Pointer.finger.go_down(tab, on_track(tab, surprise, 0.2))
  Pointer.finger.move_to(tab, on_track(tab, surprise, 1.0))
  expect the_miser_wins_with(tab, "80")
  tab.finger_up()
  for weight in ["2", "8"] {
    tab.tap("Undo")
    expect tab.value(surprise) == weight
  }
}

// The sliders are found by their tag, so one that's added later is tried too.
test "a swipe that scrolls leaves every slider, Undo and Redo as they were, wherever it began" {
  set_time_limit(120s)
  tab = open_phone(390, 500)
  for pressed in ["left", "left", "ctrl+z"] { tab.press_in("Grandma", pressed) }
  is_in_form = each(false, true)
  if is_in_form { click_and_pause(tab, "Revise The Miser’s Farewell") }
  (share, drift, rise) = each((0.0, 0.0, 80.0), (0.45, 40.0, 80.0), (1.0, -30.0, -80.0))
  sliders = css("{if is_in_form { "dialog" } else { ".weights" }} input[type=range]")
  expect tab.count(sliders) == if is_in_form { 6 } else { 4 }

  for at in 0..tab.count(sliders) {
    bring_to_middle(tab, sliders, at)
    (shown, saved) = (tab.screen(), tab.stored(:local, "evening"))
    box = tab.bounding_boxes(sliders)[at]
    from = on_track_in(box, share)

    // A thumb often rolls a little to the side before it sets off.
    Pointer.finger.go_down(tab, from)
    Pointer.finger.move_to(tab, Point { ..from, x: from.x + drift / 8.0 })
    Pointer.finger.move_to(tab, Point { x: from.x + drift, y: from.y - rise })
    expect tab.stored(:local, "evening") == saved
    tab.finger_up()
    expect tab.bounding_boxes(sliders)[at].y != box.y
    expect tab.screen() == shown and tab.stored(:local, "evening") == saved
  }

  if is_in_form { tab.press("escape") }
  tab.press("ctrl+shift+z")
  expect tab.attribute("Grandma", "aria-valuenow") == "308"
  for _ in 0..2 { tab.press("ctrl+z") }
  expect tab.attribute("Grandma", "aria-valuenow") == "318" and tab.is_disabled("Undo")
}

fn bring_to_middle(tab: BrowserTab, sliders: Str, at: Size) {
  surface = css(if tab.count(css("dialog")) == 0 { "html" } else { "dialog" })
  tab.scroll_by(surface, 0.0, tab.bounding_boxes(sliders)[at].y - 300.0)
}

test "after a swipe from it, a slider still answers to the keys, a tap, a slide and a mouse" {
  set_time_limit(120s)
  tab = open_phone(390, 800)
  (slider, least, next, most) = each(
    (surprise, "0", "9", "10"),
    ("Rating for Reliability", "1", "4", "5"),
    ("Start of the wedge", "0", "76", "359"),
    ("Width of the wedge", "0", "56", "360"),
  )
  if slider != surprise { click_and_pause(tab, "Revise The Miser’s Farewell") }
  tab.focus(slider)
  swipe_up(tab, on_track(tab, slider, 0.5))
  tab.press_in(slider, "right")
  expect tab.value(slider) == next

  for pointer in Pointer.all {
    pointer.press(tab, on_track(tab, slider, 0.0))
    expect tab.value(slider) == least
    pointer.drag(tab, on_track(tab, slider, 0.0), on_track(tab, slider, 1.0))
    expect tab.value(slider) == most
  }
}

test "a swipe leaves Undo as it was, even after a slide that was interrupted" {
  tab = open_phone(390, 800)
  Pointer.finger.go_down(tab, on_track(tab, surprise, 0.8))
  Pointer.finger.move_to(tab, on_track(tab, surprise, 0.3))
  tab.cancel_touch()
  could_undo = tab.is_enabled("Undo")
  swipe_up(tab, on_track(tab, surprise, 0.9))
  expect tab.value(surprise) == "3" and tab.is_enabled("Undo") == could_undo
}

test "a second finger that brushes a track in mid-scroll leaves the slider" {
  tab = open_phone(390, 800)
  tab.finger_down(css(".caption"), 100.0, 10.0)
  tab.finger_move(css(".caption"), 100.0, -100.0)
  tab.finger_down(surprise, 20.0, 12.0, finger: 2)
  tab.finger_up(finger: 2)
  tab.finger_up()
  expect scrolled(tab) > 0.0 and tab.value(surprise) == "8" and tab.is_disabled("Undo")
}

test "a slide that's interrupted keeps its value, as its own step to undo" {
  tab = open_phone(390, 800)
  Pointer.finger.go_down(tab, on_track(tab, surprise, 0.8))
  Pointer.finger.move_to(tab, on_track(tab, surprise, 0.3))
  tab.cancel_touch()
  expect tab.value(surprise) == "3" and the_miser_wins_with(tab, "52") and tab.is_enabled("Undo")

  reliability = "Weight of Reliability"
  Pointer.finger.drag(tab, on_track(tab, reliability, 0.5), on_track(tab, reliability, 1.0))
  expect winner(tab) == "The Sealed Prophecy" and totals(tab)[4] == "73"
  tab.tap("Undo")
  expect weights(tab) == ["× 3", "× 5", "× 2", "× 3"]
  tab.tap("Undo")
  expect weights(tab) == ["× 8", "× 5", "× 2", "× 3"] and tab.is_disabled("Undo")
}

test "a finger that rests on a track moves only the thumb, until it lifts" {
  tab = open_phone(390, 800)
  Pointer.finger.go_down(tab, on_track(tab, surprise, 0.2))
  expect tab.value(surprise) == "2" and weights(tab)[0] == "× 8"
  expect the_miser_wins_with(tab, "72") and tab.is_disabled("Undo")
  tab.finger_up()
  expect weights(tab)[0] == "× 2" and the_miser_wins_with(tab, "48")
}
