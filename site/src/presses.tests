import test_tabs { BrowserTab, css, wait }
import ./geometry { Point }
import ./pointing { Pointer, middle_of, open_phone, scroll_to }
import ./reading { totals, weights, winner }
import ./scoring { Criterion }

with test_tabs

const revise_miser = "Revise The Miser’s Farewell"

fn press_twice(tab: BrowserTab, pointer: Pointer, target: Str, pause: Duration) {
  at = middle_of(tab, target)
  pointer.press(tab, at)
  wait(pause)
  pointer.press(tab, at)
}

fn ratings_in_form(tab: BrowserTab) -> List<Text> {
  Criterion.all.map(criterion => tab.value("Rating for {criterion.label}"))
}

test "a double tap on Revise opens the form, and changes no rating" {
  (width, height) = each((390, 800), (360, 740))
  tab = open_phone(width, height)
  scroll_to(tab, 9000.0)
  press_twice(tab, :finger, revise_miser, 150ms)
  expect ratings_in_form(tab) == ["4", "3", "5", "5"]
  tab.tap("Save")
  expect winner(tab) == "The Miser’s Farewell" and totals(tab)[0] == "72"
}

test "a second tap that comes a second later sets the slider that it lands on" {
  tab = open_phone(390, 800)
  scroll_to(tab, 9000.0)
  press_twice(tab, :finger, revise_miser, 1s)
  expect ratings_in_form(tab) == ["4", "3", "5", "2"]
}

test "a double tap or click on Done closes the guest list, and changes no weight" {
  tab = open_phone(360, 740)
  tab.tap("Guest list")
  wait(1s)
  press_twice(tab, each(Pointer.all), "Done", 300ms)
  expect tab.count(css("dialog")) == 0
  expect weights(tab) == ["× 8", "× 5", "× 2", "× 3"] and tab.is_disabled("Undo")
}
