import test_tabs { BoundingBox, BrowserTab, css, open_tab, wait }
import ./geometry { Point }
import ./pointing { Pointer, middle_of, open_phone, scroll_to, scrolled }
import ./reading { totals, weights, winner }
import ./scoring { Criterion }

with test_tabs

const revise_miser = "Revise The Miser’s Farewell"

fn press_twice(tab: BrowserTab, pointer: Pointer, target: Str, pause: Duration) {
  at = middle_of(tab, target)
  pointer.press(tab, at)
  wait(pause)
  pointer.press(tab, at)
}

fn ratings_in_form(tab: BrowserTab) -> List<Text> {
  Criterion.all.map(criterion => tab.value("Rating for {criterion.label}"))
}

test "a double tap on Revise opens the form, and changes no rating" {
  (width, height) = each((390, 800), (360, 740))
  tab = open_phone(width, height)
  scroll_to(tab, 9000.0)
  press_twice(tab, :finger, revise_miser, 150ms)
  expect ratings_in_form(tab) == ["4", "3", "5", "5"]
  tab.tap("Save")
  expect winner(tab) == "The Miser’s Farewell" and totals(tab)[0] == "72"
}

test "a second tap that comes a second later sets the slider that it lands on" {
  tab = open_phone(390, 800)
  scroll_to(tab, 9000.0)
  press_twice(tab, :finger, revise_miser, 1s)
  expect ratings_in_form(tab) == ["4", "3", "5", "2"]
}

test "a double tap or click on Done closes the guest list, and changes no weight" {
  tab = open_phone(360, 740)
  tab.tap("Guest list")
  wait(1s)
  press_twice(tab, each(Pointer.all), "Done", 300ms)
  expect tab.count(css("dialog")) == 0
  expect weights(tab) == ["× 8", "× 5", "× 2", "× 3"] and tab.is_disabled("Undo")
}

// Each way for a press to open or close a trick's form or the guest list.
type Door = revise | add | save | cancel | tear_out | discard | guest_list | done | beside_list

// Does what has to come first, and gives the place to press.
fn approach(tab: BrowserTab, door: Door) -> Point {
  match door {
    :save | :cancel | :tear_out => tab.press_in(revise_miser, "enter")
    :discard => {
      tab.press_in(revise_miser, "enter")
      tab.type("Name", "Half written")
      tab.press("escape")
    }
    :done | :beside_list => tab.press_in("Guest list", "enter")
    :revise | :add | :guest_list => {}
  }

  button = match door {
    :revise => revise_miser
    :add => "Add a trick"
    :save => "Save"
    :cancel => "Cancel"
    :tear_out => "Tear it out"
    :discard => "Discard"
    :guest_list => "Guest list"
    :done => "Done"
    :beside_list => return Point { x: 20.0, y: 300.0 }
  }

  tab.focus(button)
  middle_of(tab, button)
}

// All that a press could change, with the fields' values and the focus.
fn state_of(tab: BrowserTab) -> (Text, Text?, F64, List<BoundingBox>) {
  focus = if tab.count(css(":focus")) == 0 { [] } else { tab.bounding_boxes(css(":focus")) }
  (tab.screen(), tab.stored(:local, "evening"), scrolled(tab), focus)
}

test "wherever a press opens or closes a dialog, no press that's near it and soon does anything" {
  set_time_limit(120s)
  (pointer, width, height) = each((Pointer.finger, 390, 800), (Pointer.mouse, 1280, 800))
  tab = open_phone(width, height)
  first = approach(tab, each(Door.all))
  dialogs = tab.count(css("dialog"))
  pointer.press(tab, first)
  expect (tab.count(css("dialog")) == 0) != (dialogs == 0)

  wait(100ms)
  after_one = state_of(tab)
  for (x, y) in [(0.0, 0.0), (29.0, 0.0), (-15.0, 15.0), (0.0, -29.0)] {
    pointer.press(tab, Point { x: first.x + x, y: first.y + y })
    expect state_of(tab) == after_one
  }

  // Nor does one that outlasts the half second, and becomes a drag.
  pointer.go_down(tab, first)
  wait(1s)
  pointer.move_to(tab, Point { x: 200.0, y: 200.0 })
  pointer.let_go(tab)
  expect state_of(tab) == after_one
}

test "a press that's just too far off works at once, and one that's ignored doesn't prolong the wait" {
  tab = open_phone(390, 800)
  scroll_to(tab, 9000.0)
  first = middle_of(tab, revise_miser)
  Pointer.finger.press(tab, first)
  Pointer.finger.press(tab, Point { ..first, x: first.x + 32.0 })
  expect ratings_in_form(tab) == ["4", "3", "5", "3"]

  wait(300ms)
  Pointer.finger.press(tab, first)
  expect ratings_in_form(tab) == ["4", "3", "5", "3"]
  wait(400ms)
  Pointer.finger.press(tab, first)
  expect ratings_in_form(tab) == ["4", "3", "5", "2"]
}

test "the keys work straight after a double tap, and what they open or close holds up no press" {
  tab = open_phone(390, 800)
  scroll_to(tab, 9000.0)
  press_twice(tab, each(Pointer.all), revise_miser, 150ms)
  tab.press_in("Cancel", "enter")
  expect tab.count(css("dialog")) == 0

  wait(1s)
  tab.click("Short list")
  tab.press_in("Add a trick", "enter")
  tab.press("escape")
  tab.click("Short list")
  expect not tab.is_checked("Short list")
}

test "a Save that's refused closes nothing, and holds up no press" {
  tab = open_tab("/")
  tab.press_in("Add a trick", "enter")
  tab.click("Save")
  tab.type("Name", "The Shy Thimble")
  tab.click("Save")
  expect totals(tab).size == 6
}
