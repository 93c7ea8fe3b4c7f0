// Sets up evenings for the page tests.
import json
import test_tabs { BrowserTab, open_blank_tab }
import ./angles { Bearing, Wedge }
import ./evening { Evening, Step }
import ./example
import ./guests { Spot }
import ./reading { saved_text }
import ./tricks { Trick }

// Positions in the example's book.
pub const miser = 0
pub const prophecy = 4

pub const uncle_behind_sofa = Step.move_guest(6, Spot { bearing: 100, distance: 200 })

pub fn example_after(steps: [Step]) -> Evening {
  var planned = example.evening()
  for step in steps { planned.apply(step) }
  planned
}

// The example's weights and some of its tricks, with Ann, Bob and Cy at these bearings.
pub fn small_evening(tricks: [Int], bearings: [Bearing]) -> Evening {
  var planned = Evening(example.evening().weights)
  for at in tricks { planned.apply(:add_trick(example.evening().tricks[at])) }
  for at, bearing in bearings {
    planned.apply(:invite(["Ann", "Bob", "Cy"][at], Spot { bearing, distance: 95 }))
  }

  planned
}

// Every place in the book and the room is taken, and every trick is ruled out or a close call.
pub fn full_house() -> Evening {
  var planned = small_evening([0, 1, 2, 3, 4], [])
  for (name, like, start) in [("Six", 3, 3), ("Seven", 0, 90), ("Eight", 4, 200)] {
    planned.apply(:add_trick(Trick {
      ..planned.tricks[like],
      name,
      wedge: Wedge { start, width: 6 },
    }))
  }

  for at in 0..evening.max_guests {
    planned.apply(:invite("{"W".repeat(18)}{at}", Spot { bearing: at * 18, distance: 95 }))
  }

  planned
}

pub fn open_evening(planned: Evening) -> BrowserTab {
  tab = open_blank_tab()
  tab.store(:local, "evening", json.encode(planned))
  tab.visit("/")
  tab
}

// Changes the saved text behind the page's back. A tab that the browser has frozen doesn't hear.
pub fn edit_save(tab: BrowserTab, was: Str, now: Str, is_heard: Bool = true) {
  text = saved_text(tab)
  expect text.contains(was)
  tab.store(:local, "evening", text.replace(was, now), is_heard: is_heard)
  expect saved_text(tab) == text.replace(was, now)
}
