// Sets up evenings for the page tests.
import json
import test_tabs { BrowserTab, open_blank_tab }
import ./angles { Bearing }
import ./evening { Evening, Step }
import ./example
import ./guests { Spot }

// Positions in the example's book.
pub const miser = 0
pub const prophecy = 4

pub const uncle_behind_sofa = Step.move_guest(6, Spot { bearing: 100, distance: 200 })

pub fn example_after(steps: [Step]) -> Evening {
  var planned = example.party()
  for step in steps { planned.apply(step) }
  planned
}

// The example's weights and some of its tricks, with Ann, Bob and Cy at these bearings.
pub fn small_party(tricks: [Int], bearings: [Bearing]) -> Evening {
  var planned = Evening(example.party().weights)
  for at in tricks { planned.apply(:add_trick(example.party().tricks[at])) }
  for at, bearing in bearings {
    planned.apply(:invite(["Ann", "Bob", "Cy"][at], Spot { bearing, distance: 95 }))
  }

  planned
}

pub fn open_evening(planned: Evening) -> BrowserTab {
  tab = open_blank_tab()
  tab.store(:local, "evening", json.encode(planned))
  tab.visit("/")
  tab
}
