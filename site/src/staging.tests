// Sets up evenings for the page tests.
import json
import test_tabs { BrowserTab, open_blank_tab }
import ./evening { Evening, Step }
import ./example
import ./guests { Spot }

pub const uncle_behind_sofa = Step.move_guest(6, Spot { bearing: 100, distance: 200 })

pub fn example_after(steps: [Step]) -> Evening {
  var planned = example.party()
  for step in steps { planned.apply(step) }
  planned
}

pub fn open_evening(planned: Evening) -> BrowserTab {
  tab = open_blank_tab()
  tab.store(:local, "evening", json.encode(planned))
  tab.visit("/")
  tab
}
