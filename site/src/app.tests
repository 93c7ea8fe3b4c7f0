import test_tabs { css, open_tab }
import ./example
import ./model { Action, Model }
import ./pointing { carry_uncle, click_and_pause }
import ./reading { reasons, standings, totals, winner }
import ./writing { begin_trick }

with test_tabs

test "the example in README.md runs as shown" {
  tab = open_tab("/")
  expect winner(tab) == "The Miser’s Farewell" and totals(tab)[0] == "72"
  expect tab.is_visible(
    "Lower Reset time from 2 to 0, and The Restless Queen goes ahead, 64 to 62."
  )

  // He may be put behind either end of the sofa.
  carry_uncle(tab, 275.0, each(-40.0, 90.0))
  tab.pointer_up()
  expect standings(tab)[0] == "Ruled out"
  expect reasons(tab)[0] == "Uncle Ray would see the coin clipped behind your fingers."
  expect winner(tab) == "The Restless Queen" and totals(tab)[1] == "70"

  tab.click(css(".verdict .try-turn"))
  expect winner(tab) == "The Miser’s Farewell"
}

type Actions = List<Action> where it.size <= 8

test "the page agrees with a plain model, whatever he does" (starts_short: Bool, actions: Actions) {
  set_time_limit(120s)
  tab = open_tab("/")
  var plain = Model(example.evening())
  if starts_short { plain.act(tab, :flip_short_list) }
  for action in actions {
    plain.act(tab, action)
    plain.expect_shown(tab)
  }
}

test "the page survives being used at random" {
  set_time_limit(120s)
  open_tab("/").run_random_steps(80)
}

test "a full book with long names fits a phone, a tablet and a laptop" {
  set_time_limit(120s)
  tab = open_tab("/")
  for letter in ["M", "W", "X"] {
    begin_trick(tab, letter.repeat(40))
    tab.type("Rating for Surprise", "5")
    tab.type("Rating for Reliability", "5")
    click_and_pause(tab, "Save")
  }

  for width in [340, 800, 1080] {
    tab.resize(width, 800)
    expect not tab.overflows_horizontally(css("html"))
  }
}
