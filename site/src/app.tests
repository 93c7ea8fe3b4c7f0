import test_tabs { css, open_tab }
import ./example
import ./model { Action, Model }
import ./pointing { click_and_pause }
import ./writing { begin_trick }

with test_tabs

type Actions = List<Action> where it.size <= 8

test "the page agrees with a plain model, whatever he does" (starts_short: Bool, actions: Actions) {
  set_time_limit(120s)
  tab = open_tab("/")
  var plain = Model(example.evening())
  if starts_short { plain.act(tab, :flip_short_list) }
  for action in actions {
    plain.act(tab, action)
    plain.expect_shown(tab)
  }
}

test "the page survives being used at random" {
  set_time_limit(120s)
  open_tab("/").run_random_steps(80)
}

test "a full book with long names fits a phone, a tablet and a laptop" {
  set_time_limit(120s)
  tab = open_tab("/")
  for letter in ["M", "W", "X"] {
    begin_trick(tab, letter.repeat(40))
    tab.type("Rating for Surprise", "5")
    tab.type("Rating for Reliability", "5")
    click_and_pause(tab, "Save")
  }

  for width in [340, 800, 1080] {
    tab.resize(width, 800)
    expect not tab.overflows_horizontally(css("html"))
  }
}
