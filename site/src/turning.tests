import test_tabs { BrowserTab, css, open_tab, role }
import ./reading { stance, standings, winner }
import ./staging { miser, open_evening, small_party }

with test_tabs

fn leeway(tab: BrowserTab, column: Int) -> List<Text> {
  tab.texts(css(".entry.ink-{column} .leeway > *"))
}

test "each safe trick names the guest who's nearest to seeing it" {
  tab = open_tab("/")
  expect tab.texts(css(".spare")) == [
    "Uncle Ray is 20° from seeing it.",
    "Little Ivy is 50° from seeing it.",
    "Little Ivy is 20° from seeing it.",
    "Little Ivy is 75° from seeing it.",
  ]
  expect tab.count(css(".close-call")) == 0
}

test "under 10° is a close call, which is repeated under the winner and alters no standing" {
  tab = open_tab("/")
  before = standings(tab)
  for _ in 0..2 { tab.press_in("Your facing", "left") }
  expect leeway(tab, 0) == ["Uncle Ray is 10° from seeing it."]
  expect tab.count(css(".close-call")) == 0

  for degrees in reverse 1..=9 {
    tab.press("shift+left")
    warning = "A close call: Uncle Ray is {degrees}° from seeing it."
    expect tab.texts(css(".verdict .close-call")) == [warning]
    expect tab.texts(css(".entry.ink-0 .close-call")) == [warning] and standings(tab) == before
  }

  tab.press("shift+left")
  expect standings(tab)[0] == "Ruled out" and tab.count(css(".close-call")) == 0
}

test "a save with no facing faces the hearth, and the earlier of two equally near guests is named" {
  tab = open_evening(small_party([miser], each([145, 60], [60, 145])))
  text = tab.stored(:local, "evening") else panic("nothing was saved")
  earlier = text.replace(`,"facing":0`, "")
  expect not earlier.contains("facing")
  tab.store(:local, "evening", earlier)
  tab.reload()
  expect tab.count(role(:alert)) == 0 and stance(tab) == "Facing the hearth"
  expect leeway(tab, 0) == ["Ann is 15° from seeing it."]
}

test "with no guests, nothing is said of room" {
  tab = open_evening(small_party([miser], []))
  expect winner(tab) == "The Miser’s Farewell" and leeway(tab, 0).is_empty()
}
