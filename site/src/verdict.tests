import test_tabs { BrowserTab, css, open_tab }
import ./angles { Wedge }
import ./evening { Evening }
import ./pointing { click_and_pause }
import ./reading { stance, standings, totals, winner }
import ./scoring { Criterion, Rating, Ratings, Weights }
import ./staging { example_after, open_evening, prophecy, small_evening, uncle_behind_sofa }
import ./tricks { Trick }
import ./writing { revise }

with test_tabs

test "the sentence under the winner comes true when its change is tried" {
  tab = open_tab("/")
  expect winner(tab) == "The Miser’s Farewell"
  expect tab.texts(css(".margin")) == ["2 points clear of The Restless Queen."]
  expect tab.texts(css(".advice"))
    == ["Lower Reset time from 2 to 0, and The Restless Queen goes ahead, 64 to 62."]
  tab.click("Try that weight")
  expect tab.value("Weight of Reset time") == "0"
  expect winner(tab) == "The Restless Queen"
  expect totals(tab) == ["62", "64", "55", "53", "61"]
}

test "with every weight at zero, the page says that it's a tie" {
  tab = open_tab("/")
  for criterion in Criterion.all { tab.type("Weight of {criterion.label}", "0") }
  expect totals(tab) == ["0", "0", "0", "0", "0"]
  expect tab.texts(css(".margin")) == ["Level with The Restless Queen, but earlier in the book."]
  expect tab.texts(css(".ink-1 .gap")) == ["Level on points."]
  expect tab.texts(css(".advice")) == [
    "Raise Reliability from 0 to 1, and The Restless Queen passes it, 4 to 3, "
      + "though The Sealed Prophecy then has 5.",
  ]
}

test "a higher total that's ruled out is explained" {
  tab = open_tab("/")
  expect tab.count(css(".fallen")) == 0
  tab.type("Weight of Pocket space", "0")
  expect tab.texts(css(".fallen"))
    == ["The Wedded Rings scores higher, but Little Ivy would see the gap in the key ring."]
}

test "the third trick that the sentence names is never one that's ruled out" {
  tab = open_tab("/")
  revise(tab, "The Wedded Rings", "Rating for Reliability", "5")
  for criterion in Criterion.all { tab.type("Weight of {criterion.label}", "0") }
  expect tab.has_text(css(".advice"), "though The Sealed Prophecy then has 5.")
}

test "a ruled-out trick that's only level with the winner isn't said to score higher" {
  tab = open_tab("/")
  for _ in 0..4 { tab.press_in("Uncle Ray", "right") }
  expect tab.count(css(".fallen")) == 1
  tab.type("Weight of Reset time", "1")
  expect totals(tab)[..2] == ["67", "67"] and tab.count(css(".fallen")) == 0
}

test "a slide that only wins a tie is still offered" {
  tab = open_tab("/")
  click_and_pause(tab, "Revise The Restless Queen")
  tab.type("Rating for Reset time", "5")
  tab.type("Rating for Pocket space", "5")
  click_and_pause(tab, "Save")
  expect totals(tab)[..2] == ["72", "77"]
  expect tab.texts(css(".advice")) == [
    "Lower Reliability from 5 to 0, and The Miser’s Farewell draws level at 57, "
      + "and wins as the earlier in the book.",
  ]
  tab.click("Try that weight")
  expect winner(tab) == "The Miser’s Farewell" and totals(tab)[..2] == ["57", "57"]
}

test "the earlier trick is only advised to slide as far as a tie" {
  tab = open_tab("/")
  tab.type("Weight of Reset time", "0")
  expect tab.texts(css(".advice")) == [
    "Raise Reset time from 0 to 1, and The Miser’s Farewell draws level at 67, "
      + "and wins as the earlier in the book.",
  ]
}

// Tricks A, B and C in an empty room, which differ only in surprise and reliability.
fn open_book(weights: Weights, rows: [(Rating, Rating)]) -> BrowserTab {
  var planned = Evening(weights)
  for at, (surprise, reliability) in rows {
    ratings = Ratings { surprise, reliability, reset: 3, pocket: 3 }
    wedge = Wedge { start: 0, width: 0 }
    planned.apply(:add_trick(Trick { name: ["A", "B", "C"][at], ratings, wedge }))
  }

  open_evening(planned)
}

test "a runner-up can pass the winner on a tie, while a third trick wins" {
  weights = Weights { surprise: 2, reliability: 6, reset: 1, pocket: 1 }
  tab = open_book(weights, [(3, 4), (4, 1), (3, 5)])
  expect totals(tab) == ["36", "20", "42"]
  expect tab.texts(css(".advice")) == [
    "Lower Reliability from 6 to 0, and A draws level at 12, "
      + "and passes it as the earlier in the book, though B then has 14.",
  ]
  tab.click("Try that weight")
  expect totals(tab) == ["12", "14", "12"]
  expect standings(tab) == ["Runner-up", "Tonight’s trick", "In the running"]
}

test "a third trick that would be level with the runner-up, but is later, isn't named" {
  weights = Weights { surprise: 5, reliability: 2, reset: 1, pocket: 1 }
  tab = open_book(weights, [(4, 2), (2, 3), (1, 3)])
  expect totals(tab) == ["30", "22", "17"]
  expect tab.texts(css(".advice")) == ["Lower Surprise from 5 to 0, and B goes ahead, 12 to 10."]
  tab.click("Try that weight")
  expect winner(tab) == "B" and totals(tab) == ["10", "12", "12"]
}

fn rescue(tab: BrowserTab) -> Text? { tab.texts(css(".rescue")).first() }

test "the verdict offers a turn only for a trick that would be ahead of the winner" {
  tab = open_tab("/")
  expect rescue(tab) is none
  tab.click("Try that turn")
  expect rescue(tab)
    == "Turn 20° right, and The Miser’s Farewell is tonight’s trick, with 10° to spare."

  // The Miser, being earlier, is still ahead at 67 all, but not at 62 to 64.
  tab.type("Weight of Reset time", "1")
  expect rescue(tab) is not none
  tab.type("Weight of Reset time", "0")
  expect rescue(tab) is none
}

test "the verdict's turn comes true, and outlasts a reload" {
  tab = open_evening(example_after([uncle_behind_sofa]))
  expect rescue(tab)
    == "Turn 35° right, and The Miser’s Farewell is tonight’s trick, with 10° to spare."
  tab.click(css(".verdict .try-turn"))
  tab.reload()
  expect stance(tab) == "Facing 35° right of the hearth" and rescue(tab) is none
  expect winner(tab) == "The Miser’s Farewell" and totals(tab)[0] == "72"
  expect tab.texts(css(".ink-2 .way-out")) == ["Turn 65° left, and you have 10° to spare."]
}

test "the verdict offers a turn when nothing is safe" {
  tab = open_evening(small_evening([prophecy], [180]))
  expect winner(tab) == "Nothing, as yet"
  expect rescue(tab)
    == "Turn 20° right, and The Sealed Prophecy is tonight’s trick, with 10° to spare."
}

test "the verdict passes over a better trick that no turn would hide" {
  tab = open_evening(small_evening([0, 1, 2, 3, 4], [34, 90, 146]))
  expect rescue(tab)
    == "Turn 41° right, and The Restless Queen is tonight’s trick, with 10° to spare."
}
