import test_tabs { css, open_tab }
import ./reading { totals, winner }
import ./scoring { Criterion }

with test_tabs

test "the sentence under the winner comes true when its change is tried" {
  tab = open_tab("/")
  expect winner(tab) == "The Miser’s Farewell"
  expect tab.texts(css(".margin")) == ["2 points clear of The Restless Queen."]
  expect tab.texts(css(".advice"))
    == ["Lower Reset time from 2 to 0, and The Restless Queen goes ahead, 64 to 62."]
  tab.click("Try that weight")
  expect tab.value("Weight of Reset time") == "0"
  expect winner(tab) == "The Restless Queen"
  expect totals(tab) == ["62", "64", "55", "53", "61"]
}

test "with every weight at zero, the page says that it's a tie" {
  tab = open_tab("/")
  for criterion in Criterion.all { tab.type("Weight of {criterion.label}", "0") }
  expect totals(tab) == ["0", "0", "0", "0", "0"]
  expect tab.texts(css(".margin")) == ["Level with The Restless Queen, but earlier in the book."]
  expect tab.texts(css(".ink-1 .gap")) == ["Level on points."]
  expect tab.texts(css(".advice")) == [
    "Raise Reliability from 0 to 1, and The Restless Queen passes it, 4 to 3, "
      + "though The Sealed Prophecy then has 5.",
  ]
}

test "a higher total that's ruled out is explained" {
  tab = open_tab("/")
  expect tab.count(css(".fallen")) == 0
  tab.type("Weight of Pocket space", "0")
  expect tab.texts(css(".fallen"))
    == ["The Wedded Rings scores higher, but Little Ivy would see the gap in the key ring."]
}

test "the third trick that the sentence names is never one that's ruled out" {
  tab = open_tab("/")
  tab.click("Revise The Wedded Rings")
  tab.type("Rating for Reliability", "5")
  tab.click("Save")
  for criterion in Criterion.all { tab.type("Weight of {criterion.label}", "0") }
  expect tab.has_text(css(".advice"), "though The Sealed Prophecy then has 5.")
}

test "a ruled-out trick that's only level with the winner isn't said to score higher" {
  tab = open_tab("/")
  for _ in 0..4 { tab.press_in("Uncle Ray", "right") }
  expect tab.count(css(".fallen")) == 1
  tab.type("Weight of Reset time", "1")
  expect totals(tab)[..2] == ["67", "67"] and tab.count(css(".fallen")) == 0
}
