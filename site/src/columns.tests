import test_tabs { css, open_tab }
import ./reading { ratings, reasons, standings, totals, weights }
import ./staging { full_house, open_evening }
import ./writing { add_trick }

with test_tabs

test "each column shows its total, with the weighted parts beneath it" {
  tab = open_tab("/")
  expect totals(tab) == ["72", "70", "65", "57", "63"]
  expect tab.texts(css(".entry.ink-0 .sum > p")) == ["72 of 90"]
  expect tab.texts(css(".entry.ink-0 li")) == [
    "Surprise 4 × 8 = 32 ★★★★☆ gasps",
    "Reliability 3 × 5 = 15 ★★★☆☆ usually works",
    "Reset time 5 × 2 = 10 ★★★★★ instant",
    "Pocket space 5 × 3 = 15 ★★★★★ next to none",
  ]
  bar = tab.attribute(css(".entry.ink-0 .bar .shade-surprise"), "style") else ""
  expect bar.contains("35.6%")
}

test "a trick that's ruled out stays on the page with its reason" {
  tab = open_tab("/")
  expect standings(tab)
    == ["Tonight’s trick", "Runner-up", "Ruled out", "In the running", "In the running"]
  expect reasons(tab) == ["Little Ivy would see the gap in the key ring."]
}

test "sliding the weights changes the totals and the order, and no rating" {
  tab = open_tab("/")
  before = ratings(tab)
  tab.type("Weight of Surprise", "1")
  tab.type("Weight of Reliability", "10")
  tab.type("Weight of Reset time", "3")
  tab.type("Weight of Pocket space", "0")
  expect weights(tab) == ["× 1", "× 10", "× 3", "× 0"]
  expect totals(tab) == ["49", "53", "59", "31", "56"]

  // The rings now have the best total, and are still out.
  expect standings(tab)
    == ["In the running", "Runner-up", "Ruled out", "In the running", "Tonight’s trick"]
  expect before.size == 20 and ratings(tab) == before
}

test "each column has its own trick's engraving" {
  tab = open_tab("/")
  for position, figure in ["coin", "cards", "rings", "cups", "envelope"] {
    expect tab.attribute(css(".entry.ink-{position} .engraving"), "data-figure") == figure
  }
}

test "each safe trick says how far it is behind the winner" {
  tab = open_tab("/")
  expect tab.texts(css(".gap"))[1..]
    == ["2 points behind.", "15 points behind.", "9 points behind."]

  // The second trick now wins.
  tab.type("Weight of Reset time", "0")
  expect tab.texts(css(".ink-0 .gap")) == ["2 points behind."]
}

// A rule takes up a pixel, so one at the start of a row pushes that column's text out of line.
test "no row of columns starts with a rule, however they wrap" {
  set_time_limit(120s)
  tab = open_tab("/")
  for name in ["Six", "Seven", "Eight"] {
    add_trick(tab, name)
    for (width, is_printing) in [(700, true), (1100, true), (1100, false), (1280, false)] {
      tab.resize(width, 800)
      tab.set_printing(is_printing)
      heads = tab.bounding_boxes(css(".entry header"))
      for at in 1..heads.size {
        if heads[at].y > heads[at - 1].y { expect heads[at].x == heads[0].x }
      }
    }
  }
}

test "the totals are level across each row, whatever is said above them" {
  set_time_limit(120s)
  tab = open_evening(full_house())
  for (width, is_printing) in [(360, false), (700, true), (1100, false), (1280, false)] {
    tab.resize(width, 800)
    tab.set_printing(is_printing)
    (entries, sums) = (tab.bounding_boxes(css(".entry")), tab.bounding_boxes(css(".total")))
    for at in 1..8 {
      expect (sums[at].y == sums[at - 1].y) == (entries[at].y == entries[at - 1].y)
    }
  }
}

test "on a phone, a full house's warnings fit, and a finger can press each turn" {
  tab = open_evening(full_house())
  tab.resize(360, 800)
  expect tab.count(css(".close-call")) == 3 and not tab.overflows_horizontally(css("html"))
  for at in 0..8 {
    expect not tab.overflows_horizontally(css(".entry.ink-{at}"))
  }

  expect tab.bounding_boxes(css(".try-turn")).count(button => button.height >= 44.0) == 4
}
