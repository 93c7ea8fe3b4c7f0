import test_tabs { css, open_tab }

with test_tabs

test "a wedge is drawn between its two edges" {
  tab = open_tab("/")
  expect tab.count(css(".plan .wedge")) == 5
  expect tab.texts(css(".plan .ring")) == ["I", "II", "III", "IV", "V"]

  // These are 450 times the sine and cosine of 75°, 102° and 130°.
  outline = tab.attribute(css(".wedge.ink-0 .wash"), "d") else ""
  expect outline.starts_with("M434.7 -116.5 A450 450 0 0 1 440.2 93.6 A450 450 0 0 1 344.7 289.3")

  // Its ring and its hatching have the same bearings, at 41.5 and 40.
  ring = tab.attribute(css(".ring.ink-0 path"), "d") else ""
  expect ring.starts_with("M40.1 -10.7 A41.5 41.5 0 0 1 40.6 8.6 A41.5 41.5 0 0 1 31.8 26.7")
  ripple = tab.attribute(css(".wedge.ink-0 .wash + .ripple"), "d") else ""
  expect ripple.starts_with("M38.6 -10.4 A40 40 0 0 1 39.1 8.3 A40 40 0 0 1 30.6 25.7")
}
