import test_tabs { css, open_tab, role }
import ./pointing { click_and_pause }
import ./reading { reasons, standings, totals, winner }
import ./staging { edit_save }
import ./writing { add_trick, begin_trick, revise, tear_out }

with test_tabs

test "a trick of his own is rated, judged and picked out on the plan" {
  tab = open_tab("/")
  begin_trick(tab, " The Shy Thimble ")
  tab.type("The effect", "It hides.")
  tab.click("Cups")
  tab.type("Rating for Surprise", "5")
  tab.type("Rating for Reliability", "4")
  tab.type("Rating for Reset time", "2")
  click_and_pause(tab, "Save")
  expect winner(tab) == "The Shy Thimble"
  expect tab.texts(css(".ink-5 .points")) == ["40", "20", "4", "9"] and totals(tab)[5] == "73"
  expect tab.texts(css(".ink-5 .effect")) == ["It hides."]
  expect tab.attribute(css(".entry.ink-5 .engraving"), "data-figure") == "cups"
  expect tab.count(css(".wedge.studied.ink-5")) == 1
}

test "the form tries a wedge on the guests before it's saved" {
  tab = open_tab("/")
  click_and_pause(tab, "Revise The Sealed Prophecy")
  expect tab.texts(css("figcaption")) == ["Nobody stands in this wedge tonight."]
  tab.type("Start of the wedge", "340")
  tab.type("Width of the wedge", "50")
  tab.type("From there, they would see", "the carbon paper.")
  reason = "Aunt Bea and Cousin Theo would see the carbon paper."
  expect tab.texts(css("figcaption")) == [reason] and tab.count(css(".preview .seen")) == 2
  expect (tab.attribute(css(".preview .wash"), "d") else "").starts_with("M-153.9 -422.9")
  click_and_pause(tab, "Save")
  expect reasons(tab)[1] == reason and totals(tab).size == 5
}

test "a blank or repeated name is refused, and the rest of the form is kept" {
  tab = open_tab("/")
  begin_trick(tab, " ")
  tab.type("The effect", "It hides.")
  click_and_pause(tab, "Save")
  expect tab.texts(role(:alert)) == ["A name is needed."] and tab.is_focused("Name")
  tab.type("Name", "the wedded rings")
  click_and_pause(tab, "Save")
  expect tab.texts(role(:alert)) == ["The name “The Wedded Rings” is taken."]
  expect tab.value("The effect") == "It hides."
}

test "a canceled revision leaves no trace" {
  tab = open_tab("/")
  click_and_pause(tab, "Revise The Restless Queen")
  tab.type("Rating for Pocket space", "1")
  click_and_pause(tab, "Cancel")
  expect totals(tab) == ["72", "70", "65", "57", "63"]
  click_and_pause(tab, "Revise The Restless Queen")
  expect tab.value("Rating for Pocket space") == "4"
}

test "the verdict makes sense as the tricks are torn out, down to none" {
  tab = open_tab("/")
  for name in ["The Miser’s Farewell", "The Restless Queen", "The Sealed Prophecy"] {
    tear_out(tab, name)
  }

  expect standings(tab) == ["Ruled out", "Tonight’s trick"]
  expect tab.texts(css(".advice")) == ["It is the only trick standing, so no weight can unseat it."]
  tear_out(tab, "The Wandering Olive")
  expect tab.is_visible("Every trick would be seen through. Move someone out of a wedge.")
  tear_out(tab, "The Wedded Rings")
  expect tab.is_visible("The book is empty. Add a trick to begin.")
  expect tab.count(css(".wedge")) == 0 and tab.count(css(".handle")) == 0
}

test "a full book takes no more, but can still be revised" {
  tab = open_tab("/")
  for name in ["Six", "Seven", "Eight"] { add_trick(tab, name) }
  expect tab.is_disabled("Add a trick")
  revise(tab, "Eight", "Rating for Pocket space", "1")
  expect totals(tab)[5..] == ["54", "54", "48"]
}

test "a new trick isn't lost if another tab fills the book first" {
  (first, second) = (open_tab("/"), open_tab("/"))
  begin_trick(first, "Nine")
  for name in ["Six", "Seven", "Eight"] { add_trick(second, name) }
  click_and_pause(first, "Save")
  expect first.texts(role(:alert)) == ["The book is full. Tear out another trick first."]
  expect first.value("Name") == "Nine"
}

test "a wedge of no width is safe from every side, and leaves the plan" {
  tab = open_tab("/")
  click_and_pause(tab, "Revise The Wedded Rings")
  tab.type("Start of the wedge", "265")
  tab.type("Width of the wedge", "0")
  click_and_pause(tab, "Save")
  expect reasons(tab).is_empty() and tab.texts(css(".ink-2 .exposure")) == ["Safe from every side."]
  expect tab.texts(css(".plan .ring")) == ["I", "II", "IV", "V"]
  expect tab.count(css(".plan .wedge")) == 4 and tab.count(css(".handle")) == 0
}

test "a space after the secret's full stop doesn't reach the reason" {
  tab = open_tab("/")
  revise(tab, "The Wedded Rings", "From there, they would see", "the gap. ")
  expect reasons(tab) == ["Little Ivy would see the gap."]
}

test "Escape asks before it throws away a half-written entry" {
  tab = open_tab("/")
  begin_trick(tab, "The Shy Thimble")
  for _ in 0..4 { tab.press("escape") }
  expect tab.value("Name") == "The Shy Thimble"
  tab.press("escape")
  tab.click("Discard")
  expect not tab.is_visible("Name") and totals(tab).size == 5
}

test "Escape and a reload ask first, just when some part of the entry has been changed" {
  tab = open_tab("/")
  click_and_pause(tab, each("Add a trick", "Revise The Restless Queen"))
  control = each(
    "",
    "Name",
    "The effect",
    "Cups",
    "Rating for Surprise",
    "Start of the wedge",
    "Width of the wedge",
    "From there, they would see",
  )
  if control == "Cups" { tab.click(control) } else if control != "" { tab.type(control, "1") }

  if each(true, false) {
    tab.press("escape")
    expect tab.is_visible("Discard") == (control != "")
    expect tab.is_visible(css("#editor-title")) == (control != "")
  } else {
    tab.reload()
    expect tab.browser_messages().has("Leave site?") == (control != "")
  }
}

test "notices of tricks that were torn out don't cover the next form's Save" {
  tab = open_tab("/")
  for name in ["The Miser’s Farewell", "The Restless Queen"] {
    tear_out(tab, name)
    expect tab.is_visible("{name} was torn out of the book. Undo brings it back.")
  }

  click_and_pause(tab, "Revise The Wedded Rings")

  // Measuring moves the test to Chromium, where a click fails if its button is covered.
  expect tab.bounding_box("Save").y < 800.0
  tab.type("Rating for Surprise", "1")
  click_and_pause(tab, "Save")
  expect totals(tab) == ["41", "57", "63"]
}

test "a notice is hidden for just as long as a form is open, even under its question" {
  tab = open_tab("/")
  notice = "The Restless Queen was torn out of the book. Undo brings it back."
  tear_out(tab, "The Restless Queen")
  begin_trick(tab, "The Shy Thimble")
  expect not tab.is_visible(notice)
  tab.press("escape")
  expect tab.is_visible("Discard") and not tab.is_visible(notice)
  click_and_pause(tab, "Discard")
  expect tab.is_visible(notice)
}

test "saving a revision puts back a trick that another tab tore out meanwhile" {
  (first, second) = (open_tab("/"), open_tab("/"))
  click_and_pause(first, "Revise The Restless Queen")
  first.type("Rating for Surprise", "5")
  tear_out(second, "The Restless Queen")
  second.type("Weight of Pocket space", "4")
  click_and_pause(first, "Save")
  expect totals(first) == ["77", "66", "58", "67", "82"] and totals(second) == totals(first)
}

test "a form that was left open doesn't write over what another tab has revised" {
  (first, second) = (open_tab("/"), open_tab("/"))
  click_and_pause(first, "Revise The Restless Queen")
  first.type("Rating for Pocket space", "5")
  notice = "This entry was changed in another tab, so Save adds yours as a new one."
  expect not first.is_visible(notice) and first.is_visible("Tear it out")
  revise(second, "The Restless Queen", "Rating for Surprise", "1")
  expect first.is_visible(notice) and not first.is_visible("Tear it out")
  click_and_pause(first, "Save")
  expect totals(second) == ["72", "46", "65", "57", "63"]

  // His own version isn't lost either.
  first.type("Name", "The Queen Again")
  click_and_pause(first, "Save")
  expect totals(second) == ["72", "46", "65", "57", "63", "73"]
}

test "a form that was left open doesn't write over a new trick that has been given its id" {
  (first, second) = (open_tab("/"), open_tab("/"))
  add_trick(second, "One")
  click_and_pause(first, "Revise One")
  second.click("Undo")
  add_trick(second, "Two")
  click_and_pause(first, "Save")
  expect second.texts(css(".entry h3"))[5..] == ["Two", "One"]
}

test "a form isn't dropped because of a change that its tab slept through" {
  tab = open_tab("/")
  add_trick(tab, "One")
  (opener, button) =
    each(("Add a trick", "Save"), ("Revise One", "Save"), ("Revise One", "Tear it out"))
  click_and_pause(tab, opener)
  tab.type("Name", "Two")
  tab.type("The effect", "It hides.")
  edit_save(tab, `"One"`, `"Two"`, is_heard: false)
  tab.click(button)
  expect tab.count(role(:alert)) == 1 and tab.value("The effect") == "It hides."
}
