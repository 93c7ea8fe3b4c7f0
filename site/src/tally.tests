import test_tabs { css, open_tab }

test "the tally stars the winner, and strikes out a higher total that's ruled out" with test_tabs {
  tab = open_tab("/")
  tab.type("Weight of Pocket space", "0")
  expect tab.texts(css(".tally .score")) == ["57", "★58", "62", "54", "51"]
  expect tab.texts(css(".tally .out .score")) == ["62"]
  expect (tab.attribute(css(".tally .ink-4 i"), "style") else "").contains("82%")
}
