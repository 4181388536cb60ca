import test_tabs { css, open_tab }

with test_tabs

test "each ship's card shows its planks, nails and crates" {
  tab = open_tab("/")
  expect tab.texts(css(".score")) == ["0 landed · 15 to come", "0 landed · 15 to come"]
  expect tab.count(css("li[data-ship=Roc] .plank")) == 10
  expect tab.count(css("li[data-ship=Roc] .nail")) == 14
  expect tab.count(css("li[data-ship=Roc] .crate")) == 7
  expect tab.count(css("li[data-ship=Minnow] .crate")) == 3
}
