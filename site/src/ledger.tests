import test_tabs { css, open_tab }

test "the ledger accounts for every unit in the bar that's shown" with test_tabs {
  tab = open_tab("/")
  expect tab.texts(css(".ledger tbody tr")) == [
    "Kick 0 40 0 30 0 10",
    "Snare 0 41 0 34 0 7",
    "Hat 0 48 0 37 6 5",
    "Tom 0 40 0 35 1 4",
    "Bell 0 30 6 33 0 3",
  ]
  tab.click("Next bar")
  expect tab.is_visible("Where the charge goes in bar 2")
  expect tab.texts(css(".ledger tbody tr")).last() == "Bell 3 30 8 33 0 8"
}
