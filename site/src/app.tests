import test_tabs { css, open_tab, wait }

with test_tabs

test "the page opens on the Big Top, and another frame can be chosen" {
  tab = open_tab("/")
  chosen = css("[aria-label=Frame] [aria-pressed=true]")
  expect tab.texts(chosen) == ["Big Top"]
  tab.click("Tower")
  wait(1s)
  expect tab.texts(chosen) == ["Tower"]
}
