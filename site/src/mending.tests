// Snipping one of the Tripod's leg cables and tying it again, as a visitor does it.
import test_tabs { BrowserTab, css, wait }
import ./visitor { open_standing, reading, use_on }

with test_tabs

fn snip_and_mend(tab: BrowserTab, cable: Int, delay: Duration) {
  (from, to) = [(1, 2), (3, 4), (5, 0)][cable - 9]
  use_on(tab, "Snip", cable)
  wait(delay)
  use_on(tab, "Tie", from)
  use_on(tab, "Tie", to)
}

fn expect_standing(tab: BrowserTab) {
  expect tab.texts(css(".gauges dd")) == ["3.6 m", "60 cm apart", "15 of 15", "279 N"]
  expect reading(tab, "patter").starts_with("Ta-da!")
}

test "the tripod stands 40 s after a quick mend, and one Undo goes back to before the tie" {
  set_time_limit(240s)
  (cable, delay) = each((9, 2s), (9, 1s), (9, 4s), (9, 10s), (10, 2s), (11, 2s))
  tab = open_standing("Tripod")
  snip_and_mend(tab, cable, delay)
  wait(40s)
  expect_standing(tab)
  tab.click("Undo")
  expect reading(tab, "tight").ends_with(" of 14") and reading(tab, "wound") == "100%"
}

test "the tripod stands after a mend in slow motion" {
  set_time_limit(120s)
  tab = open_standing("Tripod")
  tab.click("Slow motion")
  snip_and_mend(tab, 9, 10s)
  tab.click("Slow motion")
  wait(40s)
  expect_standing(tab)
}
