import test_tabs { css, open_tab }

with test_tabs

test "on a phone, every screen fits, even with the deepest character in view" {
  tab = open_tab("/?at=働")
  tab.resize(360, 740)
  tab.click("Pin this shape")
  tab.click("Keep for study")
  for screen in ["Explore", "Study list", "Edit the set"] {
    tab.click(screen)
    expect not tab.overflows_horizontally(css("html"))
  }
}

test "picking a candidate from far down the page brings it into view" {
  tab = open_tab("/")
  tab.resize(360, 740)
  tab.click("Pin 口")
  tab.click("Pin 1: one more")
  tab.click("Pin 1: one more")
  expect tab.texts(css(".summary span")) == ["口 口 口", "1 candidate"]
  tab.click(css(".summary"))
  tab.click(css(".candidates a[title=goods]"))
  expect 0.0 <= tab.bounding_box(css(".square")).y < 500.0
}

test "random clicking and typing never breaks the page" {
  set_time_limit(2m)
  for screen in ["explore", "study", "set"] { open_tab("/?screen={screen}").run_random_steps(40) }
}
