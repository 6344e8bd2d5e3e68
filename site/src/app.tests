import test_tabs { css, open_tab }

with test_tabs

test "on a phone, every screen fits, even with the deepest character in view" {
  tab = open_tab("/?at=働")
  tab.resize(360, 740)
  tab.click("Pin this shape")
  tab.click("Keep for study")
  for screen in ["Explore", "Study list", "Edit the set"] {
    tab.click(screen)
    expect not tab.overflows_horizontally(css("html"))
  }
}

test "picking a candidate from far down the page brings it into view" {
  tab = open_tab("/")
  tab.resize(360, 740)
  tab.click("Pin 口")
  tab.click("Pin 1: one more")
  tab.click("Pin 1: one more")
  expect tab.texts(css(".summary span")) == ["口 口 口", "1 candidate"]
  tab.click(css(".summary"))
  tab.click(css(".candidates a[title=goods]"))
  expect 0.0 <= tab.bounding_box(css(".square")).y < 500.0
}

test "the floating count says when there are near misses, and fits a phone even with six pins" {
  tab = open_tab("/?at=魔")
  tab.resize(390, 800)
  for glyph in "木木".chars { tab.click("Pin {glyph}") }
  expect tab.texts(css(".summary span")) == ["木 木", "10 candidates"]
  for glyph in "田儿厶".chars { tab.click(css(".piece button[aria-label^='Pin {glyph}']")) }
  tab.visit("/?at=厂")
  tab.click("Pin this shape")
  expect tab.texts(css(".summary span")) == ["木 木 田 儿 厶 厂", "0 candidates", "See near misses"]
  for part in ["html", ".summary", ".near-misses"] {
    expect not tab.overflows_horizontally(css(part))
  }
}

test "each position button shows its word, at every width" {
  tab = open_tab("/")
  tab.click("Pin this shape")
  for width in [320, 390, 800, 1280] {
    tab.resize(width, 800)
    expect tab.texts(css(".places button"))
      == ["Anywhere", "Left", "Right", "Top", "Bottom", "Middle", "Outside", "Inside"]
    expect not tab.overflows_horizontally(css(".places"))
  }
}

test "random clicking and typing never breaks the page" {
  set_time_limit(2m)
  for screen in ["explore", "study", "set"] { open_tab("/?screen={screen}").run_random_steps(40) }
}

// Each slot that holds the reader's work, and the clicks that save to it.
table Work | slot: Str    | name: Str    | clicks: List<Str> {
  set      | "characters" | "set"        | ["Edit this entry", "Save"]
  notebook | "notebook"   | "study list" | ["Keep for study"]
}

test "while her work can't be read or saved, every screen says so, and none says that all is well" {
  set_time_limit(2m)
  (work, is_full) = (each(Work.all), each(true, false))
  tab = open_tab("/")
  expect tab.count(css("main .alert")) == 0
  if is_full {
    tab.set_storage_full(true)
    for control in work.clicks { tab.click(control) }
  } else {
    tab.store(:local, work.slot, "damaged")
  }

  expect tab.count(css("[data-kind=success]")) == 0
  for screen in Screen.all {
    tab.click(screen.label)
    expect tab.count(css("main .alert")) == 1 and tab.has_text(css("main .alert"), work.name)
  }
}
