import test_tabs { css, open_tab }

// An empty box is narrower than the square that a Japanese character takes up.
test "in a real browser, even a rare part is drawn a full square wide" with test_tabs {
  tab = open_tab("/?at=青")
  expect tab.texts(css(".step-in .kanji")) == ["龶", "月"]
  width = tab.bounding_box(css(".step-in .kanji", text: "龶")).width
  expect 33.0 <= width <= 35.0
}
