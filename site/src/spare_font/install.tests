import test_tabs { css, open_tab }

// An empty box is narrower than the square that a Japanese character takes up.
test "in a real browser, even a rare part is drawn a full square wide" with test_tabs {
  tab = open_tab("/?at=青")
  expect tab.texts(css(".step-in .kanji")) == ["龶", "月"]
  box = tab.bounding_box(css(".step-in .kanji", text: "龶"))
  font_size = box.height / 1.2  // This is the line height in tiles.css.
  expect 0.98 <= box.width / font_size <= 1.02
}
