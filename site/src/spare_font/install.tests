import test_tabs { css, open_tab }

// A device with no Japanese font but for the characters in `has`. `drawn` is the spare font.
shared type FewFonts { has: Text = "", drawn: Map<Char, List<Stroke>> = Map() }

FewFonts is Fonts {
  fn missing(self, glyphs: List<Char>) -> List<Char> {
    glyphs.filter(glyph => is_japanese(glyph) and not @has.contains("{glyph}"))
  }

  fn add(edit self, drawn: Map<Char, List<Stroke>>) {
    for glyph, strokes in drawn { @drawn[glyph] = strokes }
  }

  fn clear(edit self) { @drawn.clear() }
}

// The radicals are the first block that a Latin font lacks.
fn is_japanese(glyph: Char) -> Bool { glyph >= '\u{2e80}' }

// An empty box is narrower than the square that a Japanese character takes up.
test "in a real browser, even a rare part is drawn a full square wide" with test_tabs {
  tab = open_tab("/?at=青")
  expect tab.texts(css(".step-in .kanji")) == ["龶", "月"]
  box = tab.bounding_box(css(".step-in .kanji", text: "龶"))
  font_size = box.height / 1.2  // This is the line height in tiles.css.
  expect 0.98 <= box.width / font_size <= 1.02
}

test "a character that the device has is left to the device"
    with test_tabs, Fonts = FewFonts { has: "木" } {
  _ = open_tab("/")
  expect Fonts.drawn.has('林') and not Fonts.drawn.has('木')
}
