// What the page tests have in common.
import test_tabs { BrowserTab, css }

// The characters in part of the page, run together.
pub fn glyphs_in(tab: BrowserTab, selector: Str) -> Text {
  tab.texts(css("{selector} .glyph")).join("")
}
