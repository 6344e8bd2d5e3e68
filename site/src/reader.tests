// What the page tests have in common.
import test_tabs { BrowserTab, css }
import ./spare_font/install { Fonts }

pub data FullFonts {}

pub FullFonts is Fonts {
  fn missing(self, glyphs: List<Char>) -> List<Char> { [] }
}

// The characters in part of the page, run together.
pub fn glyphs_in(tab: BrowserTab, selector: Str) -> Text {
  tab.texts(css("{selector} .kanji")).join("")
}
