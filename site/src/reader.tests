// What the page tests have in common.
import test_tabs { BrowserTab, css }
import ./spare_font/install { Fonts }
import ./spare_font/strokes { Stroke }

pub const first_starter_text: Str = embed "first_starter.txt"

pub data FullFonts {}

pub FullFonts is Fonts {
  fn missing(self, glyphs: List<Char>) -> List<Char> { [] }
  fn add(self, drawn: Map<Char, List<Stroke>>) {}
  fn clear(self) {}
}

// The characters in part of the page, run together.
pub fn glyphs_in(tab: BrowserTab, selector: Str) -> Text {
  tab.texts(css("{selector} .kanji")).join("")
}

pub fn open_file(tab: BrowserTab, text: Str) {
  tab.add_file("set.txt", "text/plain", text.bytes)
  tab.type("Open a file", "set.txt")
}

pub fn size_shown(tab: BrowserTab) -> Text { tab.texts(css("hgroup p"))[0].cut('.').0 }
