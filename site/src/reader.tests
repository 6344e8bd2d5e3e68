// What the page tests have in common: the things that a reader does, and what she then sees.
import test_tabs { BrowserTab, css, open_tab }
import ./characters { Characters }
import ./set_file { read_set }
import ./spare_font/install { Fonts }
import ./spare_font/strokes { Drawing }

// A device that has every character, so that no real browser is needed to measure them.
pub data FullFonts {}

pub FullFonts is Fonts {
  fn missing(self, glyphs: List<Char>) -> List<Char> { [] }
  fn add(self, drawn: Map<Char, Drawing>) {}
  fn clear(self) {}
}

// The characters in part of the page, run together.
pub fn glyphs_in(tab: BrowserTab, selector: Str) -> Text {
  tab.texts(css("{selector} .kanji")).join("")
}

pub fn open_file(tab: BrowserTab, text: Str) {
  tab.add_file("set.txt", "text/plain", text.bytes)
  tab.type("Open a file", "set.txt")
}

pub fn size_shown(tab: BrowserTab) -> Text { tab.texts(css("hgroup p"))[0].cut('.').0 }

// Pins each shape in turn, and then presses a position button on each of the first few.
pub fn pin_all(tab: BrowserTab, glyphs: Str, places: [Str] = []) {
  for glyph in glyphs.chars {
    tab.visit("/?at={glyph}")
    tab.click("Pin this shape")
  }

  for index, place in places { tab.click("Pin {index + 1}: {place}") }
}

// What each part's card offers to pin, oldest first. It leaves the tab on the first screen.
pub fn part_cards(tab: BrowserTab) -> List<Text> {
  tab.click("Study list")
  buttons = tab.texts(css(".parts .answer button"))
  tab.click("Explore")
  buttons.reversed()
}

pub fn open_form(tab: BrowserTab, glyph: Char) {
  tab.visit("/?at={glyph}")
  tab.click("Edit this entry")
}

pub fn open_two_forms(glyph: Char) -> (BrowserTab, BrowserTab) {
  (first, second) = (open_tab("/?at={glyph}"), open_tab("/?at={glyph}"))
  first.click("Edit this entry")
  second.click("Edit this entry")
  (first, second)
}

// `parts` has slots and what to type in them, as in [("top", "木"), ("bottom", "口")].
pub fn fill_in(tab: BrowserTab, layout: Str, parts: [(Str, Str)]) {
  tab.type("Layout", layout)
  for (slot, part) in parts { tab.type("The {slot} part", part) }
}

pub fn type_and_save(tab: BrowserTab, field: Str, text: Str) {
  tab.type(field, text)
  tab.click("Save")
}

pub fn add_entry(
  tab: BrowserTab,
  glyph: Char,
  layout: Str,
  parts: [(Str, Str)],
  meaning: Str = "",
) {
  tab.visit("/?at={glyph}")
  tab.click("Add it to the set")
  fill_in(tab, layout, parts)
  type_and_save(tab, "Meaning", meaning)
}

// Adds a partner in the form that's open, without saving.
pub fn pair_with(tab: BrowserTab, partner: Str) {
  tab.type("Easily mistaken for", partner)
  tab.press("enter")
}

pub fn open_with(set_text: Str) -> BrowserTab {
  tab = open_tab("/?screen=set")
  tab.store(:local, "characters", set_text)
  tab.reload()
  tab
}

// The newest toast is the first, counting from 1.
pub fn undo(tab: BrowserTab, toast: Int) {
  tab.click(css("[data-kind]:nth-of-type({toast}) button", text: "Undo"))
}

pub fn saved_set(tab: BrowserTab) -> Characters {
  read_set(tab.stored(:local, "characters") else "")
}

pub fn partners_shown(tab: BrowserTab, glyph: Char) -> Text {
  tab.visit("/?at={glyph}")
  glyphs_in(tab, ".partners")
}
