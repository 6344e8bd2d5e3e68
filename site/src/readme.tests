// README.md's two examples, followed as a newcomer would follow them.
import test_tabs { css, open_tab }
import ./reader { FullFonts, glyphs_in, open_file, partners_shown, size_shown }
import ./spare_font/install { Fonts }

with test_tabs, Fonts = FullFonts {}

const readme: Str = embed "../../README.md"

test "two trees and a field identify 魔" {
  tab = open_tab("/")
  tab.click("Pin 木")
  expect tab.texts(css(".count")) == ["66 candidates"]
  tab.click(css(".pins button", text: "+1"))
  expect tab.texts(css(".count")) == ["10 candidates"] and tab.is_visible("What else can you see?")
  tab.click("Pin 田")
  expect glyphs_in(tab, ".candidates") == "魔"
  tab.click(css(".candidates a"))
  expect tab.texts(css(".meaning, .readings")) == ["demon, magic", "MA"]
}

test "the sample file opens as it's shown" {
  tab = open_tab("/?screen=set")
  open_file(tab, readme.split_text("```\n").list()[1])
  tab.click("Use the file")
  expect size_shown(tab) == "4 characters and 1 other part" and partners_shown(tab, '入') == "人"
  tab.visit("/?at=亻")
  expect tab.texts(css(".variants a")) == ["人"] and glyphs_in(tab, ".main_part") == "休"
}
