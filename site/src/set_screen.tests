import test_tabs { open_tab }
import ./reader { FullFonts, glyphs_in }
import ./spare_font/install { Fonts }

with test_tabs, Fonts = FullFonts {}

test "the table is searched by meanings, characters and parts" {
  tab = open_tab("/?screen=set")
  tab.type("Search", "forest")
  expect glyphs_in(tab, "tbody") == "森"
  tab.type("Search", "鬼")
  expect glyphs_in(tab, "tbody") == "魅魂鬼魔"
}
