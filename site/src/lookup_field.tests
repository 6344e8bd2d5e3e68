import test_tabs { css, open_tab }
import ./reader { FullFonts, glyphs_in }
import ./spare_font/install { Fonts }

with test_tabs, Fonts = FullFonts {}

const field = "Start from a character that you know"

test "a meaning finds a character, with whole words first, and Enter goes there" {
  tab = open_tab("/")
  tab.type(field, " Cat ")
  expect glyphs_in(tab, ".option") == "猫"
  tab.type(field, "ear")
  expect glyphs_in(tab, ".option").starts_with("耳早")
  tab.press("enter")
  expect tab.texts(css("h1")) == ["耳"] and tab.value(field) == ""
}

test "a reading needs no macron, and a pasted word offers each of its characters" {
  tab = open_tab("/")
  tab.type(field, "okami")
  expect glyphs_in(tab, ".option") == "狼"
  tab.type(field, "漫画です")
  expect glyphs_in(tab, ".option") == "漫画"
  tab.type(field, "zebra")
  expect tab.is_visible("Nothing in this set goes by that.")
}

test "a meaning is found as the page shows it, and a common reading leaves nobody out" {
  tab = open_tab("/")
  tab.type(field, "demon, magic")
  expect glyphs_in(tab, ".option") == "魔"
  tab.type(field, "shō")
  expect glyphs_in(tab, ".option").contains("照")
}

test "the commonest characters in manga are offered by a reading or a meaning" {
  tab = open_tab("/")
  tab.type(field, "ore")
  expect glyphs_in(tab, ".option").starts_with("俺")
  tab.type(field, "laugh")
  expect glyphs_in(tab, ".option").starts_with("笑")
}
