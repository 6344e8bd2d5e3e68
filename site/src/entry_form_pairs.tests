// Adding and removing the shapes that an entry is easily mistaken for.
import test_tabs { BrowserTab, css, open_tab }
import ./reader { FullFonts, glyphs_in, pair_with, partners_shown, saved_set, type_and_save, undo }
import ./spare_font/install { Fonts }

with test_tabs, Fonts = FullFonts {}

const partners_field = "Easily mistaken for"

// In this set, 土 is paired with 士 and 干.
fn open_form_of_soil() -> BrowserTab {
  tab = open_tab("/?screen=set")
  tab.store(:local, "characters", "土 |||||| 士干\n士\n干\n工 || craft\n王")
  tab.click("Edit 土")
  tab
}

fn partners_in_form(tab: BrowserTab) -> Text { glyphs_in(tab, ".partners-field") }

fn saved_partners(tab: BrowserTab, glyph: Char) -> List<Char> {
  saved_set(tab).partners_in_order(glyph)
}

test "a new pair shows on both pages and no other, until either form removes it" {
  tab = open_tab("/?at=水")
  tab.click("Edit this entry")
  pair_with(tab, "冫")
  tab.click("Save")
  expect partners_shown(tab, '氵') == "冫" and partners_shown(tab, '冫') == "氵水"
  tab.click("Edit this entry")
  tab.click("Remove: 水")
  tab.click("Save")
  expect partners_shown(tab, '水') == ""
}

test "a pair is added by lookup in one shape's form, and removed in the other's" {
  tab = open_form_of_soil()
  pair_with(tab, "craft")
  expect partners_in_form(tab) == "士干工"
  tab.click("Save")
  tab.click("Edit 工")
  expect partners_in_form(tab) == "土"
  tab.click("Remove: 土")
  tab.click("Save")
  expect saved_partners(tab, '土') == ['士', '干']
}

test "a partner that's left in the field is refused if it's wrong, and never dropped" {
  set_time_limit(2m)
  (typed, message) = each(
    ("土", "土 can't be paired with itself."),
    ("龍", "土 is paired with 龍, which isn't in the set. Add that first."),
    ("dragon", "Choose one character for each shape that it's easily mistaken for."),
  )
  tab = open_form_of_soil()
  tab.type(partners_field, typed)
  tab.focus("Note")
  tab.click("Save")
  expect tab.texts(css("form .alert")) == [message] and saved_partners(tab, '土') == ['士', '干']
}

test "Escape asks before it throws away a change to the pairs, or one that's half typed" {
  tab = open_form_of_soil()
  if each(true, false) { tab.click("Remove: 士") } else { tab.type(partners_field, "drag") }
  tab.press("escape")
  expect tab.is_visible("Keep editing")
}

test "a note that's saved from an old form keeps the pair that another tab has made" {
  (first, second) = (open_tab("/?at=土"), open_tab("/?at=工"))
  first.click("Edit this entry")
  second.click("Edit this entry")
  pair_with(second, "土")
  second.click("Save")
  type_and_save(first, "Note", "Look at the bars.")
  first.click("Save")
  expect first.texts(css(".note")) == ["Look at the bars."]
  expect glyphs_in(first, ".partners") == "士工"
}

test "a form that catches up keeps each tab's changes to the pairs" {
  (first, second) = (open_form_of_soil(), open_tab("/?screen=set"))
  pair_with(first, "王")
  first.click("Remove: 干")
  second.click("Edit 士")
  second.click("Remove: 土")
  second.click("Save")
  second.click("Edit 工")
  pair_with(second, "土")
  second.click("Save")
  first.click("Save")
  expect saved_partners(first, '土') == ['干', '工'] and partners_in_form(first) == "工王"
  first.click("Save")
  expect saved_partners(first, '土') == ['工', '王']
}

test "a form that brings back a deleted shape doesn't bring back a pair that another tab removed" {
  (first, second) = (open_form_of_soil(), open_tab("/?screen=set"))
  pair_with(first, "王")
  second.click("Edit 士")
  second.click("Remove: 土")
  second.click("Save")
  second.click("Edit 土")
  second.click("Delete")
  first.click("Save")
  first.click("Save")
  expect saved_partners(first, '土') == ['王']
}

test "deleting a shape removes its pairs, and Undo restores them" {
  (first, second) = (open_tab("/?at=末"), open_tab("/?at=未"))
  first.click("Edit this entry")
  first.click("Delete")
  expect second.count(css(".partners")) == 0
  first.click("Undo")
  expect glyphs_in(second, ".partners") == "末"
}

test "when both shapes of a pair are deleted, Undo in the wrong order doesn't lose the pair" {
  tab = open_form_of_soil()
  tab.click("Delete")
  tab.click("Edit 士")
  tab.click("Delete")
  undo(tab, 2)
  expect tab.is_visible("土 is paired with 士, which isn't in the set. Add that first.")
  undo(tab, 2)
  undo(tab, 1)
  expect saved_partners(tab, '土') == ['干', '士']
}
