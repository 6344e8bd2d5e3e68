// Deleting an entry, and undoing that.
import test_tabs { BrowserTab, css, open_tab }
import ./reader {
  FullFonts, add_entry, fill_in, glyphs_in, open_form, pin_all, type_and_save, undo,
}
import ./spare_font/install { Fonts }

with test_tabs, Fonts = FullFonts {}

test "a deleted character leaves its pin and its card harmless, and Undo brings it back" {
  tab = open_tab("/?at=森")
  tab.click("Pin this shape")
  tab.click("Edit this entry")
  tab.click("Delete")
  expect tab.texts(css("h1")) == ["森 isn't in this set"]
    and tab.texts(css(".count")) == ["0 candidates"]
  tab.click("Study list")
  expect tab.is_visible("This is no longer in the set.")
  tab.click("Undo")
  expect tab.texts(css(".name")) == ["forest"]
}

test "the pin of a deleted character keeps its position, and gets its name back with Undo" {
  tab = open_tab("/")
  pin_all(tab, "森", places: ["Top"])
  tab.click("Edit this entry")
  tab.click("Delete")
  expect tab.texts(css(".phrase")) == ["no longer in the set at the top"]
  tab.click("Undo")
  expect tab.texts(css(".phrase")) == ["forest at the top"]
}

test "a deletion keeps the edits that came before it" {
  tab = open_tab("/")
  add_entry(tab, '杏', "One over another", [("top", "木"), ("bottom", "口")], meaning: "my own")
  open_form(tab, '森')
  tab.click("Delete")
  tab.reload()
  expect tab.texts(css("h1")) == ["森 isn't in this set"]
  tab.visit("/?at=杏")
  expect tab.texts(css(".meaning")) == ["my own"]
}

test "a late Undo doesn't replace what another tab has added since" {
  (first, second) = (open_tab("/?at=森"), open_tab("/?at=森"))
  first.click("Edit this entry")
  first.click("Delete")
  second.click("Add it to the set")
  fill_in(second, "One over another", [("top", "木"), ("bottom", "林")])
  type_and_save(second, "Meaning", "my own")
  first.click("Undo")
  expect first.is_visible("森 is in the set already.")
    and first.texts(css(".meaning")) == ["my own"]
}

// Deletes 森, 林 and 木 in turn, so that there's an Undo for each.
fn delete_a_forest() -> BrowserTab {
  tab = open_tab("/?screen=set")
  tab.store(:local, "characters", "口\n木\n林 | beside 木木\n森 | stack 木林")
  for glyph in "森林木".chars {
    tab.click("Edit {glyph}")
    tab.click("Delete")
  }

  tab
}

test "an Undo that comes too soon can be tried again" {
  tab = delete_a_forest()
  undo(tab, 2)
  expect tab.is_visible("林 needs 木, which isn't in the set. Add that first.")
  expect tab.count("Undo") == 3
}

test "in whatever order she starts to undo deletions, she can get everything back" {
  set_time_limit(2m)
  tab = delete_a_forest()
  undo(tab, each(1, 2, 3))
  undo(tab, each(1, 2))
  for _ in 0..6 {
    if tab.count("Undo") > 0 { undo(tab, tab.count("Undo")) }
  }

  expect glyphs_in(tab, "tbody") == "森林木口" and tab.count("Undo") == 0
}
