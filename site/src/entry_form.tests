// The form in one tab. The entry_form_*.tests beside this have two tabs, Undo, pairs and phones.
import test_tabs { css, open_tab }
import ./reader { FullFonts, fill_in, glyphs_in, type_and_save }
import ./spare_font/install { Fonts }

with test_tabs, Fonts = FullFonts {}

test "a new character is found by its parts, and outlasts a reload" {
  tab = open_tab("/?at=杏")
  tab.click("Add it to the set")
  fill_in(tab, "One over another", [("top", "tree")])
  tab.press("enter")
  tab.type("The bottom part", "口")
  type_and_save(tab, "Meaning", "apricot")
  tab.reload()
  expect tab.texts(css(".meaning")) == ["apricot"] and glyphs_in(tab, ".step-in") == "木口"
  tab.click("Pin 木 at the top")
  tab.click("Pin 口 at the bottom")
  expect glyphs_in(tab, ".candidates") == "杏"
}

test "a mistake is explained, and what was typed stays" {
  tab = open_tab("/?at=杏")
  tab.click("Add it to the set")
  tab.click("Save")
  expect tab.texts(css("form .alert")) == ["Choose one character for the left part."]
  fill_in(tab, "One over another", [("top", "木"), ("bottom", "凸")])
  type_and_save(tab, "Meaning", "my own")
  expect tab.texts(css("form .alert")) == ["杏 needs 凸, which isn't in the set. Add that first."]
  tab.type("The bottom part", "口")
  type_and_save(tab, "Character", "森")
  expect tab.texts(css("form .alert")) == ["森 is in the set already."]
    and tab.value("Meaning") == "my own"
  tab.click("Cancel")
  tab.click("Add it to the set")
  expect tab.value("Meaning") == "" and tab.stored(:local, "characters") is none
}

test "a character can't be put inside itself, or deleted while it's used" {
  tab = open_tab("/?at=木")
  tab.click("Edit this entry")
  fill_in(tab, "One over another", [("top", "森"), ("bottom", "口")])
  type_and_save(tab, "Note", "")
  expect tab.texts(css("form .alert")) == ["木 would be inside itself."]
  tab.click("Delete")
  expect tab.texts(css("form .alert")) == ["木 can't be deleted while 禾 uses it."]
}

test "lookalikes match each other only once they've been linked" {
  tab = open_tab("/?at=冫")
  tab.click("Pin this shape")
  expect glyphs_in(tab, ".candidates") == "次姿凍盗資"
  tab.click("Edit this entry")
  tab.type("Variant form of", "氷")
  type_and_save(tab, "Note", "Ice.")
  expect glyphs_in(tab, ".candidates") == "氷次姿凍盗資"
}

test "an entry is said to be saved only if it was" {
  tab = open_tab("/?at=森")
  tab.set_storage_full(true)
  tab.click("Edit this entry")
  type_and_save(tab, "Meaning", "deep woods")
  expect not tab.is_visible("森 is saved.")
  tab.set_storage_full(false)
  tab.click("Edit this entry")
  tab.click("Save")
  expect tab.is_visible("森 is saved.")
  tab.reload()
  expect tab.texts(css(".meaning")) == ["deep woods"]
}

test "Escape in a part's field doesn't throw away the whole form" {
  tab = open_tab("/?at=杏")
  tab.click("Add it to the set")
  tab.type("Meaning", "apricot")
  tab.type("The left part", "treee")
  tab.press("escape")
  tab.click("Keep editing")
  expect tab.value("Meaning") == "apricot" and tab.value("The left part") == "treee"
}

const changes: List<(Str, Str)> = [
  ("Meaning", "deep woods"),
  ("Readings", "SHIN"),
  ("Layout", "Side by side"),
  ("The top part", "口"),
  ("Variant form of", "林"),
  ("Note", "A note."),
]

test "whatever she has changed, however often she presses Escape, it goes only after a yes" {
  set_time_limit(2m)
  (field, text) = each(changes)
  tab = open_tab("/?at=森")
  tab.click("Edit this entry")
  tab.type(field, text)
  typed = tab.value(field)
  tab.focus("Character")
  for _ in 0..4 { tab.press("escape") }
  expect tab.value(field) == typed
  tab.press("escape")
  tab.click("Throw it away")
  expect tab.count(css("dialog")) == 0 and tab.stored(:local, "characters") is none
}

test "Escape closes a form that she hasn't changed" {
  tab = open_tab("/")
  tab.click("Edit this entry")
  tab.press("escape")
  expect tab.count(css("dialog")) == 0
}
