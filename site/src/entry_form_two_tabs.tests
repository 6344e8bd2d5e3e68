// What a form does when another tab has saved since it was opened.
import test_tabs { BrowserTab, css, open_tab }
import ./reader { FullFonts, fill_in, glyphs_in, open_two_forms, saved_set, type_and_save }
import ./spare_font/install { Fonts }

with test_tabs, Fonts = FullFonts {}

const out_of_date = "森 was changed or deleted since you opened it. Look it over, and try again."

// The entry as it's stored, as in ("stack 木林", "A note.").
fn saved_layout_and_note(tab: BrowserTab, glyph: Char) -> (Text, Text) {
  entry = saved_set(tab).entry(glyph) else return ("", "")
  parts = entry.shape.parts.map(part => "{part}").join("")
  ("{entry.shape.layout.name} {parts}", entry.gloss.note)
}

test "two tabs that edit at once both keep their work" {
  (first, second) = (open_tab("/?at=杏"), open_tab("/?at=呆"))
  first.click("Add it to the set")
  second.click("Add it to the set")
  fill_in(first, "One over another", [("top", "木"), ("bottom", "口")])
  fill_in(second, "One over another", [("top", "口"), ("bottom", "木")])
  for tab in [first, second] { type_and_save(tab, "Meaning", "my own") }
  second.visit("/?screen=set")
  expect glyphs_in(second, "tbody").starts_with("呆杏")
  expect second.texts(css("hgroup p"))
    == ["522 characters and 66 other parts. Your changes stay in this browser."]
}

test "a form that was left open doesn't undo what another tab has saved since" {
  (first, second) = open_two_forms('森')
  type_and_save(second, "Note", "Seen in chapter 3.")
  type_and_save(first, "Meaning", "deep woods")
  expect second.texts(css(".note")) == ["Seen in chapter 3."]
  expect first.texts(css("form .alert")) == [out_of_date]
  expect first.value("Note") == "Seen in chapter 3." and first.value("Meaning") == "deep woods"
  first.click("Save")
  expect second.texts(css(".meaning, .note")) == ["deep woods", "Seen in chapter 3."]
}

test "a form that was left open doesn't delete what she hasn't seen, and Undo brings all of it back" {
  (first, second) = open_two_forms('森')
  type_and_save(second, "Note", "Seen in chapter 3.")
  first.click("Delete")
  expect second.texts(css(".note")) == ["Seen in chapter 3."]
  first.click("Delete")
  expect second.texts(css("h1")) == ["森 isn't in this set"]
  first.click("Undo")
  expect second.texts(css(".note")) == ["Seen in chapter 3."]
}

test "a form that was left open says so before it brings back a deleted character" {
  (first, second) = open_two_forms('森')
  type_and_save(second, "Note", "Seen in chapter 3.")
  second.click("Edit this entry")
  second.click("Delete")
  first.click("Save")
  expect second.texts(css("h1")) == ["森 isn't in this set"]
  expect first.texts(css("form h2, form .alert")) == ["Add a character", out_of_date]
  first.click("Save")
  expect second.texts(css(".meaning")) == ["forest"]
}

test "two tabs that change different parts both keep their work" {
  (first, second) = open_two_forms('俺')
  first.type("The left part", "人")
  type_and_save(second, "The bottom right part", "申")
  first.click("Save")
  expect first.texts(css("form .alert")) == [out_of_date.replace("森", "俺")]
  expect ["left", "top right", "bottom right"].map(slot => first.value("The {slot} part"))
    == ["人", "大", "申"]
  first.click("Save")
  expect saved_layout_and_note(first, '俺').0 == "two_right 人大申"
}

test "a part that she typed for a layout which she then left is no change" {
  (first, second) = open_two_forms('森')
  fill_in(first, "Three down", [("bottom", "木")])
  first.type("Layout", "One over another")
  first.type("Note", "Mine.")
  fill_in(second, "One over two", [("bottom left", "木"), ("bottom right", "木")])
  second.click("Save")
  first.click("Save")
  expect first.texts(css("form .alert")) == [out_of_date]
  first.click("Save")
  expect saved_layout_and_note(first, '森') == ("two_below 木木木", "Mine.")
}

test "going back to the saved layout brings back its parts, as she left them" {
  (first, second) = open_two_forms('森')
  first.type("The top part", "口")
  fill_in(first, "Three down", [("middle", "日")])
  first.type("Layout", "One over another")
  expect ["top", "bottom"].map(slot => first.value("The {slot} part")) == ["口", "林"]
  type_and_save(second, "The bottom part", "木")
  first.click("Save")
  expect first.texts(css("form .alert")) == [out_of_date]
  first.click("Save")
  expect saved_layout_and_note(first, '森').0 == "stack 口木"
}

test "going back to the saved layout doesn't bring back a part that another tab has replaced" {
  (first, second) = open_two_forms('森')
  first.type("Layout", "Side by side")
  type_and_save(second, "The top part", "口")
  first.click("Save")
  type_and_save(first, "Layout", "One over another")
  expect saved_layout_and_note(first, '森').0 == "stack 口林"
}

test "where both tabs changed a field, the refusal shows what her next Save would replace" {
  (first, second) = open_two_forms('森')
  first.type("The bottom part", "木")
  first.type("Note", "Mine.")
  fill_in(second, "One over two", [("bottom left", "木"), ("bottom right", "木")])
  type_and_save(second, "Note", "Seen in chapter 3.")
  first.click("Save")
  expect saved_layout_and_note(first, '森') == ("two_below 木木木", "Seen in chapter 3.")
  expect first.texts(css("form .alert li"))
    == ["Layout and parts: One over two, 木 木 木", "Note: Seen in chapter 3."]
  expect ["The top part", "The bottom part", "Note"].map(field => first.value(field))
    == ["木", "木", "Mine."]
  first.click("Save")
  expect saved_layout_and_note(first, '森') == ("stack 木木", "Mine.")
}

test "whichever field both tabs change, she's shown it, unless they changed it to the same thing" {
  set_time_limit(2m)
  (field, hers, theirs, shown) = each(
    ("Meaning", "grove", "", "Meaning: (empty)"),
    ("Readings", "mori", "SHIN", "Readings: SHIN"),
    ("Layout", "Side by side", "One piece", "Layout and parts: One piece"),
    ("The top part", "口", "日", "The top part: 日"),
    ("The bottom part", "口", "日", "The bottom part: 日"),
    ("Variant form of", "林", "木", "Variant form of: 木"),
    ("Note", "Mine.", "Theirs.", "Note: Theirs."),
  )

  is_the_same = each(true, false)
  (first, second) = open_two_forms('森')
  first.type(field, if is_the_same { theirs } else { hers })
  second.type(field, theirs)
  for tab in [first, second] { tab.focus("Character") }
  second.click("Save")
  typed = first.value(field)
  first.click("Save")
  expect first.has_text(css("form .alert"), out_of_date) and first.value(field) == typed
  expect first.texts(css("form .alert li")).join("; ") == if is_the_same { "" } else { shown }
}

test "a second refusal still shows a clash that stands, with what's saved now" {
  (first, second) = open_two_forms('森')
  type_and_save(second, "Note", "Seen in chapter 3.")
  first.type("Note", "Mine.")
  type_and_save(first, "Meaning", "grove")
  second.click("Edit this entry")
  type_and_save(second, "Meaning", "deep woods")
  first.click("Save")
  expect first.texts(css("form .alert li")) == ["Meaning: deep woods", "Note: Seen in chapter 3."]
  second.click("Edit this entry")
  type_and_save(second, "Note", "Seen in chapter 4.")
  type_and_save(first, "Meaning", "deep woods")
  expect first.texts(css("form .alert li")) == ["Note: Seen in chapter 4."]
  expect saved_layout_and_note(first, '森').1 == "Seen in chapter 4."
}

test "a space at the end of a field is no change, and a tick follows the other tab's" {
  only_a_part = "Only a part, so never a candidate"
  (first, second) = open_two_forms('森')
  first.type("Meaning", "forest ")
  first.type("Note", "Mine.")
  second.click(only_a_part)
  type_and_save(second, "Meaning", "deep woods")
  first.click("Save")
  expect first.texts(css("form .alert")) == [out_of_date]
  expect first.value("Meaning") == "deep woods" and first.is_checked(only_a_part)
  first.click("Save")
  saved = saved_set(first).entry('森') else panic("森 wasn't deleted")
  expect saved.gloss.meaning == "deep woods" and saved.gloss.note == "Mine."
  expect saved.shape.is_only_a_part
}

test "a clash over the layout and parts is shown until she has saved over it" {
  (first, second) = open_two_forms('森')
  first.type("Layout", "Side by side")
  type_and_save(second, "The top part", "口")
  first.click("Save")
  expect first.texts(css("form .alert li")) == ["Layout and parts: One over another, 口 林"]
  second.click("Edit this entry")
  type_and_save(second, "Note", "Later.")
  first.click("Save")
  expect first.texts(css("form .alert li")) == ["Layout and parts: One over another, 口 林"]
  expect saved_layout_and_note(first, '森') == ("stack 口林", "Later.")
  first.click("Save")
  expect saved_layout_and_note(first, '森') == ("beside 木林", "Later.")
}
