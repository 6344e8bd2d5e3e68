import test_tabs { BrowserTab, css, open_tab, wait }
import ./reader {
  FullFonts, add_entry, fill_in, glyphs_in, open_form, open_two_forms, pair_with, type_and_save,
}
import ./set_file { read_set }
import ./spare_font/install { Fonts }

with test_tabs, Fonts = FullFonts {}

test "a new character is found by its parts, and outlasts a reload" {
  tab = open_tab("/?at=杏")
  tab.click("Add it to the set")
  fill_in(tab, "One over another", [("top", "tree")])
  tab.press("enter")
  tab.type("The bottom part", "口")
  type_and_save(tab, "Meaning", "apricot")
  tab.reload()
  expect tab.texts(css(".meaning")) == ["apricot"] and glyphs_in(tab, ".step-in") == "木口"
  tab.click("Pin 木 at the top")
  tab.click("Pin 口 at the bottom")
  expect glyphs_in(tab, ".candidates") == "杏"
}

test "a mistake is explained, and what was typed stays" {
  tab = open_tab("/?at=杏")
  tab.click("Add it to the set")
  tab.click("Save")
  expect tab.texts(css("form .alert")) == ["Choose one character for the left part."]
  fill_in(tab, "One over another", [("top", "木"), ("bottom", "凸")])
  type_and_save(tab, "Meaning", "my own")
  expect tab.texts(css("form .alert")) == ["杏 needs 凸, which isn't in the set. Add that first."]
  tab.type("The bottom part", "口")
  type_and_save(tab, "Character", "森")
  expect tab.texts(css("form .alert")) == ["森 is in the set already."]
    and tab.value("Meaning") == "my own"
  tab.click("Cancel")
  tab.click("Add it to the set")
  expect tab.value("Meaning") == "" and tab.stored(:local, "characters") is none
}

test "a character can't be put inside itself, or deleted while it's used" {
  tab = open_tab("/?at=木")
  tab.click("Edit this entry")
  fill_in(tab, "One over another", [("top", "森"), ("bottom", "口")])
  type_and_save(tab, "Note", "")
  expect tab.texts(css("form .alert")) == ["木 would be inside itself."]
  tab.click("Delete")
  expect tab.texts(css("form .alert")) == ["木 can't be deleted while 禾 uses it."]
}

test "lookalikes match each other only once they've been linked" {
  tab = open_tab("/?at=冫")
  tab.click("Pin this shape")
  expect glyphs_in(tab, ".candidates") == "次姿凍盗資"
  tab.click("Edit this entry")
  tab.type("Variant form of", "氷")
  type_and_save(tab, "Note", "Ice.")
  expect glyphs_in(tab, ".candidates") == "氷次姿凍盗資"
}

test "a deleted character leaves its pin and its card harmless, and Undo brings it back" {
  tab = open_tab("/?at=森")
  tab.click("Pin this shape")
  tab.click("Edit this entry")
  tab.click("Delete")
  expect tab.texts(css("h1")) == ["森 isn't in this set"]
    and tab.texts(css(".count")) == ["0 candidates"]
  tab.click("Study list")
  expect tab.is_visible("This is no longer in the set.")
  tab.click("Undo")
  expect tab.texts(css(".name")) == ["forest"]
}

test "two tabs that edit at once both keep their work" {
  (first, second) = (open_tab("/?at=杏"), open_tab("/?at=呆"))
  first.click("Add it to the set")
  second.click("Add it to the set")
  fill_in(first, "One over another", [("top", "木"), ("bottom", "口")])
  fill_in(second, "One over another", [("top", "口"), ("bottom", "木")])
  for tab in [first, second] { type_and_save(tab, "Meaning", "my own") }
  second.visit("/?screen=set")
  expect glyphs_in(second, "tbody").starts_with("呆杏")
  expect second.texts(css("hgroup p"))
    == ["522 characters and 66 other parts. Your changes stay in this browser."]
}

test "a saved set that's damaged gives way to the starter, and says so" {
  tab = open_tab("/")
  tab.store(:local, "characters", "林 | beside 木木")
  tab.reload()
  expect tab.is_visible("Your saved set couldn't be read, so this is the starter set.")
  expect tab.texts(css(".meaning")) == ["woods"]
}

test "a deletion keeps the edits that came before it" {
  tab = open_tab("/")
  add_entry(tab, '杏', "One over another", [("top", "木"), ("bottom", "口")], meaning: "my own")
  open_form(tab, '森')
  tab.click("Delete")
  tab.reload()
  expect tab.texts(css("h1")) == ["森 isn't in this set"]
  tab.visit("/?at=杏")
  expect tab.texts(css(".meaning")) == ["my own"]
}

test "a late Undo doesn't replace what another tab has added since" {
  (first, second) = (open_tab("/?at=森"), open_tab("/?at=森"))
  first.click("Edit this entry")
  first.click("Delete")
  second.click("Add it to the set")
  fill_in(second, "One over another", [("top", "木"), ("bottom", "林")])
  type_and_save(second, "Meaning", "my own")
  first.click("Undo")
  expect first.is_visible("森 is in the set already.")
    and first.texts(css(".meaning")) == ["my own"]
}

const out_of_date = "森 was changed or deleted since you opened it. Look it over, and try again."

test "a form that was left open doesn't undo what another tab has saved since" {
  (first, second) = open_two_forms('森')
  type_and_save(second, "Note", "Seen in chapter 3.")
  type_and_save(first, "Meaning", "deep woods")
  expect second.texts(css(".note")) == ["Seen in chapter 3."]
  expect first.texts(css("form .alert")) == [out_of_date]
  expect first.value("Note") == "Seen in chapter 3." and first.value("Meaning") == "deep woods"
  first.click("Save")
  expect second.texts(css(".meaning, .note")) == ["deep woods", "Seen in chapter 3."]
}

test "a form that was left open doesn't delete what she hasn't seen, and Undo brings all of it back" {
  (first, second) = open_two_forms('森')
  type_and_save(second, "Note", "Seen in chapter 3.")
  first.click("Delete")
  expect second.texts(css(".note")) == ["Seen in chapter 3."]
  first.click("Delete")
  expect second.texts(css("h1")) == ["森 isn't in this set"]
  first.click("Undo")
  expect second.texts(css(".note")) == ["Seen in chapter 3."]
}

test "a form that was left open says so before it brings back a deleted character" {
  (first, second) = open_two_forms('森')
  type_and_save(second, "Note", "Seen in chapter 3.")
  second.click("Edit this entry")
  second.click("Delete")
  first.click("Save")
  expect second.texts(css("h1")) == ["森 isn't in this set"]
  expect first.texts(css("form h2, form .alert")) == ["Add a character", out_of_date]
  first.click("Save")
  expect second.texts(css(".meaning")) == ["forest"]
}

// The entry as it's stored, as in ("stack 木林", "A note.").
fn saved_build_and_note(tab: BrowserTab, glyph: Char) -> (Text, Text) {
  entry = read_set(tab.stored(:local, "characters") else "").entry(glyph) else return ("", "")
  parts = entry.shape.parts.map(part => "{part}").join("")
  ("{entry.shape.layout.name} {parts}", entry.gloss.note)
}

test "two tabs that change different parts both keep their work" {
  (first, second) = open_two_forms('俺')
  first.type("The left part", "人")
  type_and_save(second, "The bottom right part", "申")
  first.click("Save")
  expect first.texts(css("form .alert")) == [out_of_date.replace("森", "俺")]
  expect ["left", "top right", "bottom right"].map(slot => first.value("The {slot} part"))
    == ["人", "大", "申"]
  first.click("Save")
  expect saved_build_and_note(first, '俺').0 == "two_right 人大申"
}

test "a part that she typed for a layout which she then left is no change" {
  (first, second) = open_two_forms('森')
  fill_in(first, "Three down", [("bottom", "木")])
  first.type("Layout", "One over another")
  first.type("Note", "Mine.")
  fill_in(second, "One over two", [("bottom left", "木"), ("bottom right", "木")])
  second.click("Save")
  first.click("Save")
  expect first.texts(css("form .alert")) == [out_of_date]
  first.click("Save")
  expect saved_build_and_note(first, '森') == ("two_below 木木木", "Mine.")
}

test "going back to the saved layout brings back its parts, as she left them" {
  (first, second) = open_two_forms('森')
  first.type("The top part", "口")
  fill_in(first, "Three down", [("middle", "日")])
  first.type("Layout", "One over another")
  expect ["top", "bottom"].map(slot => first.value("The {slot} part")) == ["口", "林"]
  type_and_save(second, "The bottom part", "木")
  first.click("Save")
  expect first.texts(css("form .alert")) == [out_of_date]
  first.click("Save")
  expect saved_build_and_note(first, '森').0 == "stack 口木"
}

test "going back to the saved layout doesn't bring back a part that another tab has replaced" {
  (first, second) = open_two_forms('森')
  first.type("Layout", "Side by side")
  type_and_save(second, "The top part", "口")
  first.click("Save")
  type_and_save(first, "Layout", "One over another")
  expect saved_build_and_note(first, '森').0 == "stack 口林"
}

test "where both tabs changed a field, the refusal shows what her next Save would replace" {
  (first, second) = open_two_forms('森')
  first.type("The bottom part", "木")
  first.type("Note", "Mine.")
  fill_in(second, "One over two", [("bottom left", "木"), ("bottom right", "木")])
  type_and_save(second, "Note", "Seen in chapter 3.")
  first.click("Save")
  expect saved_build_and_note(first, '森') == ("two_below 木木木", "Seen in chapter 3.")
  expect first.texts(css("form .alert li"))
    == ["Layout and parts: One over two, 木 木 木", "Note: Seen in chapter 3."]
  expect ["The top part", "The bottom part", "Note"].map(field => first.value(field))
    == ["木", "木", "Mine."]
  first.click("Save")
  expect saved_build_and_note(first, '森') == ("stack 木木", "Mine.")
}

test "whichever field both tabs change, she's shown it, unless they changed it to the same thing" {
  set_time_limit(2m)
  (field, hers, theirs, shown) = each(
    ("Meaning", "grove", "", "Meaning: (empty)"),
    ("Readings", "mori", "SHIN", "Readings: SHIN"),
    ("Layout", "Side by side", "One piece", "Layout and parts: One piece"),
    ("The top part", "口", "日", "The top part: 日"),
    ("The bottom part", "口", "日", "The bottom part: 日"),
    ("Variant form of", "林", "木", "Variant form of: 木"),
    ("Note", "Mine.", "Theirs.", "Note: Theirs."),
  )

  is_the_same = each(true, false)
  (first, second) = open_two_forms('森')
  first.type(field, if is_the_same { theirs } else { hers })
  second.type(field, theirs)
  for tab in [first, second] { tab.focus("Character") }
  second.click("Save")
  typed = first.value(field)
  first.click("Save")
  expect first.has_text(css("form .alert"), out_of_date) and first.value(field) == typed
  expect first.texts(css("form .alert li")).join("; ") == if is_the_same { "" } else { shown }
}

test "a second refusal still shows a clash that stands, with what's saved now" {
  (first, second) = open_two_forms('森')
  type_and_save(second, "Note", "Seen in chapter 3.")
  first.type("Note", "Mine.")
  type_and_save(first, "Meaning", "grove")
  second.click("Edit this entry")
  type_and_save(second, "Meaning", "deep woods")
  first.click("Save")
  expect first.texts(css("form .alert li")) == ["Meaning: deep woods", "Note: Seen in chapter 3."]
  second.click("Edit this entry")
  type_and_save(second, "Note", "Seen in chapter 4.")
  type_and_save(first, "Meaning", "deep woods")
  expect first.texts(css("form .alert li")) == ["Note: Seen in chapter 4."]
  expect saved_build_and_note(first, '森').1 == "Seen in chapter 4."
}

test "an entry is said to be saved only if it was" {
  tab = open_tab("/?at=森")
  tab.set_storage_full(true)
  tab.click("Edit this entry")
  type_and_save(tab, "Meaning", "deep woods")
  expect not tab.is_visible("森 is saved.")
  tab.set_storage_full(false)
  tab.click("Edit this entry")
  tab.click("Save")
  expect tab.is_visible("森 is saved.")
  tab.reload()
  expect tab.texts(css(".meaning")) == ["deep woods"]
}

test "Escape in a part's field doesn't throw away the whole form" {
  tab = open_tab("/?at=杏")
  tab.click("Add it to the set")
  tab.type("Meaning", "apricot")
  tab.type("The left part", "treee")
  tab.press("escape")
  tab.click("Keep editing")
  expect tab.value("Meaning") == "apricot" and tab.value("The left part") == "treee"
}

const changes: List<(Str, Str)> = [
  ("Meaning", "deep woods"),
  ("Readings", "SHIN"),
  ("Layout", "Side by side"),
  ("The top part", "口"),
  ("Variant form of", "林"),
  ("Note", "A note."),
]

test "whatever she has changed, however often she presses Escape, it goes only after a yes" {
  set_time_limit(2m)
  (field, text) = each(changes)
  tab = open_tab("/?at=森")
  tab.click("Edit this entry")
  tab.type(field, text)
  typed = tab.value(field)
  tab.focus("Character")
  for _ in 0..4 { tab.press("escape") }
  expect tab.value(field) == typed
  tab.press("escape")
  tab.click("Throw it away")
  expect tab.count(css("dialog")) == 0 and tab.stored(:local, "characters") is none
}

test "Escape closes a form that she hasn't changed" {
  tab = open_tab("/")
  tab.click("Edit this entry")
  tab.press("escape")
  expect tab.count(css("dialog")) == 0
}

// Deletes 森, 林 and 木 in turn, so that there's an Undo for each.
fn delete_a_forest() -> BrowserTab {
  tab = open_tab("/?screen=set")
  tab.store(:local, "characters", "口\n木\n林 | beside 木木\n森 | stack 木林")
  for glyph in "森林木".chars {
    tab.click("Edit {glyph}")
    tab.click("Delete")
  }

  tab
}

// The newest toast is the first, counting from 1.
fn undo(tab: BrowserTab, toast: Int) {
  tab.click(css("[data-kind]:nth-of-type({toast}) button", text: "Undo"))
}

test "an Undo that comes too soon can be tried again" {
  tab = delete_a_forest()
  undo(tab, 2)
  expect tab.is_visible("林 needs 木, which isn't in the set. Add that first.")
  expect tab.count("Undo") == 3
}

test "in whatever order she starts to undo deletions, she can get everything back" {
  set_time_limit(2m)
  tab = delete_a_forest()
  undo(tab, each(1, 2, 3))
  undo(tab, each(1, 2))
  for _ in 0..6 {
    if tab.count("Undo") > 0 { undo(tab, tab.count("Undo")) }
  }

  expect glyphs_in(tab, "tbody") == "森林木口" and tab.count("Undo") == 0
}

const partners_field = "Easily mistaken for"

// In this set, 土 is paired with 士 and 干.
fn open_form_of_soil() -> BrowserTab {
  tab = open_tab("/?screen=set")
  tab.store(:local, "characters", "土 |||||| 士干\n士\n干\n工 || craft\n王")
  tab.click("Edit 土")
  tab
}

fn partners_in_form(tab: BrowserTab) -> Text { glyphs_in(tab, ".partners-field") }

fn saved_partners(tab: BrowserTab, glyph: Char) -> List<Char> {
  read_set(tab.stored(:local, "characters") else "").partners_in_order(glyph)
}

test "a pair is added by lookup in one shape's form, and removed in the other's" {
  tab = open_form_of_soil()
  pair_with(tab, "craft")
  expect partners_in_form(tab) == "士干工"
  tab.click("Save")
  tab.click("Edit 工")
  expect partners_in_form(tab) == "土"
  tab.click("Remove: 土")
  tab.click("Save")
  expect saved_partners(tab, '土') == ['士', '干']
}

test "a partner that's left in the field is refused if it's wrong, and never dropped" {
  set_time_limit(2m)
  (typed, message) = each(
    ("土", "土 can't be paired with itself."),
    ("龍", "土 is paired with 龍, which isn't in the set. Add that first."),
    ("dragon", "Choose one character for each shape that it's easily mistaken for."),
  )
  tab = open_form_of_soil()
  tab.type(partners_field, typed)
  tab.focus("Note")
  tab.click("Save")
  expect tab.texts(css("form .alert")) == [message] and saved_partners(tab, '土') == ['士', '干']
}

test "Escape asks before it throws away a change to the pairs, or one that's half typed" {
  tab = open_form_of_soil()
  if each(true, false) { tab.click("Remove: 士") } else { tab.type(partners_field, "drag") }
  tab.press("escape")
  expect tab.is_visible("Keep editing")
}

test "a form that catches up keeps each tab's changes to the pairs" {
  (first, second) = (open_form_of_soil(), open_tab("/?screen=set"))
  pair_with(first, "王")
  first.click("Remove: 干")
  second.click("Edit 士")
  second.click("Remove: 土")
  second.click("Save")
  second.click("Edit 工")
  pair_with(second, "土")
  second.click("Save")
  first.click("Save")
  expect saved_partners(first, '土') == ['干', '工'] and partners_in_form(first) == "工王"
  first.click("Save")
  expect saved_partners(first, '土') == ['工', '王']
}

test "a form that brings back a deleted shape doesn't bring back a pair that another tab removed" {
  (first, second) = (open_form_of_soil(), open_tab("/?screen=set"))
  pair_with(first, "王")
  second.click("Edit 士")
  second.click("Remove: 土")
  second.click("Save")
  second.click("Edit 土")
  second.click("Delete")
  first.click("Save")
  first.click("Save")
  expect saved_partners(first, '土') == ['王']
}

test "when both shapes of a pair are deleted, Undo in the wrong order doesn't lose the pair" {
  tab = open_form_of_soil()
  tab.click("Delete")
  tab.click("Edit 士")
  tab.click("Delete")
  undo(tab, 2)
  expect tab.is_visible("土 is paired with 士, which isn't in the set. Add that first.")
  undo(tab, 2)
  undo(tab, 1)
  expect saved_partners(tab, '土') == ['干', '士']
}

const phone_height = 560

fn open_on_a_phone(address: Str) -> BrowserTab {
  tab = open_tab(address)
  tab.resize(390, phone_height)
  tab
}

// The dialog scrolls, and hides whatever is beyond its edges.
fn is_refusal_in_view(tab: BrowserTab) -> Bool {
  wait(1s)
  (refusal, frame) = (tab.bounding_box(css("form .alert")), tab.bounding_box(css("dialog")))
  max(frame.y, 0.0) <= refusal.y
    and refusal.y + refusal.height <= min(frame.y + frame.height, F64(phone_height))
    and not tab.overflows_horizontally(css("dialog"))
}

test "on a phone, a refusal comes into view each time that she presses Enter" {
  set_time_limit(2m)
  tab = open_on_a_phone("/?screen=set")
  tab.click("Add a character")
  tab.type("Character", "杏")
  tab.type("Meaning", "apricot")
  tab.press("enter")
  expect tab.texts(css("form .alert")) == ["Choose one character for the left part."]
  expect is_refusal_in_view(tab)
  tab.scroll_by(css("dialog"), 0.0, -1000.0)
  expect not is_refusal_in_view(tab)
  tab.press("enter")
  expect is_refusal_in_view(tab)
}

test "on a phone, a refusal isn't left behind a toast" {
  set_time_limit(2m)
  tab = open_on_a_phone("/?at=森")
  tab.click("Edit this entry")
  tab.click("Delete")
  tab.click("Add it to the set")
  tab.press_in("Meaning", "enter")
  expect is_refusal_in_view(tab)
  refusal = tab.bounding_box(css("form .alert"))
  expect refusal.y + refusal.height <= tab.bounding_box(css("[data-kind]")).y
}

type Obstacle = slip | loop_in_the_set | clash | deletion

test "on a phone, each kind of refusal comes into view, however the form was sent" {
  set_time_limit(2m)
  (first, second) = (open_on_a_phone("/?at=林"), open_tab("/?at=林"))
  first.store(:local, "characters", "木\n林 | beside 木木\n森 | stack 木林")
  for tab in [first, second] { tab.click("Edit this entry") }
  (obstacle, control) = each(
    (Obstacle.slip, "Save"),
    (Obstacle.slip, "Delete"),
    (Obstacle.loop_in_the_set, "Readings"),
    (Obstacle.clash, "Meaning"),
    (Obstacle.clash, "Save"),
    (Obstacle.deletion, "Delete"),
  )

  match obstacle {
    :slip => first.type("Note", "a | b")
    :loop_in_the_set => first.type("The left part", "森")
    :clash => {
      for field in ["Meaning", "Readings", "Note"] {
        first.type(field, "Mine.")
        second.paste(field, "Theirs".repeat(10))
      }

      second.click("Save")
    }
    :deletion => first.store(:local, "characters", "木")
  }

  if control is "Save" | "Delete" { first.click(control) } else { first.press_in(control, "enter") }
  expect is_refusal_in_view(first)
}

test "a double click or a held Enter doesn't replace what she has had no time to read" {
  set_time_limit(2m)
  (first, second) = open_two_forms('森')
  type_and_save(second, "Note", "Seen in chapter 3.")
  first.resize(390, phone_height)
  first.type("Note", "Mine.")
  if each(true, false) {
    first.scroll_by(css("dialog"), 0.0, 1000.0)
    first.double_click("Save")
  } else {
    first.key_down("enter")
    first.key_repeat("enter")
    first.key_up("enter")
  }

  expect second.texts(css(".note")) == ["Seen in chapter 3."] and is_refusal_in_view(first)
  first.click("Save")
  expect saved_build_and_note(first, '森').1 == "Mine."
}
