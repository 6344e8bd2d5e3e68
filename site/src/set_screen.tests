import test_tabs { BrowserTab, css, open_tab }
import ./reader { FullFonts, glyphs_in, open_file, open_with, size_shown, type_and_save, undo }
import ./set_file { write_set }
import ./spare_font/install { Fonts }
import ./starter { starter_set }

with test_tabs, Fonts = FullFonts {}

const small_set = "木 |  | tree\n*⺍ |  |  |  | 木\n林 | beside 木木 | woods | RIN\n"

test "a file replaces the set once that's confirmed, and downloads as it was" {
  tab = open_tab("/?screen=set")
  expect tab.is_disabled("Reset")
  open_file(tab, small_set)
  tab.click("Cancel")
  expect size_shown(tab) == "520 characters and 66 other parts"
  open_file(tab, small_set)
  tab.click("Use the file")
  expect size_shown(tab) == "2 characters and 1 other part" and glyphs_in(tab, "tbody") == "林⺍木"
  expect tab.texts(css("tbody .shapes")) == ["木 木", "", "", "木", "", ""]
  tab.click("Download")
  expect tab.downloads()[0].body.ends_with(small_set)
  tab.click("Edit 林")
  expect tab.value("Readings") == "RIN"
}

test "a faulty file changes nothing, and the fault is named" {
  tab = open_tab("/?screen=set")
  open_file(tab, "木\n林 | beside 木")
  expect tab.is_visible("Nothing was changed. Line 2 isn't like this one: 林 | beside 木木 | woods")
  open_file(tab, "")
  expect tab.is_visible("Nothing was changed. That isn't a UTF-8 text with entries in it.")
  expect tab.stored(:local, "characters") is none
}

test "a file with a loop is refused as a loop, for a character that's in it" {
  (build, in_the_loop) = each(("overlay 木一", "木"), ("stack 森口", "木林森"))
  tab = open_tab("/?screen=set")
  open_file(tab, write_set(starter_set()).replace("\n木 |  |", "\n木 | {build} |"))
  expect in_the_loop.chars.any(glyph => {
    tab.is_visible("Nothing was changed. {glyph} would be inside itself.")
  })

  expect tab.count(css("dialog")) == 0 and tab.stored(:local, "characters") is none
}

test "a reset brings back the starter set, and leaves the study list" {
  tab = open_tab("/")
  tab.click("Keep for study")
  tab.click("Edit the set")
  open_file(tab, small_set)
  tab.click("Use the file")
  tab.click("Reset")
  tab.click("Go back")
  tab.reload()
  expect size_shown(tab) == "520 characters and 66 other parts" and tab.is_disabled("Reset")
  expect tab.count(css(".alert")) == 0 and tab.texts(css("nav .badge")) == ["1"]
}

test "a saved set that leaves 鬼 whole stays so, through an edit, until it's reset" {
  tab = open_tab("/?at=鬼")
  tab.store(:local, "characters", "田\n儿\n厶\n鬼 | | ogre")
  tab.reload()
  tab.click("Edit this entry")
  type_and_save(tab, "Readings", "KI")
  expect tab.texts(css(".readings")) == ["KI"] and glyphs_in(tab, ".branches") == ""
  tab.click("Edit the set")
  expect size_shown(tab) == "4 characters and 0 other parts"
  tab.click("Reset")
  tab.click("Go back")
  tab.click("Explore")
  expect glyphs_in(tab, ".branches") == "田儿厶"
}

test "a reset that's canceled or dismissed keeps the edits" {
  tab = open_tab("/?screen=set")
  open_file(tab, small_set)
  tab.click("Use the file")
  tab.click("Reset")
  tab.click("Cancel")
  tab.click("Reset")
  expect tab.is_visible(
    "Any edits that you haven't downloaded will be lost. Your study list stays."
  )
  tab.press("escape")
  tab.reload()
  expect size_shown(tab) == "2 characters and 1 other part"
}

test "a saved set that's damaged can be reset, and a copy of it is kept" {
  tab = open_with("林 | beside 木木")
  expect tab.count(css(".alert")) == 1
  tab.click("Reset")
  tab.click("Go back")
  expect tab.count(css(".alert")) == 0
  tab.reload()
  expect tab.count(css(".alert")) == 0 and tab.is_disabled("Reset")
  expect tab.stored(:local, "characters.unread") == "林 | beside 木木"
}

test "an ordinary edit doesn't replace a damaged set, and Download gives its text to mend" {
  tab = open_with("木 || my tree\n林 | beside 木")
  tab.click("Edit 交")
  type_and_save(tab, "Note", "A new note.")
  expect tab.stored(:local, "characters") == "木 || my tree\n林 | beside 木"
  expect tab.texts(css("form .alert")) == [
    "That would replace your saved set, which couldn't be read. Download it to mend it, or Reset.",
  ]
  tab.click("Cancel")
  tab.click("Download")
  open_file(tab, tab.downloads()[0].body.utf8_lossy() + "木")
  tab.click("Use the file")
  expect tab.texts(css("tbody td", text: "my tree")) == ["my tree"]
    and tab.count(css(".alert")) == 0
}

// Each way to write the set, stopping short of a yes. A deletion has just been made, for Undo.
type Attempt = add | change | delete | undo | open_a_file | reset

fn attempt(tab: BrowserTab, way: Attempt) {
  match way {
    :add => {
      tab.click("Add a character")
      tab.type("Character", "凸")
      type_and_save(tab, "Layout", "One piece")
    }
    :change | :delete => {
      tab.click("Edit 転")
      tab.click(if way == :change { "Save" } else { "Delete" })
    }
    :undo => tab.click("Undo")
    :open_a_file => open_file(tab, small_set)
    :reset => tab.click("Reset")
  }
}

test "until she says yes, a saved set that can't be read stays as it is, and can be downloaded" {
  set_time_limit(2m)
  damaged = each("木 || mine\n林 | beside 木", "林 | beside 木木 | mine")
  tab = open_tab("/?screen=set")
  tab.click("Add a character")
  tab.type("Character", "凹")
  type_and_save(tab, "Layout", "One piece")
  tab.click("Edit 凹")
  tab.click("Delete")
  tab.store(:local, "characters", damaged)
  attempt(tab, each(Attempt.all))
  if tab.count(css("dialog")) > 0 { tab.click("Cancel") }
  expect tab.stored(:local, "characters") == damaged
  tab.click("Download")
  expect tab.downloads()[0].body == damaged
}

fn soil_and_warrior(rest_of_line: Str) -> Text {
  "土 | | soil\n士 | | warrior{rest_of_line}\n口 | | mouth\n吉 | stack 士口 | luck"
}

fn suggestions_with(tab: BrowserTab, file: Str) -> List<Text> {
  open_file(tab, file)
  tab.click("Use the file")
  tab.click("Explore")
  suggestions = tab.texts(css(".suggestion > *, .near-misses .kanji"))
  tab.click("Edit the set")
  suggestions
}

test "a file's pairs give near misses and outlast a download, and one with a missing shape is refused" {
  tab = open_tab("/?at=寺")
  tab.click("Pin 土 at the top")
  tab.click("Edit the set")
  both: List<Text> = ["Try 士 for 土", "1 new", "吉", "Allow 土 anywhere", "1 new", "土"]
  expect suggestions_with(tab, soil_and_warrior(" | | | | 土")) == both
  tab.click("Download")
  expect suggestions_with(tab, soil_and_warrior("")) == both[3..]
  expect suggestions_with(tab, tab.downloads()[0].body.utf8_lossy()) == both
  open_file(tab, soil_and_warrior(" | | | | 工"))
  expect tab.is_visible(
    "Nothing was changed. 士 is paired with 工, which isn't in the set. Add that first."
  )
}
