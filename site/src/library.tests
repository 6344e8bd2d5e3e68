// A saved set that can't be read is never lost without a yes.
import test_tabs { BrowserTab, css, open_tab }
import ./reader { FullFonts, open_file, open_with, type_and_save, undo }
import ./samples { small_set }
import ./spare_font/install { Fonts }

with test_tabs, Fonts = FullFonts {}

test "a saved set that's damaged gives way to the starter, and says so" {
  tab = open_tab("/")
  tab.store(:local, "characters", "林 | beside 木木")
  tab.reload()
  expect tab.is_visible("Your saved set couldn't be read, so this is the starter set.")
  expect tab.texts(css(".meaning")) == ["woods"]
}

test "a saved set that's damaged can be reset, and a copy of it is kept" {
  tab = open_with("林 | beside 木木")
  expect tab.count(css(".alert")) == 1
  tab.click("Reset")
  tab.click("Go back")
  expect tab.count(css(".alert")) == 0
  tab.reload()
  expect tab.count(css(".alert")) == 0 and tab.is_disabled("Reset")
  expect tab.stored(:local, "characters.unread") == "林 | beside 木木"
}

test "an ordinary edit doesn't replace a damaged set, and Download gives its text to mend" {
  tab = open_with("木 || my tree\n林 | beside 木")
  tab.click("Edit 交")
  type_and_save(tab, "Note", "A new note.")
  expect tab.stored(:local, "characters") == "木 || my tree\n林 | beside 木"
  expect tab.texts(css("form .alert")) == [
    "That would replace your saved set, which couldn't be read. Download it to mend it, or Reset.",
  ]
  tab.click("Cancel")
  tab.click("Download")
  open_file(tab, tab.downloads()[0].body.utf8_lossy() + "木")
  tab.click("Use the file")
  expect tab.texts(css("tbody td", text: "my tree")) == ["my tree"]
    and tab.count(css(".alert")) == 0
}

// Each way to write the set, stopping short of a yes. A deletion has just been made, for Undo.
type Attempt = add | change | delete | undo | open_a_file | reset

fn attempt(tab: BrowserTab, way: Attempt) {
  match way {
    :add => {
      tab.click("Add a character")
      tab.type("Character", "凸")
      type_and_save(tab, "Layout", "One piece")
    }
    :change | :delete => {
      tab.click("Edit 転")
      tab.click(if way == :change { "Save" } else { "Delete" })
    }
    :undo => tab.click("Undo")
    :open_a_file => open_file(tab, small_set)
    :reset => tab.click("Reset")
  }
}

test "until she says yes, a saved set that can't be read stays as it is, and can be downloaded" {
  set_time_limit(2m)
  damaged = each("木 || mine\n林 | beside 木", "林 | beside 木木 | mine")
  tab = open_tab("/?screen=set")
  tab.click("Add a character")
  tab.type("Character", "凹")
  type_and_save(tab, "Layout", "One piece")
  tab.click("Edit 凹")
  tab.click("Delete")
  tab.store(:local, "characters", damaged)
  attempt(tab, each(Attempt.all))
  if tab.count(css("dialog")) > 0 { tab.click("Cancel") }
  expect tab.stored(:local, "characters") == damaged
  tab.click("Download")
  expect tab.downloads()[0].body == damaged
}
