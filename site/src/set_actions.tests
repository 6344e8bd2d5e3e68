import test_tabs { BrowserTab, css, open_tab }
import ./reader {
  FullFonts, add_entry, fill_in, glyphs_in, open_file, open_form, open_with, pair_with, pin_all,
  size_shown, type_and_save,
}
import ./samples { first_starter_text, small_set }
import ./set_file { write_set }
import ./spare_font/install { Fonts }

with test_tabs, Fonts = FullFonts {}

// Opening a file, and Download.

test "a file replaces the set once that's confirmed, and downloads as it was" {
  tab = open_tab("/?screen=set")
  expect tab.is_disabled("Reset")
  open_file(tab, small_set)
  tab.click("Cancel")
  expect size_shown(tab) == "520 characters and 66 other parts"
  open_file(tab, small_set)
  tab.click("Use the file")
  expect size_shown(tab) == "2 characters and 1 other part" and glyphs_in(tab, "tbody") == "林⺍木"
  expect tab.texts(css("tbody .shapes")) == ["木 木", "", "", "木", "", ""]
  tab.click("Download")
  expect tab.downloads()[0].body.ends_with(small_set)
  tab.click("Edit 林")
  expect tab.value("Readings") == "RIN"
}

test "a faulty file changes nothing, and the fault is named" {
  tab = open_tab("/?screen=set")
  open_file(tab, "木\n林 | beside 木")
  expect tab.is_visible("Nothing was changed. Line 2 isn't like this one: 林 | beside 木木 | woods")
  open_file(tab, "")
  expect tab.is_visible("Nothing was changed. That isn't a UTF-8 text with entries in it.")
  expect tab.stored(:local, "characters") is none
}

test "a file with a loop is refused as a loop, for a character that's in it" {
  (layout_and_parts, in_the_loop) = each(("overlay 木一", "木"), ("stack 森口", "木林森"))
  tab = open_tab("/?screen=set")
  open_file(tab, write_set(starter_set()).replace("\n木 |  |", "\n木 | {layout_and_parts} |"))
  expect in_the_loop.chars.any(glyph => {
    tab.is_visible("Nothing was changed. {glyph} would be inside itself.")
  })

  expect tab.count(css("dialog")) == 0 and tab.stored(:local, "characters") is none
}

fn soil_and_warrior(rest_of_line: Str) -> Text {
  "土 | | soil\n士 | | warrior{rest_of_line}\n口 | | mouth\n吉 | stack 士口 | luck"
}

fn suggestions_with(tab: BrowserTab, file: Str) -> List<Text> {
  open_file(tab, file)
  tab.click("Use the file")
  tab.click("Explore")
  suggestions = tab.texts(css(".suggestion > *, .near-misses .kanji"))
  tab.click("Edit the set")
  suggestions
}

test "a file's pairs give near misses and outlast a download, and one with a missing shape is refused" {
  tab = open_tab("/?at=寺")
  tab.click("Pin 土 at the top")
  tab.click("Edit the set")
  both: List<Text> = ["Try 士 for 土", "1 new", "吉", "Allow 土 anywhere", "1 new", "土"]
  expect suggestions_with(tab, soil_and_warrior(" | | | | 土")) == both
  tab.click("Download")
  expect suggestions_with(tab, soil_and_warrior("")) == both[3..]
  expect suggestions_with(tab, tab.downloads()[0].body.utf8_lossy()) == both
  open_file(tab, soil_and_warrior(" | | | | 工"))
  expect tab.is_visible(
    "Nothing was changed. 士 is paired with 工, which isn't in the set. Add that first."
  )
}

// Reset.

test "a reset brings back the starter set, and leaves the study list" {
  tab = open_tab("/")
  tab.click("Keep for study")
  tab.click("Edit the set")
  open_file(tab, small_set)
  tab.click("Use the file")
  tab.click("Reset")
  tab.click("Go back")
  tab.reload()
  expect size_shown(tab) == "520 characters and 66 other parts" and tab.is_disabled("Reset")
  expect tab.count(css(".alert")) == 0 and tab.texts(css("nav .badge")) == ["1"]
}

test "a saved set that leaves 鬼 whole stays so, through an edit, until it's reset" {
  tab = open_tab("/?at=鬼")
  tab.store(:local, "characters", "田\n儿\n厶\n鬼 | | ogre")
  tab.reload()
  tab.click("Edit this entry")
  type_and_save(tab, "Readings", "KI")
  expect tab.texts(css(".readings")) == ["KI"] and glyphs_in(tab, ".branches") == ""
  tab.click("Edit the set")
  expect size_shown(tab) == "4 characters and 0 other parts"
  tab.click("Reset")
  tab.click("Go back")
  tab.click("Explore")
  expect glyphs_in(tab, ".branches") == "田儿厶"
}

test "a reset that's canceled or dismissed keeps the edits" {
  tab = open_tab("/?screen=set")
  open_file(tab, small_set)
  tab.click("Use the file")
  tab.click("Reset")
  tab.click("Cancel")
  tab.click("Reset")
  expect tab.is_visible(
    "Any edits that you haven't downloaded will be lost. Your study list stays."
  )
  tab.press("escape")
  tab.reload()
  expect size_shown(tab) == "2 characters and 1 other part"
}

// Update from the starter.

const button = "Update from the starter"

// Presses the button, and leaves its question open.
fn question(tab: BrowserTab) -> Text {
  tab.click("Edit the set")
  tab.click(button)
  tab.texts(css("dialog h2"))[0]
}

fn count_shown(tab: BrowserTab) -> Text {
  tab.click("Explore")
  tab.texts(css(".count"))[0]
}

fn downloaded_lines(tab: BrowserTab) -> List<Text> {
  tab.click("Edit the set")
  tab.click("Download")
  file = tab.downloads().last() else panic("Download gives a file")
  file.body.utf8_lossy().lines()[1..].map(line => Text(line))
}

test "with nothing saved there's nothing to update" {
  tab = open_tab("/?screen=set")
  expect size_shown(tab) == "520 characters and 66 other parts" and tab.is_disabled(button)
}

test "the first starter is brought up to date by a yes, and by nothing else" {
  set_time_limit(2m)
  tab = open_with(first_starter_text)
  pin_all(tab, "灬", places: ["Bottom"])
  expect count_shown(tab) == "10 candidates"
  expect question(tab) == "Add 19 entries, take 6 apart and add 15 pairs?"
  tab.click("Cancel")
  tab.click(button)
  tab.press("escape")
  expect count_shown(tab) == "10 candidates"
  expect tab.stored(:local, "characters") == first_starter_text

  _ = question(tab)
  tab.click("Update")
  expect tab.is_visible("The set is updated.") and tab.is_disabled(button)
  tab.reload()
  expect size_shown(tab) == "520 characters and 66 other parts" and tab.is_disabled(button)
  expect count_shown(tab) == "15 candidates" and glyphs_in(tab, ".candidates").contains("鳥")
  tab.visit("/?at=鳥")
  expect tab.has_text(css(".note"), "dots aren't fire")
  tab.click("Clear pins")
  pin_all(tab, "礻刀", places: ["Left"])
  expect tab.is_visible("Try 衤 for 礻")
}

test "her own edits leave nothing to update, and outlast an update of what she deleted" {
  set_time_limit(2m)
  tab = open_tab("/")
  open_form(tab, '木')
  type_and_save(tab, "Meaning", "wood")
  open_form(tab, '森')
  fill_in(tab, "One over two", [("bottom left", "木"), ("bottom right", "木")])
  tab.click("Save")
  add_entry(tab, '杏', "One over another", [("top", "木"), ("bottom", "口")])
  open_form(tab, '工')
  pair_with(tab, "土")
  tab.click("Save")
  edited = downloaded_lines(tab)
  expect tab.is_disabled(button)

  for glyph in "末笑".chars {
    open_form(tab, glyph)
    tab.click("Delete")
  }

  open_form(tab, '人')
  tab.click("Remove: 入")
  tab.click("Save")
  expect question(tab) == "Add 2 entries and add 2 pairs?"
  tab.click("Update")
  lines = downloaded_lines(tab)
  expect lines.sorted() == edited.sorted()
  expect lines.last_items(3).map(line => Text(line.cut(' ').0)) == ["杏", "末", "笑"]
  for line in [
    "木 |  | wood | MOKU, ki",
    "森 | two_below 木木木 | forest | SHIN, mori",
    "杏 | stack 木口",
    "工 |  | craft | KŌ |  |  | 土",
  ] {
    expect lines.has(line)
  }

  for (glyph, partner) in [('未', "末"), ('人', "入")] {
    tab.visit("/?at={glyph}")
    expect glyphs_in(tab, ".partners") == partner
  }
}

const four_lines = """
  木 | | wood
  林 | | grove | | | Seen on a sign.
  口 | | mouth
  杏 | stack 木口 | apricot
  """

test "a small file gains the whole starter after its own entries, and the notebook is left alone" {
  tab = open_tab("/?screen=set")
  open_file(tab, four_lines)
  tab.click("Use the file")
  tab.visit("/?at=杏")
  tab.click("Keep for study")
  pin_all(tab, "木木")
  expect count_shown(tab) == "0 candidates"
  notebook = tab.stored(:local, "notebook")
  expect question(tab) == "Add 583 entries, take 1 apart and add 15 pairs?"
  tab.click("Update")
  expect count_shown(tab) == "10 candidates" and tab.stored(:local, "notebook") == notebook
  tab.click("Study list")
  expect glyphs_in(tab, ".kept") == "杏"
  expect downloaded_lines(tab).first_items(5) == [
    "木 |  | wood",
    "林 | beside 木木 | grove |  |  | Seen on a sign.",
    "口 |  | mouth |  |  |  | 囗",
    "杏 | stack 木口 | apricot",
    "*亻 |  | standing person |  | 人 |  | 彳",
  ]
}

test "one entry, one breakdown or one pair is enough to offer an update" {
  (text, replacement, asked) = each(
    ("\n笑 | stack3", "\n# 笑 | stack3", "Add 1 entry?"),
    ("\n笑 | stack3 ⺮ノ大", "\n笑 |", "Take 1 apart?"),
    (
      "\n*广 |  | dotted cliff |  |  |  | 厂疒\n*厂 |  | cliff |  |  |  | 广",
      "\n*广\n*厂",
      "Add 1 pair?",
    ),
  )

  tab = open_with(write_set(starter_set()).replace(text, replacement))
  expect question(tab) == asked
  tab.click("Update")
  expect tab.is_disabled(button)
}

test "the question leaves out each count of zero" {
  questions = List.filled_by(7, index => {
    (added, taken_apart, paired) = ((index + 1) % 2, (index + 1) / 2 % 2, (index + 1) / 4)
    question_about(Update {
      added: List.filled(added, '木'),
      taken_apart: List.filled(taken_apart, '林'),
      pairs: Set.of(List.filled(paired, ('人', '入'))),
    })
  })

  expect questions == [
    "Add 1 entry?",
    "Take 1 apart?",
    "Add 1 entry and take 1 apart?",
    "Add 1 pair?",
    "Add 1 entry and add 1 pair?",
    "Take 1 apart and add 1 pair?",
    "Add 1 entry, take 1 apart and add 1 pair?",
  ]
}

test "an update that would break the set is refused before it asks, until she mends the clash" {
  clashing = "一\n林\n木 | overlay 林一"
  tab = open_with(clashing)
  tab.click(button)
  expect tab.is_visible(
    "Your breakdowns and the starter's clash, so nothing was changed. 林 would be inside itself."
  )
  expect tab.count(css("dialog")) == 0 and tab.stored(:local, "characters") == clashing
  tab.click("Edit 木")
  type_and_save(tab, "Layout", "One piece")
  expect question(tab) == "Add 583 entries, take 1 apart and add 15 pairs?"
}

test "a yes keeps what another tab wrote while the question was open" {
  (first, second) = (open_with(four_lines), open_tab("/"))
  _ = question(first)
  open_form(second, '林')
  type_and_save(second, "Note", "Seen twice.")
  first.click("Update")
  expect downloaded_lines(second)[1] == "林 | beside 木木 | grove |  |  | Seen twice."
  expect first.is_disabled(button) and second.is_disabled(button)
}

type Interruption = delete | swap_an_entry | update | reset

test "a yes changes nothing if another tab has changed what the question counted" {
  set_time_limit(2m)
  (first, second) = (open_with(four_lines), open_tab("/?screen=set"))
  _ = question(first)
  match each(Interruption.all) {
    :delete => {
      second.click("Edit 林")
      second.click("Delete")
    }
    // The counts are as they were, but not the entries behind them.
    :swap_an_entry => first.store(:local, "characters", four_lines.replace("口", "日"))
    :update => {
      second.click(button)
      second.click("Update")
    }
    :reset => {
      second.click("Reset")
      second.click("Go back")
    }
  }

  saved = first.stored(:local, "characters")
  first.click("Update")
  expect first.is_visible("Nothing was changed. Another tab has changed what there is to update.")
  expect first.stored(:local, "characters") == saved and not first.is_visible("The set is updated.")
}

test "a yes doesn't save over a set that another tab has damaged, or made to clash" {
  (written, reason) = each(
    ("林 | beside 木", "couldn't be read"),
    (four_lines.replace("木 | |", "木 | overlay 林口 |"), "林 would be inside itself."),
  )

  tab = open_with(four_lines)
  _ = question(tab)
  tab.store(:local, "characters", written)
  tab.click("Update")
  expect tab.has_text(css("[data-kind=error]"), reason)
    and tab.stored(:local, "characters") == written
}

test "a form that was open during an update takes in its parts and pairs, and doesn't undo them" {
  (first, second) = (open_with("未 | | not yet"), open_tab("/"))
  open_form(second, '未')
  second.type("Readings", "mada")
  _ = question(first)
  first.click("Update")
  second.click("Save")
  second.click("Save")
  expect second.texts(css(".readings")) == ["mada"] and glyphs_in(second, ".branches") == "木一"
  expect first.is_disabled(button)
}

test "an update that the browser won't save says so, and keeps edits that weren't saved either" {
  tab = open_with(four_lines)
  tab.set_storage_full(true)
  tab.click("Edit 木")
  type_and_save(tab, "Meaning", "timber")
  _ = question(tab)
  tab.click("Update")
  expect tab.is_visible("Your latest edits to the set aren't saved. Download it to keep them.")
  expect not tab.is_visible("The set is updated.")
  lines = downloaded_lines(tab)
  expect lines.size == 587 and lines[0] == "木 |  | timber"
}

test "the five buttons and the question fit a phone" {
  tab = open_with(four_lines)
  tab.resize(390, 800)
  for label in ["Download", "Open a file", button, "Reset", "Add a character"] {
    box = tab.bounding_box(css("main header .row > *", text: label))
    expect box.x >= 0.0 and box.x + box.width <= 390.0
  }

  expect not tab.overflows_horizontally(css("html"))
  tab.click(button)
  box = tab.bounding_box(css("dialog"))
  expect box.x >= 0.0
    and box.x + box.width <= 390.0
    and not tab.overflows_horizontally(css("dialog"))
}
