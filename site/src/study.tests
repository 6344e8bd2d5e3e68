import test_tabs { css, open_tab }
import ./reader { FullFonts, glyphs_in, part_cards, pin_all }
import ./spare_font/install { Fonts }

with test_tabs, Fonts = FullFonts {}

test "an empty list says how to fill it" {
  tab = open_tab("/?screen=study")
  expect tab.count(css(".cards li")) == 0
  expect tab.is_visible("Each part that you pin lands here, and stays after you clear the pins.")
}

test "pins build the list, once each, and it outlasts them and a reload" {
  tab = open_tab("/")
  tab.click("Pin 木 on the left")
  tab.click("Pin 木 on the right")
  tab.click("Pin 鬼")
  tab.click("Pin 3: Bottom")
  tab.click(css(".candidates a"))
  tab.click("Keep for study")
  tab.click("Clear pins")
  tab.click("Study list")
  tab.reload()
  expect tab.texts(css("nav .badge")) == ["3"]
  expect glyphs_in(tab, ".kept") == "魔" and glyphs_in(tab, ".parts") == "鬼木"
  expect tab.texts(css(".clues"))
    == ["Found from 木 on the left, 木 on the right, 鬼 at the bottom"]
  tab.click("Pin 鬼 at the bottom")
  expect tab.texts(css("h1")) == ["鬼"] and glyphs_in(tab, ".candidates") == "魅魔"
}

test "pins that don't lead to a character aren't said to have found it" {
  tab = open_tab("/")
  tab.click("Pin 口")
  tab.click("Keep for study")
  tab.click("Study list")
  expect glyphs_in(tab, ".kept") == "林" and tab.count(css(".clues")) == 0
}

test "a removal can be undone, and touches only its own card" {
  tab = open_tab("/")
  tab.click("Pin this shape")
  tab.click("Keep for study")
  tab.click("Study list")
  tab.click("Remove the character 林")
  expect glyphs_in(tab, ".kept") == "" and glyphs_in(tab, ".parts") == "林"
  tab.click("Undo")
  expect tab.texts(css(".clues")) == ["Found from 林"]
  tab.click("Remove the part 林")
  expect glyphs_in(tab, ".kept") == "林" and glyphs_in(tab, ".parts") == ""
  tab.click("Undo")
  expect glyphs_in(tab, ".parts") == "林"
}

test "a character that's dropped from its own page comes back with the pins that found it" {
  tab = open_tab("/")
  pin_all(tab, "木木")
  tab.click(css(".candidates a[title=forest]"))
  tab.click("Keep for study")
  tab.click("Clear pins")
  tab.click("Kept for study")
  expect tab.is_visible("Keep for study") and tab.is_visible("森 is off your study list.")
  tab.click("Undo")
  tab.click("Study list")
  expect tab.texts(css(".clues")) == ["Found from 木, 木"]
}

test "covered answers are shown one at a time, and can be covered again" {
  tab = open_tab("/")
  tab.click("Pin 口")
  tab.click("Keep for study")
  tab.click("Study list")
  tab.click("Cover the answers")
  expect tab.count(css(".name")) == 0
  tab.click("Show 林")
  expect tab.texts(css(".name")) == ["woods"]
  tab.click("Cover the answers")
  expect tab.texts(css(".name")) == ["woods", "mouth"]
  tab.click("Cover the answers")
  expect tab.count(css(".name")) == 0
}

test "Undo brings a part back with the position that it was pinned in" {
  tab = open_tab("/")
  tab.click("Pin 木 on the left")
  tab.click("Study list")
  tab.click("Remove the part 木")
  tab.click("Undo")
  expect tab.texts(css(".parts .answer button")) == ["Pin 木 on the left"]
}

test "a card keeps its position until another is chosen" {
  tab = open_tab("/?at=木")
  tab.click("Pin this shape")
  expect part_cards(tab) == ["Pin 木 anywhere"]
  tab.click("Pin 1: Left")
  tab.click("Pin 1: one more")
  expect tab.texts(css(".phrase")) == ["tree on the left", "tree anywhere"]
  expect part_cards(tab) == ["Pin 木 on the left"]
  tab.click("Clear pins")
  tab.click("Pin this shape")
  tab.reload()
  expect part_cards(tab) == ["Pin 木 on the left"]
  tab.click("Pin 1: Top")
  expect part_cards(tab) == ["Pin 木 at the top"]
  tab.click("Pin 1: Anywhere")
  expect part_cards(tab) == ["Pin 木 anywhere"]
}

test "no way of pinning without a position wipes the card's, even from another tab" {
  (first, second) = (open_tab("/"), open_tab("/?at=本"))
  first.click("Pin 木 on the right")
  first.click("Clear pins")
  second.click("Pin 木")
  second.click("Pin 木 anywhere")
  expect second.texts(css(".phrase")) == ["tree anywhere", "tree anywhere"]
  expect part_cards(first) == ["Pin 木 on the right"]
}

test "Anywhere sets the card even on a pin that has no position already" {
  tab = open_tab("/")
  tab.click("Pin 木 on the left")
  tab.click("Pin 1: one more")
  tab.click("Pin 2: Anywhere")
  expect part_cards(tab) == ["Pin 木 anywhere"]
}

test "turning off linked forms, or allowing any position, doesn't move a card" {
  tab = open_tab("/?at=炎")
  tab.click("Pin 火 at the top")
  tab.click("Pin 火 at the bottom")
  tab.click("Pin 1: one more")
  for row in [1, 3] {
    tab.click(css(".pins li:nth-child({row}) input"))
    expect not tab.is_checked(css(".pins li:nth-child({row}) input"))
    expect part_cards(tab) == ["Pin 火 at the bottom"]
  }

  tab.click("Pin 3: take out")
  tab.click("Pin 1: Left")
  tab.click("Pin 2: Left")
  tab.click("Allow any position (3)")
  expect part_cards(tab) == ["Pin 火 on the left"]
}

test "a study list that can't be read isn't passed off as an empty one" {
  tab = open_tab("/?screen=study")
  tab.store(:local, "notebook", `{"pins":[],"parts":[["木","sideways"]],"kept":[["森",[]]]}`)
  tab.reload()
  expect tab.texts(css("main .alert"))
    == ["Your saved study list couldn't be read. Pinning or keeping anything starts a new one."]
}
