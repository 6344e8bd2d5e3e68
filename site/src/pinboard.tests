import test_tabs { css, open_tab }
import ./reader { FullFonts, glyphs_in }
import ./spare_font/install { Fonts }
import ./starter { starter_set }

with test_tabs, Fonts = FullFonts {}

test "two trees find only characters with two, and three find the forest" {
  tab = open_tab("/")
  tab.click("Pin 木")
  expect glyphs_in(tab, ".candidates").contains("休")
  tab.click("Pin 1: one more")
  expect glyphs_in(tab, ".candidates") == "林森麻禁摩歴暦梨磨魔"
  expect tab.texts(css(".count")) == ["10 candidates"] and tab.count(css(".pinboard .caution")) == 1
  expect tab.texts(css(".next-parts small")).first_items(2) == ["4", "2"]
  expect glyphs_in(tab, ".next-parts").starts_with("广厂")
  tab.click("Pin 木")
  expect glyphs_in(tab, ".candidates") == "森" and tab.texts(css(".count")) == ["1 candidate"]
  tab.click("Pin 3: take out")
  expect tab.texts(css(".count")) == ["10 candidates"]
}

test "a position narrows the candidates, and a dead end offers a way out" {
  tab = open_tab("/?at=寺")
  tab.click("Pin this shape")
  expect glyphs_in(tab, ".candidates") == "寺時侍持待等特詩"
  tab.click("Pin 1: Bottom")
  expect glyphs_in(tab, ".candidates") == "等"
    and tab.texts(css(".phrase")) == ["temple at the bottom"]
  tab.click("Pin 1: Left")
  expect tab.texts(css(".count")) == ["0 candidates"]
  expect tab.texts(css(".gain")) == ["8 new"]
  tab.click("Allow 寺 anywhere")
  expect tab.texts(css(".phrase")) == ["temple anywhere"]
}

test "a piece is pinned where it's seen, and a candidate shows which pieces matched" {
  tab = open_tab("/")
  tab.click("Pin 木 on the left")
  tab.click("Pin 木 on the right")
  expect tab.texts(css(".phrase")) == ["tree on the left", "tree on the right"]
  expect tab.attribute("Pin 2: Right", "aria-pressed") == "true"
  expect tab.count(css(".places [aria-pressed=true]")) == 2
  tab.click("Pin 鬼")
  expect glyphs_in(tab, ".candidates") == "魔"
  tab.click(css(".candidates a"))
  expect glyphs_in(tab, ".matched") == "木木鬼"
}

test "a part that runs along the bottom is found there, as well as on the left" {
  tab = open_tab("/?at=道")
  tab.click("Pin 辶 outside")
  tab.click("Pin 1: Bottom")
  expect tab.texts(css(".count")) == ["10 candidates"]
  expect glyphs_in(tab, ".candidates").contains("道")
  expect glyphs_in(tab, ".matched") == "辶"
  tab.click("Pin 1: Left")
  expect glyphs_in(tab, ".candidates").contains("道")
}

test "a variant form matches through its link, until that's turned off" {
  tab = open_tab("/?at=火")
  tab.click("Pin this shape")
  tab.click("Pin 1: Bottom")
  expect glyphs_in(tab, ".candidates") == "炎灰焦魚馬淡点黒鳥照騒鳴談鯨騎"
  tab.click("Also match its linked form 灬")
  expect glyphs_in(tab, ".candidates") == "炎灰淡談"
  tab.click("Pin 1: Left")
  expect glyphs_in(tab, ".candidates") == "畑灯"
}

test "pins outlast a reload, and a seventh is turned away" {
  tab = open_tab("/")
  for _ in 0..7 { tab.click("Pin this shape") }
  expect tab.is_visible("There's room for 6 pins. Take one out first.")
  tab.reload()
  expect tab.count(css(".pins li")) == 6 and tab.texts(css(".count")) == ["0 candidates"]
  tab.click("Clear pins")
  expect tab.count(css(".pins li")) == 0 and tab.is_visible("Common pieces first")
}

test "two tabs share the pins" {
  (first, second) = (open_tab("/"), open_tab("/"))
  first.click("Pin 木")
  second.click("Pin 目")
  first.click("Pin 心")
  expect glyphs_in(second, ".pins") == "木目心" and glyphs_in(second, ".candidates") == "想"
}

test "the number on a next part respects the pins' positions, and is what pinning it leaves" {
  tab = open_tab("/?at=寺")
  tab.click("Pin this shape")
  expect glyphs_in(tab, ".next-parts").contains("⺮")
  tab.click("Pin 1: Right")
  expect not glyphs_in(tab, ".next-parts").contains("⺮")
  expect tab.texts(css("[aria-label='Pin 亻'] small")) == ["1"]
  tab.click("Pin 亻")
  expect glyphs_in(tab, ".candidates") == "侍"
}

test "before anything is pinned, a character that's in no other isn't offered" {
  tab = open_tab("/")
  tab.store(:local, "characters", "木\n口\n林 | beside 木木\n森 | stack 木林")
  expect glyphs_in(tab, ".next-parts") == "木林"
    and tab.texts(css(".next-parts small")) == ["3", "2"]
}

test "one more of a part may be anywhere" {
  tab = open_tab("/")
  tab.click("Pin 木 on the left")
  tab.click("Pin 1: one more")
  expect tab.texts(css(".phrase")) == ["tree on the left", "tree anywhere"]
}

test "a deep piece is pinned by its place in the whole character, which it then finds" {
  tab = open_tab("/?at=湖")
  tab.click("Pin 古 in the middle")
  expect glyphs_in(tab, ".candidates").contains("湖") and glyphs_in(tab, ".matched") == "古"
}

test "a part that only one character has is offered from the start, and finds it" {
  tab = open_tab("/")
  tab.click("Pin 气")
  expect glyphs_in(tab, ".candidates") == "気"
}

test "before anything is pinned, a shape is offered just when it would find some other character" {
  atlas = starter_set().atlas
  useful = atlas.shapes.keys()
    .filter(glyph => search(atlas, [Pin { glyph }]).any(found => found.glyph != glyph))
  offered = glyphs_in(open_tab("/"), ".next-parts").chars.list()
  expect useful.filter(glyph => not offered.has(glyph)) == [] and offered.size == useful.size
}
