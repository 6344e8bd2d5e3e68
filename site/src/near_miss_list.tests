import test_tabs { BrowserTab, css, open_tab }
import ./reader { FullFonts, glyphs_in, pair_with, part_cards, pin_all }
import ./spare_font/install { Fonts }

with test_tabs, Fonts = FullFonts {}

// Each suggestion's label, and then its count.
fn offered(tab: BrowserTab) -> List<Text> { tab.texts(css(".suggestion > *")) }

fn shown_for(tab: BrowserTab, number: Int) -> Text {
  glyphs_in(tab, ".near-misses ul:nth-of-type({number}) a")
}

test "a misread piece leads to the right character, which isn't said to be found until it is" {
  tab = open_tab("/")
  pin_all(tab, "礻刀", places: ["Left"])
  expect offered(tab) == ["Try 衤 for 礻", "1 new", "Take out 礻", "18 new", "Take out 刀", "5 new"]
  expect tab.texts(css(".suggestion .shape")) == ["衤", "礻", "礻", "刀"]
  expect shown_for(tab, 1) == "初" and shown_for(tab, 3) == "社祈神祝視"
  expect tab.count(css(".near-misses .caution")) == 1
  tab.click(css(".near-misses ul:first-of-type a"))
  expect tab.texts(css(".count")) == ["0 candidates"] and tab.count(css(".matched")) == 0
  tab.click("Keep for study")
  tab.click("Try 衤 for 礻")
  expect glyphs_in(tab, ".pins") == "衤刀" and glyphs_in(tab, ".candidates") == "初"
  expect tab.texts(css(".phrase")) == ["“robe” on the left", "sword anywhere"]
  expect part_cards(tab) == ["Pin 礻 on the left", "Pin 刀 anywhere", "Pin 衤 on the left"]
  tab.click("Study list")
  expect glyphs_in(tab, ".kept") == "初" and tab.count(css(".clues")) == 0
}

test "a swap is offered beside candidates, and one that has both shapes isn't new" {
  tab = open_tab("/")
  tab.click("Pin 口")
  expect tab.texts(css(".count")) == ["98 candidates"]
  expect offered(tab) == ["Try 囗 for 口", "5 new"] and shown_for(tab, 1) == "四困因囚国"
  tab.click("Try 囗 for 口")
  expect glyphs_in(tab, ".candidates").chars.list().sorted()
    == "四困因囚国回固個".chars.list().sorted()
  tab.click("Clear pins")
  pin_all(tab, "氵", places: ["Left"])
  expect tab.texts(css(".count")) == ["23 candidates"] and shown_for(tab, 1) == "次姿凍盗資"
}

test "only the first five are shown, and the heading only if there's something to offer" {
  tab = open_tab("/")
  pin_all(tab, "目", places: ["Top"])
  expect offered(tab) == ["Try 罒 for 目", "1 new", "Try 日 for 目", "20 new"]
  expect shown_for(tab, 1) == "買" and shown_for(tab, 2) == "昌星早冒晶"
  expect tab.is_visible("Near misses")
  tab.click("Clear pins")
  tab.click("Pin 木")
  expect not tab.is_visible("Near misses")
}

test "one position is dropped if that's enough, and all of them only if it isn't" {
  tab = open_tab("/")
  pin_all(tab, "木寸", places: ["Right", "Left"])
  expect offered(tab) == ["Take out 寸", "20 new"] and tab.is_visible("Allow any position (1)")
  tab.click("Clear pins")
  pin_all(tab, "氵古", places: ["Left", "Right"])
  expect not tab.screen().contains("Allow any position")
  tab.click("Allow 古 anywhere")
  expect tab.texts(css(".phrase")) == ["“three drops” on the left", "old anywhere"]
  expect glyphs_in(tab, ".candidates") == "湖" and part_cards(tab).last() == "Pin 古 on the right"
}

test "a swap needs no room for another pin" {
  tab = open_tab("/")
  pin_all(tab, "木木田儿厶厂")
  tab.click("Try 广 for 厂")
  expect glyphs_in(tab, ".pins") == "木木田儿厶广" and glyphs_in(tab, ".candidates") == "魔"
}

test "a linked form's partner isn't offered until she pairs it with the pinned shape" {
  tab = open_tab("/")
  pin_all(tab, "水欠", places: ["Left"])
  expect offered(tab)[0] == "Take out 水"
  tab.click("Explore 水")
  tab.click("Edit this entry")
  pair_with(tab, "two drops")
  tab.click("Save")
  for _ in 0..2 {
    expect offered(tab)[..2] == ["Try 冫 for 水", "4 new"] and shown_for(tab, 1) == "次姿盗資"
    tab.reload()
  }
}
