import test_tabs { css, open_tab, wait }
import ./reader { FullFonts, add_entry, glyphs_in, partners_shown }
import ./spare_font/install { Fonts }
import ./starter { starter_set }

with test_tabs, Fonts = FullFonts {}

test "the first screen shows 林, and a step in each direction" {
  tab = open_tab("/")
  expect tab.texts(css(".portrait > *")).first_items(3) == ["林", "woods", "RIN, hayashi"]
  expect glyphs_in(tab, ".step-in") == "木木"
  expect tab.texts(css(".slot")) == ["left", "right"]
  expect tab.attribute(css(".branches li:first-child .slot path"), "d") == "M1 1h7v14H1z"
  expect glyphs_in(tab, ".main_part") == "厤森禁麻" and glyphs_in(tab, ".deeper") == "魔磨摩歴暦"
  expect tab.texts(css(".step-sideways h3")) == ["A different left", "A different right"]
  expect glyphs_in(tab, ".step-sideways") == "休村校材柱板松梅桜根格机枚枯相"
}

test "a reader steps out, in and sideways, and can find her way back" {
  tab = open_tab("/")
  tab.click("魔 demon, magic")
  expect glyphs_in(tab, ".step-in") == "麻广林木木鬼田儿厶"
  tab.click("麻 hemp")
  tab.click("店 shop")
  expect tab.texts(css(".trail a")) == ["林", "魔", "麻", "店"]
  tab.back()
  expect tab.texts(css("h1")) == ["麻"] and tab.texts(css(".trail a")) == ["林", "魔", "麻"]
}

test "repeats are counted, and variants are listed apart" {
  tab = open_tab("/?at=火")
  expect tab.texts(css(".variants a")) == ["灬"]
  expect glyphs_in(tab, ".as_variant") == "照鳴点焦黒墨魚鯨鳥馬騎騒"
  expect glyphs_in(tab, ".tile:has(.mark)") == "炎談淡"
  expect tab.texts(css(".mark")) == ["×2", "×2", "×2"]
  expect tab.is_visible("It's all one piece, so there's no part to change.")
}

test "the same parts come first among the steps sideways, and have the caution even when alone" {
  tab = open_tab("/?at=本")
  expect tab.texts(css(".step-sideways h3"))
    == ["The same parts, placed differently", "A different first layer", "A different second layer"]
  expect glyphs_in(tab, ".step-sideways") == "未末来禾東束"
  expect tab.texts(css(".step-sideways hgroup p"))
    == ["Characters that differ in just one place, or have the same parts placed differently."]
  tab.store(:local, "characters", "木\n一\n本 | overlay 木一\n未 | stack 一木")
  expect glyphs_in(tab, ".step-sideways") == "未" and tab.count(css(".step-sideways .caution")) == 1
}

test "added entries that share both ends list each other once, under a different middle" {
  tab = open_tab("/")
  add_entry(tab, '宋', "One over another", [("top", "宀"), ("bottom", "木")])
  add_entry(tab, '寀', "Three down", [("top", "宀"), ("middle", "爫"), ("bottom", "木")])
  for (from, to) in [("寀", "宋"), ("宋", "寀")] {
    tab.visit("/?at={from}")
    expect tab.texts(css(".step-sideways h3"))
      == ["A different top", "A different middle", "A different bottom"]
    expect glyphs_in(tab, ".step-sideways ul:nth-of-type(2)") == to
    expect tab.count(css(".step-sideways .kanji", text: to)) == 1
    expect glyphs_in(tab, ".step-sideways ul:nth-of-type(3)").contains("字")
    expect tab.count(css(".step-sideways .caution")) == 1
  }
}

test "each list of lookalikes says that a shape isn't a meaning" {
  tab = open_tab("/?at=寺")
  caution = "Sharing a shape doesn't show that characters share a meaning."
  expect tab.texts(css(".step-out .caution")) == [caution]
  expect tab.texts(css(".step-sideways .caution")) == [caution]
  tab.visit("/?at=氵")
  expect tab.texts(css(".meaning")) == ["“three drops”"]
  expect tab.is_visible("Only a part. That's a nickname for its shape.")
}

test "an address with an unknown character says so, and a senseless one starts over" {
  tab = open_tab("/?at=鬱")
  expect tab.texts(css("h1")) == ["鬱 isn't in this set"]
  tab.visit("/?at=nonsense")
  expect tab.texts(css("h1")) == ["林"]
}

test "an entry's page links to its own partners, with the caution" {
  tab = open_tab("/")
  expect not tab.is_visible("Easily mistaken for")
  expect partners_shown(tab, '广') == "厂疒" and tab.is_visible("Easily mistaken for")
  tab.click(css(".partners a[title*=sickbed]"))
  expect tab.texts(css("h1")) == ["疒"] and glyphs_in(tab, ".partners") == "广"
  expect tab.count(css(".partners .caution")) == 1 and tab.count(css(".variants")) == 0
}

// Tiles have one width, so a diagram is as wide as its deepest level and that level's labels make
// it.
test "every width of diagram in the starter fits a phone" {
  set_time_limit(2m)
  atlas = starter_set().atlas
  var examples = Map<(Int, List<Text>), Char>()
  for glyph, shape in atlas.shapes {
    if shape.parts.is_empty() { continue }
    routes = atlas.pieces_of(glyph).map(piece => piece.route)
    depth = routes[routes.size - 1].size
    labels = routes.filter_map(route => Text((try route.get(depth - 1)).label))
    examples[(depth, labels)] = glyph
  }

  expect examples.values().has('働') and examples.values().has('導')
  tab = open_tab("/")
  tab.resize(390, 800)
  for _, glyph in examples {
    tab.visit("/?at={glyph}")
    wait(1s)  // The pieces slide in from the left.
    expect not tab.overflows_horizontally(css(".branches"))
    expect not tab.overflows_horizontally(css("html"))
  }
}
