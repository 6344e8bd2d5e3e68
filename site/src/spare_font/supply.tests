import json
import test_tabs { css, open_tab }
import ../notebook { Notebook }
import ../places { Layout }
import ../reader { add_entry, open_file, type_and_save }
import ../samples { Recipe, set_from }
import ../search { Pin }
import ../set_file { write_set }
import ./install { Fonts }

with test_tabs, Fonts = FewFonts {}

// A device with no Japanese font but for the characters in `has`. `drawn` is the spare font.
shared type FewFonts { has: Text = "", drawn: Map<Char, Drawing> = Map() }

FewFonts is Fonts {
  fn missing(self, glyphs: List<Char>) -> List<Char> {
    glyphs.filter(glyph => is_japanese(glyph) and not @has.contains("{glyph}"))
  }

  fn add(edit self, drawn: Map<Char, Drawing>) {
    for glyph, strokes in drawn { @drawn[glyph] = strokes }
  }

  fn clear(edit self) { @drawn.clear() }
}

// The radicals are the first block that a Latin font lacks.
fn is_japanese(glyph: Char) -> Bool { glyph >= '\u{2e80}' }

test "a character that the device has is left to the device" with Fonts = FewFonts { has: "木" } {
  _ = open_tab("/")
  expect Fonts.drawn.has('林') and not Fonts.drawn.has('木')
}

fn looks_of(glyphs: Str) -> List<Drawing> {
  glyphs.chars.list().map(glyph => Fonts.drawn.get(glyph) else panic("{glyph} is blank"))
}

test "the 肉 in 月's note is drawn" {
  tab = open_tab("/?at=月")
  expect tab.has_text(css(".note"), "肉") and Fonts.drawn.has('肉')
}

test "an edit or a small set doesn't change a starter character" {
  set_time_limit(2m)
  tab = open_tab("/?at=寺")
  starter_looks = looks_of("寺時待林字森")
  tab.click("Edit this entry")
  type_and_save(tab, "Layout", "One piece")
  expect "寺時待".chars.all(glyph => Fonts.drawn.has(glyph))
  expect looks_of("寺時待林字森") == starter_looks

  tab.click("Edit the set")
  open_file(tab, "木 | | wood\n林 | | grove\n口 | | mouth\n杏 | stack 木口 | apricot")
  tab.click("Use the file")
  expect looks_of("寺時待林字森") == starter_looks

  // 木 has four strokes, and 口 has three.
  apricot = looks_of("杏")[0]
  expect apricot.size == 4 + 3
  expect apricot[..4].flatten().all(high => apricot[4..].flatten().all(low => high.y < low.y))
}

fn no_font(code: Str) -> Text { "This device has no font for it. Its code is {code}." }

test "what can't be drawn has a ring of dashes, and its page and card give its code" {
  set_time_limit(2m)
  tab = open_tab("/")
  starter_looks = looks_of("申由")
  add_entry(tab, '母', "One piece", [])
  expect tab.texts(css("h1, .no-font")) == ["母", no_font("U+6BCD")]
  add_entry(tab, '甲', "Drawn through each other", [("first layer", "日"), ("second layer", "丨")])
  expect tab.texts(css("h1, .no-font")) == ["甲", no_font("U+7532")]
  add_entry(tab, '𠮟', "Side by side", [("left", "口"), ("right", "七")])
  expect tab.count(css(".no-font")) == 0

  ring = looks_of("母")[0]
  expect looks_of("甲") == [ring] and looks_of("𠮟") != [ring] and looks_of("申由") == starter_looks

  tab.click("Keep for study")
  tab.visit("/?screen=set")
  tab.click("Reset")
  tab.click("Go back")
  tab.reload()
  tab.click("Study list")
  expect looks_of("𠮟") == [ring] and tab.texts(css(".kept .no-font")) == [no_font("U+20B9F")]
  tab.click("Cover the answers")
  expect tab.texts(css(".kept .no-font")) == [no_font("U+20B9F")]
  tab.click("Explore 𠮟")
  expect tab.texts(css("h1, .no-font")) == ["𠮟 isn't in this set", no_font("U+20B9F")]
}

test "a wrapped character is drawn only if its wrapper wraps something in the starter" {
  tab = open_tab("/")
  add_entry(tab, '閑', "Under an arch", [("outside", "門"), ("inside", "木")])
  expect tab.texts(css("h1, .no-font")) == ["閑"]
  add_entry(tab, '冋', "Under an arch", [("outside", "冂"), ("inside", "口")])
  expect tab.texts(css("h1, .no-font")) == ["冋", no_font("U+518B")]
  expect looks_of("冋") == [ring_of_dashes()]
  expect looks_of("閑")[0].size == looks_of("門")[0].size + looks_of("木")[0].size
}

const sources = embed "../"

// The Japanese characters in the starter, in its notes, and in the code's own strings.
fn starter_and_wording() -> Text {
  var glyphs = Set<Char>()
  for (name, bytes) in sources {
    if name != "starter.txt" and not name.ends_with(".stet") { continue }
    for line in bytes.utf8_lossy().lines() {
      for glyph in line.cut_text("//").0.chars {
        if is_japanese(glyph) { glyphs.add(glyph) }
      }
    }
  }

  glyphs.map(glyph => "{glyph}").join("")
}

// Some are in the starter, one is only in a note, and the rest are hers.
const few_glyphs: List<Char> = ['口', '門', '寺', '字', '肉', '母', '杏', '𠮟']

test "whatever her set is, the starter looks the same, and no entry, pin or card is blank" (
  recipes: [Recipe; 8],
) {
  set_time_limit(2m)
  tab = open_tab("/?screen=study")
  fixed = starter_and_wording()
  starter_looks = looks_of(fixed)
  expect starter_looks.size > 586

  // Another tab writes these. Each shape in the notebook is in just one place there, and in no set.
  var notebook = Notebook()
  _ = notebook.pin(Pin { glyph: '凸' })
  notebook.drop_part('凸')
  notebook.restore_part('凹', :left)
  notebook.keep('鬱', [Pin { glyph: '缶' }])
  tab.store(:local, "notebook", json.encode(notebook))
  set = set_from(recipes, few_glyphs, Layout.all, start: "木")
  tab.store(:local, "characters", write_set(set))

  ring = looks_of("凸")[0]
  expect not ring.is_empty() and not starter_looks.has(ring) and looks_of("凹鬱缶") == [ring; 3]
  expect tab.texts(css(".no-font")) == [no_font("U+9B31"), no_font("U+51F9")]
  expect looks_of(fixed) == starter_looks

  // The starter's font is always the same one, with nothing of hers in it.
  starter_fonts = Fonts.add.calls.filter(call => call.args.drawn.has('木'))
  expect starter_fonts.all(call => call.args.drawn.size == starter_looks.size)
  for glyph, shape in set.atlas.shapes {
    look = looks_of("{glyph}")[0]
    expect not look.is_empty()
    if fixed.contains("{glyph}") { continue }

    // A drawing would be a guess if it, or any part of it, weren't made of known strokes.
    if shape.layout is :whole | :overlay or shape.parts.any(part => looks_of("{part}") == [ring]) {
      expect look == ring
    } else if shape.layout is not (:box | :arch | :roof | :hook | :sled) {
      expect look.size == shape.parts.sum(part => looks_of("{part}")[0].size)
    }
  }
}
