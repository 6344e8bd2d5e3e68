// The sets that several files test with, and what pins find in the starter.
import ./atlas { Shape }
import ./characters { Characters, Entry, Gloss, Words }
import ./places { Layout, Place }
import ./search { Pin, search }
import ./set_file { read_set }
import ./starter { starter_set }

// The starter as it was first published, which some readers still have as their saved set.
pub const first_starter_text: Str = embed "first_starter.txt"

pub const small_set = "木 |  | tree\n*⺍ |  |  |  | 木\n林 | beside 木木 | woods | RIN\n"

pub fn found_in_starter(wanted: [(Char, Place)]) -> List<Char> {
  pins = wanted.map(((glyph, place)) => Pin { glyph, place })
  search(starter_set().atlas, pins).map(it => it.glyph)
}

// In the starter, these pins find just these characters, in any order.
pub fn expect_found(wanted: [(Char, Place)], glyphs: Str) {
  expect found_in_starter(wanted).sorted() == glyphs.chars.list().sorted()
}

// A generated entry. `set_from` wraps each field round, to pick one of the choices that it has.
pub data Recipe {
  glyph: u8,
  layout: Layout,
  parts: [u8; 3],
  link: u8,
  partner: u8,
  is_only_a_part: Bool,
  has_note: Bool,
}

// Adds the recipes' entries to the set whose text is `start`, with `author` for all their words.
// Each entry is made of earlier ones, and those that would be refused are left out.
pub fn set_from(
  recipes: [Recipe],
  glyphs: [Char],
  layouts: [Layout],
  start: Str = "",
  author: Words = "",
) -> Characters {
  var set = read_set(start)
  for recipe in recipes {
    known = set.atlas.shapes.keys()
    wanted = layouts[Int(recipe.layout) % layouts.size]
    layout = if known.is_empty() { Layout.whole } else { wanted }
    entry = Entry {
      glyph: glyphs[recipe.glyph % glyphs.size],
      shape: Shape {
        layout,
        parts: recipe.parts[..layout.slots.size].map(pick => known[Int(pick) % known.size]),
        variant_of: known.get(recipe.link % 8),
        is_only_a_part: recipe.is_only_a_part,
      },
      gloss: Gloss {
        meaning: author,
        readings: author,
        note: if recipe.has_note { author } else { "" },
      },
      partners: Set.of(known.filter(other => known.get(recipe.partner % 4) == other)),
    }

    set.save(entry, none) catch _ { continue }
  }

  set
}
