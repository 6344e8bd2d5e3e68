// The editable set: an Atlas of shapes, and beside it what each character means.
import ./atlas { Atlas, Flaw, Shape, take_apart }

// A set is saved with one entry to a line and bars between the fields, so no field may hold either.
pub type Words = Text where not it.has('|') and not it.has('\n')

// For a shape that's only ever a part, `meaning` is just a nickname to know it by.
pub data Gloss { meaning: Words = "", readings: Words = "", note: Words = "" }

pub data Entry { key glyph: Char, shape: Shape = Shape {}, gloss: Gloss = Gloss {} }

pub type Refusal = listed_twice(glyph: Char) | still_used(glyph: Char, by: Char)

pub type Characters { pub readonly atlas: Atlas, glosses: Map<Char, Gloss> }

pub fn Characters.of(entries: [Entry]) -> Characters fails Flaw | Refusal {
  var shapes = Map<Char, Shape>(), glosses = Map<Char, Gloss>()
  for entry in entries {
    if shapes.has(entry.glyph) { fail Refusal.listed_twice(entry.glyph) }
    shapes[entry.glyph] = entry.shape
    glosses[entry.glyph] = entry.gloss
  }

  Characters { atlas: Atlas.of(shapes), glosses }
}

pub fn Characters.has(self, glyph: Char) -> Bool { @atlas.shapes.has(glyph) }

pub fn Characters.entry(self, glyph: Char) -> Entry? {
  Entry { glyph, shape: try @atlas.shapes.get(glyph), gloss: try @glosses.get(glyph) }
}

pub fn Characters.entries(self) -> List<Entry> {
  @atlas.shapes.keys().filter_map(glyph => @entry(glyph))
}

// Adds the entry, or replaces the one that has its glyph. If it's refused, nothing changes.
pub fn Characters.save(edit self, entry: Entry) fails Flaw {
  claim if fails { identical(self, old self) } else { @entry(entry.glyph) == entry }
  claim every other: Char { other == entry.glyph or @entry(other) == old @entry(other) }

  var shapes = copy @atlas.shapes
  shapes[entry.glyph] = entry.shape

  // Any new loop goes through this entry, so trying it first puts the blame in the right place.
  _ = take_apart(shapes, entry.glyph)
  @atlas = Atlas.of(shapes)
  @glosses[entry.glyph] = entry.gloss
}

pub fn Characters.remove(edit self, glyph: Char) fails Flaw | Refusal {
  claim if fails { identical(self, old self) } else { not @has(glyph) }
  claim every other: Char { other == glyph or @entry(other) == old @entry(other) }

  var shapes = copy @atlas.shapes
  shapes.retain((other, _) => other != glyph)
  for other, shape in shapes {
    if shape.parts.has(glyph) or shape.variant_of == glyph { fail Refusal.still_used(glyph, other) }
  }

  @atlas = Atlas.of(shapes)
  @glosses.retain((other, _) => other != glyph)
}

// A nickname is put in quotes, so that it isn't taken for a meaning.
pub fn Entry.name(self) -> Text {
  if @shape.is_only_a_part { "“{@gloss.meaning}”" } else { @gloss.meaning }
}
