// The editable set: an Atlas of shapes, and beside it what each character means.
import ./atlas { Atlas, Flaw, Shape }

// A set is saved with one entry to a line and bars between the fields, so no field may hold either.
pub type Words = Text where not it.has('|') and not it.has('\n')

// For a shape that's only ever a part, `meaning` is just a nickname to know it by.
pub data Gloss { meaning: Words = "", readings: Words = "", note: Words = "" }

pub data Entry { key glyph: Char, shape: Shape = Shape {}, gloss: Gloss = Gloss {} }

pub type Refusal = listed_twice(glyph: Char) | still_used(glyph: Char, by: Char)

pub type Characters { pub readonly atlas: Atlas, glosses: Map<Char, Gloss> }

pub fn Characters.of(entries: [Entry]) -> Characters fails Flaw | Refusal {
  var shapes = Map<Char, Shape>(), glosses = Map<Char, Gloss>()
  for entry in entries {
    if shapes.has(entry.glyph) { fail Refusal.listed_twice(entry.glyph) }
    shapes[entry.glyph] = entry.shape
    glosses[entry.glyph] = entry.gloss
  }

  Characters { atlas: Atlas.of(shapes), glosses }
}

pub fn Characters.has(self, glyph: Char) -> Bool { @atlas.shapes.has(glyph) }

pub fn Characters.entry(self, glyph: Char) -> Entry? {
  Entry { glyph, shape: try @atlas.shapes.get(glyph), gloss: try @glosses.get(glyph) }
}

pub fn Characters.entries(self) -> List<Entry> {
  @atlas.shapes.keys().filter_map(glyph => @entry(glyph))
}

// A nickname is put in quotes, so that it isn't taken for a meaning.
pub fn Entry.name(self) -> Text {
  if @shape.is_only_a_part { "“{@gloss.meaning}”" } else { @gloss.meaning }
}
