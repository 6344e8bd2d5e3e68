// The editable set: an Atlas of shapes, and beside it what each character means.
import ./atlas { Atlas, Flaw, Shape, is_sound, sound_if_it_adds_no_parts, take_apart }

// A set is saved with one entry to a line and bars between the fields, so no field may hold either.
pub type Words = Text where not it.has('|') and not it.has('\n')

// For a shape that's only ever a part, `meaning` is just a nickname to know it by.
pub data Gloss { meaning: Words = "", readings: Words = "", note: Words = "" }

pub data Entry { key glyph: Char, shape: Shape = Shape {}, gloss: Gloss = Gloss {} }

pub type Refusal =
  | listed_twice(glyph: Char)
  | still_used(glyph: Char, by: Char)
  | out_of_date(glyph: Char)

pub type Characters { pub readonly atlas: Atlas, glosses: Map<Char, Gloss> }
  claim every glyph: Char { @glosses.has(glyph) == @atlas.shapes.has(glyph) }

pub fn Characters.of(entries: [Entry]) -> Characters fails Flaw | Refusal {
  claim if succeeds { result.entries() == entries }

  var shapes = Map<Char, Shape>(), glosses = Map<Char, Gloss>()
  for at, entry in entries {
    invariant shapes.keys() == entries[..at].map(done => done.glyph)
    invariant every glyph: Char { glosses.has(glyph) == shapes.has(glyph) }
    invariant every done in entries[..at] {
      shapes.get(done.glyph) == done.shape and glosses.get(done.glyph) == done.gloss
    }

    if shapes.has(entry.glyph) { fail Refusal.listed_twice(entry.glyph) }
    shapes[entry.glyph] = entry.shape
    glosses[entry.glyph] = entry.gloss
  }

  Characters { atlas: Atlas.of(shapes), glosses }
}

pub fn Characters.has(self, glyph: Char) -> Bool { @atlas.shapes.has(glyph) }

pub fn Characters.entry(self, glyph: Char) -> Entry? {
  claim (result is not none) == @atlas.shapes.has(glyph)
  claim if result is some(entry) { entry.glyph == glyph and entry.shape == @atlas.shapes[glyph] }

  Entry { glyph, shape: try @atlas.shapes.get(glyph), gloss: try @glosses.get(glyph) }
}

pub fn Characters.entries(self) -> List<Entry> {
  claim result.size == @atlas.shapes.size
  claim every at, glyph in @atlas.shapes.keys() { @entry(glyph) == result[at] }

  @atlas.shapes.keys().filter_map(glyph => @entry(glyph))
}

// Puts the entry in place of `seen`, which is what the reader last saw under its glyph, or none if
// she's adding it. If it's refused, nothing changes.
pub fn Characters.save(edit self, entry: Entry, seen: Entry?) fails Flaw | Refusal {
  spec is_as_seen = old @entry(entry.glyph) == seen
  claim succeeds == (is_as_seen and is_sound(with_shape(old @atlas.shapes, entry)))

  // Nothing that she hasn't seen is lost, though another tab may have saved since.
  claim every glyph: Char {
    @entry(glyph) == old @entry(glyph) or old @entry(glyph) == seen
  }

  // Rewording an entry is never refused, and nor is a plain shape, with no parts or link.
  claim if is_as_seen and seen?.shape == entry.shape { succeeds }
  claim if is_as_seen and entry.shape.parts.is_empty() and entry.shape.variant_of is none {
    succeeds
  }

  claim if fails { identical(self, old self) } else { @entry(entry.glyph) == entry }
  claim every other: Char { other == entry.glyph or @entry(other) == old @entry(other) }

  if seen is none and @has(entry.glyph) { fail Refusal.listed_twice(entry.glyph) }
  if @entry(entry.glyph) != seen { fail Refusal.out_of_date(entry.glyph) }
  shapes = with_shape(@atlas.shapes, entry)
  proof sound_if_it_adds_no_parts(@atlas, shapes)

  // Any new loop goes through this entry, so trying it first puts the blame in the right place.
  _ = take_apart(shapes, entry.glyph)
  @atlas = Atlas.of(shapes)
  @glosses[entry.glyph] = entry.gloss
}

fn with_shape(take shapes: Map<Char, Shape>, entry: Entry) -> Map<Char, Shape> {
  claim result.get(entry.glyph) == entry.shape
  claim every other: Char {
    other == entry.glyph or result.get(other) == (old shapes).get(other)
  }

  shapes[entry.glyph] = entry.shape
  shapes
}

pub fn Characters.remove(edit self, seen: Entry) fails Flaw | Refusal {
  spec is_used = any other, shape in old @atlas.shapes {
    other != seen.glyph and (shape.parts.has(seen.glyph) or shape.variant_of == seen.glyph)
  }

  claim succeeds == (old @entry(seen.glyph) == seen and not is_used)
  claim if fails { identical(self, old self) } else { not @has(seen.glyph) }
  claim every other: Char { other == seen.glyph or @entry(other) == old @entry(other) }

  glyph = seen.glyph
  if @entry(glyph) != seen { fail Refusal.out_of_date(glyph) }
  var shapes = copy @atlas.shapes
  shapes.retain((other, _) => other != glyph)
  for other, shape in shapes {
    if shape.parts.has(glyph) or shape.variant_of == glyph { fail Refusal.still_used(glyph, other) }
  }

  proof sound_if_it_adds_no_parts(@atlas, shapes)
  @atlas = Atlas.of(shapes)
  @glosses.retain((other, _) => other != glyph)
}

// A nickname is put in quotes, so that it isn't taken for a meaning.
pub fn Entry.name(self) -> Text {
  if @shape.is_only_a_part { "“{@gloss.meaning}”" } else { @gloss.meaning }
}
