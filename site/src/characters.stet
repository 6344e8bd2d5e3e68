// The editable set: an Atlas of shapes, and beside it what each character means, and which shapes
// are easily mistaken for each other.
import ./atlas {
  Atlas, Flaw, Shape, adds_no_parts, check_for_loops, is_fair_reason, is_sound,
  sound_if_it_adds_no_parts, take_apart,
}
import ./pairs { Pairs }
import ./search { Pin, is_candidate, still_found_if_it_only_gains }

part update

// A set is saved with one entry to a line and bars between the fields, so no field may hold either.
pub type Words = Text where not it.has('|') and not it.has('\n')

// For a shape that's only ever a part, `meaning` is just a nickname to know it by.
pub data Gloss { meaning: Words = "", readings: Words = "", note: Words = "" }

// `partners` are the shapes that it's easily mistaken for. A pair is part of both of its entries,
// so a change to it puts either one's form out of date.
pub data Entry {
  key glyph: Char,
  shape: Shape = Shape {},
  gloss: Gloss = Gloss {},
  partners: Set<Char> = Set(),
}

pub type Refusal =
  | listed_twice(glyph: Char)
  | still_used(glyph: Char, by: Char)
  | out_of_date(glyph: Char)
  | paired_with_itself(glyph: Char)
  | unknown_partner(glyph: Char, other: Char)
  | update_out_of_date

pub type Characters {
  pub readonly atlas: Atlas,
  pub readonly pairs: Pairs,
  glosses: Map<Char, Gloss>,
}
  claim every glyph: Char { @glosses.has(glyph) == @atlas.shapes.has(glyph) }
  claim every a: Char {
    every b: Char {
      if @pairs.has(a, b) { a != b and @atlas.shapes.has(a) and @atlas.shapes.has(b) }
    }
  }

// A pair may be named by either of its entries, or by both.
pub fn Characters.of(entries: [Entry]) -> Characters fails Flaw | Refusal {
  claim if succeeds {
    result.atlas.shapes.keys() == entries.map(entry => entry.glyph)
      and (every entry in entries { are_same_but_for_pairs(result.entry(entry.glyph), entry) })
  }

  claim if succeeds {
    every a: Char {
      every b: Char { result.pairs.has(a, b) == names_pair(entries, a, b) }
    }
  }

  var shapes = Map<Char, Shape>(), glosses = Map<Char, Gloss>()
  for at, entry in entries {
    invariant shapes.keys() == entries[..at].map(done => done.glyph)
    invariant every done in entries[..at] {
      shapes.get(done.glyph) == done.shape and glosses.get(done.glyph) == done.gloss
    }

    if shapes.has(entry.glyph) { fail Refusal.listed_twice(entry.glyph) }
    shapes[entry.glyph] = entry.shape
    glosses[entry.glyph] = entry.gloss
  }

  atlas = Atlas.of(shapes)
  Characters { pairs: pairs_in(entries, atlas.shapes), atlas, glosses }
}

spec fn are_same_but_for_pairs(a: Entry?, b: Entry?) -> Bool {
  a?.shape == b?.shape and a?.gloss == b?.gloss
}

spec fn names_pair(entries: [Entry], a: Char, b: Char) -> Bool {
  any entry in entries {
    (entry.glyph == a and entry.partners.has(b)) or (entry.glyph == b and entry.partners.has(a))
  }
}

fn pairs_in(entries: [Entry], shapes: Map<Char, Shape>) -> Pairs fails Refusal {
  var pairs = Pairs()
  for entry in entries {
    check_partners(shapes, entry)
    pairs.add(entry.glyph, entry.partners)
  }

  pairs
}

spec fn has_sound_partners(shapes: Map<Char, Shape>, entry: Entry) -> Bool {
  every other in entry.partners { other != entry.glyph and shapes.has(other) }
}

fn check_partners(shapes: Map<Char, Shape>, entry: Entry) fails Refusal {
  claim succeeds == has_sound_partners(shapes, entry)

  for other in entry.partners {
    if other == entry.glyph { fail Refusal.paired_with_itself(other) }
    if not shapes.has(other) { fail Refusal.unknown_partner(entry.glyph, other) }
  }
}

pub fn Characters.has(self, glyph: Char) -> Bool { @atlas.shapes.has(glyph) }

pub fn Characters.entry(self, glyph: Char) -> Entry? {
  claim (result is not none) == @atlas.shapes.has(glyph)
  claim if result is some(entry) { entry.glyph == glyph and entry.shape == @atlas.shapes[glyph] }
  claim if result is some(entry) {
    every other: Char { entry.partners.has(other) == @pairs.has(glyph, other) }
  }

  Entry {
    glyph,
    shape: try @atlas.shapes.get(glyph),
    gloss: try @glosses.get(glyph),
    partners: @pairs.partners_of(glyph),
  }
}

// In the order of the set's entries, whichever way round the pairs were made.
pub fn Characters.partners_in_order(self, glyph: Char) -> List<Char> {
  claim every other: Char { result.has(other) == @pairs.has(glyph, other) }

  @atlas.shapes.keys().filter(other => @pairs.has(glyph, other))
}

pub fn Characters.entries(self) -> List<Entry> {
  claim result.size == @atlas.shapes.size
  claim every at, glyph in @atlas.shapes.keys() { @entry(glyph) == result[at] }

  @atlas.shapes.keys().filter_map(glyph => @entry(glyph))
}

// Puts the entry in place of `seen`, which is what the reader last saw under its glyph, or none if
// she's adding it. If it's refused, nothing changes.
pub fn Characters.save(edit self, entry: Entry, seen: Entry?) fails Flaw | Refusal {
  spec is_as_seen = old @entry(entry.glyph) == seen

  // What success and failure do.
  claim if fails { identical(self, old self) } else { @entry(entry.glyph) == entry }

  // When it succeeds, and what it blames if it doesn't.
  claim succeeds
    == (is_as_seen
      and is_sound(with_shape(old @atlas.shapes, entry))
      and has_sound_partners(old @atlas.shapes, entry))

  claim if fails Flaw(flaw) { is_fair_reason(with_shape(old @atlas.shapes, entry), flaw) }

  // Rewording an entry is never refused, and nor is a plain shape, with no parts, link or pair.
  claim if is_as_seen and seen?.shape == entry.shape and seen?.partners == entry.partners {
    succeeds
  }

  claim if is_as_seen
      and entry.shape.parts.is_empty()
      and entry.shape.variant_of is none
      and entry.partners.is_empty() {
    succeeds
  }

  // The other entries are left alone. So nothing that she hasn't seen is lost, though another tab
  // may have saved since.
  claim every other: Char {
    other == entry.glyph or are_same_but_for_pairs(@entry(other), old @entry(other))
  }

  // A pair comes or goes only if it's this entry's, and she herself added or removed it.
  claim every a: Char {
    every b: Char {
      a == entry.glyph or b == entry.glyph or @pairs.has(a, b) == old @pairs.has(a, b)
    }
  }

  claim every other: Char {
    @pairs.has(other, entry.glyph) == old @pairs.has(other, entry.glyph)
      or entry.partners.has(other) != (seen is some(before) and before.partners.has(other))
  }

  // Changing only pairs or words leaves all that a search or a step goes by.
  claim if seen?.shape == entry.shape {
    @atlas.shapes.entry_list() == (old @atlas.shapes).entry_list()
  }

  if seen is none and @has(entry.glyph) { fail Refusal.listed_twice(entry.glyph) }
  if @entry(entry.glyph) != seen { fail Refusal.out_of_date(entry.glyph) }
  check_partners(@atlas.shapes, entry)
  shapes = with_shape(@atlas.shapes, entry)
  prove seen?.shape != entry.shape or adds_no_parts(@atlas.shapes, shapes)
  proof sound_if_it_adds_no_parts(@atlas, shapes)

  // Any new flaw comes from this entry, so trying it first puts the blame in the right place.
  check_for_loops(shapes, suspects: [entry.glyph])
  _ = take_apart(shapes, entry.glyph)
  @atlas = Atlas.of(shapes)
  @glosses[entry.glyph] = entry.gloss
  @pairs.remove_all_of(entry.glyph)
  @pairs.add(entry.glyph, entry.partners)
  proof equal_by_members(@pairs.partners_of(entry.glyph), entry.partners)
}

proof fn equal_by_members(a: Set<Char>, b: Set<Char>) {
  require every glyph: Char { a.has(glyph) == b.has(glyph) }
  claim a == b
}

fn with_shape(take shapes: Map<Char, Shape>, entry: Entry) -> Map<Char, Shape> {
  claim result.get(entry.glyph) == entry.shape
  claim every other: Char {
    other == entry.glyph or result.get(other) == (old shapes).get(other)
  }

  shapes[entry.glyph] = entry.shape
  shapes
}

pub fn Characters.remove(edit self, seen: Entry) fails Flaw | Refusal {
  spec is_used = any other, shape in old @atlas.shapes {
    other != seen.glyph and (shape.parts.has(seen.glyph) or shape.variant_of == seen.glyph)
  }

  claim succeeds == (old @entry(seen.glyph) == seen and not is_used)
  claim if fails { identical(self, old self) } else { not @has(seen.glyph) }
  claim every other: Char {
    other == seen.glyph or are_same_but_for_pairs(@entry(other), old @entry(other))
  }

  claim every a: Char {
    every b: Char {
      a == seen.glyph or b == seen.glyph or @pairs.has(a, b) == old @pairs.has(a, b)
    }
  }

  glyph = seen.glyph
  if @entry(glyph) != seen { fail Refusal.out_of_date(glyph) }
  var shapes = copy @atlas.shapes
  shapes.retain((other, _) => other != glyph)
  for other, shape in shapes {
    if shape.parts.has(glyph) or shape.variant_of == glyph { fail Refusal.still_used(glyph, other) }
  }

  prove adds_no_parts(@atlas.shapes, shapes)
  proof sound_if_it_adds_no_parts(@atlas, shapes)
  @atlas = Atlas.of(shapes)
  @glosses.retain((other, _) => other != glyph)
  @pairs.remove_all_of(glyph)
}

// A nickname is put in quotes, so that it isn't taken for a meaning.
pub fn Entry.name(self) -> Text {
  if @shape.is_only_a_part { "“{@gloss.meaning}”" } else { @gloss.meaning }
}
