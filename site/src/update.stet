// Gives a reader's set what's new in the starter, and keeps all that she has made of it.
part of characters

// What an update would do, in the starter's order. Each pair is here once, lower code point first.
pub data Update { added: List<Char>, taken_apart: List<Char>, pairs: Set<(Char, Char)> }

pub fn Update.is_empty(self) -> Bool {
  @added.is_empty() and @taken_apart.is_empty() and @pairs.is_empty()
}

pub fn Characters.update_from(self, starter: Characters) -> Update {
  glyphs = starter.atlas.shapes.keys()
  Update {
    added: glyphs.filter(glyph => not @has(glyph)),
    taken_apart: glyphs.filter(glyph => {
      @atlas.shapes.get(glyph)?.layout == :whole and starter.atlas.shapes[glyph].layout != :whole
    }),
    pairs: starter.pairs.not_in(@pairs),
  }
}

// `seen` is the update that the reader agreed to. If it's refused, nothing changes.
pub fn Characters.update(edit self, starter: Characters, seen: Update) fails Flaw | Refusal {
  if @update_from(starter) != seen { fail Refusal.update_out_of_date }
  shapes = updated_shapes(@atlas.shapes, starter.atlas.shapes)

  // Any new loop goes through one of these, so trying them first puts the blame in the right place.
  // One that only holds a loop seems to have too many pieces, which is left for Atlas.of to say.
  for glyph in seen.taken_apart {
    _ = take_apart(shapes, glyph) catch :too_many_pieces(_) { continue }
  }

  @atlas = Atlas.of(shapes)
  @glosses = updated_glosses(@glosses, starter.glosses, seen.taken_apart)
  @pairs.add_all(starter.pairs)
}

fn updated_shapes(hers: Map<Char, Shape>, starter: Map<Char, Shape>) -> Map<Char, Shape> {
  var shapes = copy hers
  for glyph, offered in starter {
    own = hers.get(glyph) else offered
    shapes[glyph] = if own.layout == :whole {
      Shape { ..own, layout: offered.layout, parts: offered.parts }
    } else {
      own
    }
  }

  shapes
}

fn updated_glosses(
  hers: Map<Char, Gloss>,
  starter: Map<Char, Gloss>,
  taken_apart: [Char],
) -> Map<Char, Gloss> {
  var glosses = copy hers
  for glyph, offered in starter {
    own = hers.get(glyph) else offered
    takes_note = own.note.is_empty() and taken_apart.has(glyph)
    glosses[glyph] = if takes_note { Gloss { ..own, note: offered.note } } else { own }
  }

  glosses
}
