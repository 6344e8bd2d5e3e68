// Gives a reader's set what's new in the starter, and keeps all that she has made of it.
part of characters

// What an update would do, in the starter's order. Each pair is here once, lower code point first.
pub data Update { added: List<Char>, taken_apart: List<Char>, pairs: Set<(Char, Char)> }

pub fn Update.is_empty(self) -> Bool {
  claim result == (@added.size + @taken_apart.size + @pairs.size == 0)

  @added.is_empty() and @taken_apart.is_empty() and @pairs.is_empty()
}

pub fn Characters.update_from(self, starter: Characters) -> Update {
  claim result.added == starter.atlas.shapes.keys().filter(glyph => not @atlas.shapes.has(glyph))
  claim result.taken_apart.all_distinct(it => it)
  claim every glyph: Char {
    result.taken_apart.has(glyph)
      == (@atlas.shapes.get(glyph) is some(own)
        and own.parts.is_empty()
        and starter.atlas.shapes.get(glyph) is some(offered)
        and not offered.parts.is_empty())
  }

  claim every a: Char {
    every b: Char {
      result.pairs.has((a, b)) == (a < b and starter.pairs.has(a, b) and not @pairs.has(a, b))
    }
  }

  glyphs = starter.atlas.shapes.keys()
  Update {
    added: glyphs.filter(glyph => not @has(glyph)),
    taken_apart: glyphs.filter(glyph => {
      @atlas.shapes.get(glyph)?.layout == :whole and starter.atlas.shapes[glyph].layout != :whole
    }),
    pairs: starter.pairs.not_in(@pairs),
  }
}

// `seen` is the update that the reader agreed to. If it's refused, nothing changes.
pub fn Characters.update(edit self, starter: Characters, seen: Update) fails Flaw | Refusal {
  claim succeeds
    == (seen == old @update_from(starter)
      and is_sound(updated_shapes(old @atlas.shapes, starter.atlas.shapes)))

  claim if fails Flaw(flaw) {
    is_fair_reason(updated_shapes(old @atlas.shapes, starter.atlas.shapes), flaw)
  }

  claim if fails { identical(self, old self) }
  claim if succeeds {
    if @update_from(starter) returns left { left.is_empty() }
  }

  // The entries that were counted go after hers, just as the starter has them.
  claim if succeeds {
    @atlas.shapes.keys() == (old @atlas.shapes).keys() + seen.added
  }

  claim if succeeds {
    every glyph in seen.added { are_same_but_for_pairs(@entry(glyph), starter.entry(glyph)) }
  }

  // Of her own, just those that were counted change.
  claim if succeeds {
    every glyph, _ in old @atlas.shapes {
      if seen.taken_apart.has(glyph) {
        is_taken_apart(old @entry(glyph), @entry(glyph), starter.entry(glyph))
      } else {
        are_same_but_for_pairs(@entry(glyph), old @entry(glyph))
      }
    }
  }

  // The pairs that she gains are the ones that were counted.
  claim if succeeds {
    every a: Char {
      every b: Char {
        @pairs.has(a, b)
          == (old @pairs.has(a, b) or seen.pairs.has((a, b)) or seen.pairs.has((b, a)))
      }
    }
  }

  // Whatever was counted, nothing that she wrote is lost, and pins still find what they found.
  claim every glyph: Char { is_kept(old @entry(glyph), @entry(glyph)) }
  claim every pins: List<Pin> {
    every glyph: Char {
      if is_candidate(old @atlas, pins, glyph) { is_candidate(@atlas, pins, glyph) }
    }
  }

  if @update_from(starter) != seen { fail Refusal.update_out_of_date }
  shapes = updated_shapes(@atlas.shapes, starter.atlas.shapes)

  // Any new loop goes through one of these, so trying them first puts the blame in the right place.
  check_for_loops(shapes, suspects: seen.taken_apart)
  @atlas = Atlas.of(shapes)
  proof still_found_if_it_only_gains(old @atlas, @atlas)
  @glosses = updated_glosses(@glosses, starter.glosses, seen.taken_apart)
  @pairs.add_all(starter.pairs)
  prove every a: Char {
    every b: Char {
      seen.pairs.has((a, b)) == (a < b and starter.pairs.has(a, b) and not old @pairs.has(a, b))
    }
  }

  prove every a: Char {
    every b: Char {
      starter.pairs.has(a, b) == starter.pairs.has(b, a)
        and old @pairs.has(a, b) == old @pairs.has(b, a)
    }
  }

  proof nothing_is_left(self, starter)
}

proof fn nothing_is_left(set: Characters, starter: Characters) {
  require every glyph, offered in starter.atlas.shapes {
    set.atlas.shapes.get(glyph) is some(own)
      and (offered.parts.is_empty() or not own.parts.is_empty())
  }

  require every a: Char {
    every b: Char { set.pairs.has(a, b) or not starter.pairs.has(a, b) }
  }

  claim if set.update_from(starter) returns left { left.is_empty() }

  if set.update_from(starter) returns left {
    if left.taken_apart.first() is some(glyph) { prove left.taken_apart.has(glyph) }
    if not left.pairs.is_empty() { prove left.pairs.has(left.pairs.key_at(0)) }
  }
}

spec fn is_taken_apart(before: Entry?, after: Entry?, starter: Entry?) -> Bool {
  (some(own), some(now), some(offered)) = (before, after, starter) else return false
  own.shape.parts.is_empty()
    and not now.shape.parts.is_empty()
    and (now.shape.layout, now.shape.parts) == (offered.shape.layout, offered.shape.parts)
    and (if own.gloss.note == "" { now.gloss.note == offered.gloss.note })
}

// Only a blank note, or a lack of parts, may have been filled in.
spec fn is_kept(before: Entry?, after: Entry?) -> Bool {
  own = before else return true
  now = after else return false
  (now.gloss.meaning, now.gloss.readings) == (own.gloss.meaning, own.gloss.readings)
    and (own.gloss.note == "" or now.gloss.note == own.gloss.note)
    and now.shape.variant_of == own.shape.variant_of
    and now.shape.is_only_a_part == own.shape.is_only_a_part
    and (own.shape.parts.is_empty() or now.shape == own.shape)
    and (every partner in own.partners { now.partners.has(partner) })
}

spec fn shape_after(hers: Shape?, starter: Shape?) -> Shape? {
  own = hers else return starter
  offered = starter else return own
  if own.parts.is_empty() {
    Shape { ..own, layout: offered.layout, parts: offered.parts }
  } else {
    own
  }
}

fn updated_shapes(hers: Map<Char, Shape>, starter: Map<Char, Shape>) -> Map<Char, Shape> {
  claim result.keys() == hers.keys() + starter.keys().filter(glyph => not hers.has(glyph))
  claim every glyph: Char {
    result.get(glyph) == shape_after(hers.get(glyph), starter.get(glyph))
  }

  var shapes = copy hers
  glyphs = starter.keys()
  for at, glyph in glyphs {
    invariant shapes.keys() == hers.keys() + glyphs[..at].filter(done => not hers.has(done))
    invariant every other: Char {
      shapes.get(other)
        == if glyphs[..at].has(other) {
          shape_after(hers.get(other), starter.get(other))
        } else {
          hers.get(other)
        }
    }

    offered = starter[glyph]
    own = hers.get(glyph) else offered
    shapes[glyph] = if own.layout == :whole {
      Shape { ..own, layout: offered.layout, parts: offered.parts }
    } else {
      own
    }
  }

  shapes
}

fn updated_glosses(
  hers: Map<Char, Gloss>,
  starter: Map<Char, Gloss>,
  taken_apart: [Char],
) -> Map<Char, Gloss> {
  claim every glyph: Char {
    result.get(glyph) == match (hers.get(glyph), starter.get(glyph)) {
      (some(own), some(offered)) if own.note == "" and taken_apart.has(glyph) =>
        some(Gloss { ..own, note: offered.note })
      (some(own), _) => some(own)
      (none, offered) => offered
    }
  }

  var glosses = copy hers
  for glyph, offered in starter {
    own = hers.get(glyph) else offered
    takes_note = own.note.is_empty() and taken_apart.has(glyph)
    glosses[glyph] = if takes_note { Gloss { ..own, note: offered.note } } else { own }
  }

  glosses
}
