// Finds the characters that have all of the parts that a reader has pinned.
import json { Json }
import ./atlas { Atlas, Piece, glyph_at, no_route_is_lost, only_gains, repeats_are_separate }
import ./places { Place, Route, is_at, is_within, overlap }

part search_rules

pub data Pin { glyph: Char, place: Place = :anywhere, takes_variants: Bool = true }
pub Pin is Json

// A character that matches, and the piece of it that answers each pin, in the pins' order.
pub data Match { key glyph: Char, pieces: List<Piece> }

// A part that could be pinned next, and how many candidates that would leave.
pub data NextPart { key glyph: Char, remaining: Int }

// Every pin has a piece that fits it, and no two pins share any ink. So one tree can't stand for
// two, and nor can the trees of a pinned 林 be counted again.
pub spec fn is_answer(atlas: Atlas, pins: [Pin], pieces: [Piece], chosen: [Piece]) -> Bool {
  chosen.size == pins.size
    and (every i in 0..pins.size { pieces.has(chosen[i]) and fits(atlas, pins[i], chosen[i]) })
    and (every j in 0..chosen.size {
      every i in 0..j { not overlap(chosen[i].route, chosen[j].route) }
    })
}

pub spec fn is_candidate(atlas: Atlas, pins: [Pin], glyph: Char) -> Bool {
  shape = atlas.shapes.get(glyph) else return false
  not shape.is_only_a_part
    and (any chosen: List<Piece> { is_answer(atlas, pins, atlas.pieces_of(glyph), chosen) })
}

pub spec fn candidate_count(atlas: Atlas, pins: [Pin]) -> Int {
  atlas.shapes.keys().count(glyph => is_candidate(atlas, pins, glyph))
}

// The characters that have the least left over come first.
pub fn search(atlas: Atlas, pins: [Pin]) -> List<Match> {
  claim every glyph: Char {
    result.any(found => found.glyph == glyph) == is_candidate(atlas, pins, glyph)
  }

  claim every found in result {
    is_answer(atlas, pins, atlas.pieces_of(found.glyph), found.pieces)
  }

  claim result.all_distinct(found => found.glyph)
  claim result.size == candidate_count(atlas, pins)
  claim every i in 1..result.size {
    atlas.pieces_of(result[i - 1].glyph).size <= atlas.pieces_of(result[i].glyph).size
  }

  matches = atlas.shapes.keys().filter_map(glyph => match_of(atlas, pins, glyph))
  matches.sorted_by(found => atlas.pieces_of(found.glyph).size)
}

// The parts that would still leave a candidate, with those that leave the most first.
pub fn next_parts(atlas: Atlas, pins: [Pin]) -> List<NextPart> {
  claim every glyph: Char {
    result.any(part => part.glyph == glyph) == (candidate_count(atlas, pins + [Pin { glyph }]) > 0)
  }

  claim every part in result {
    part.remaining == candidate_count(atlas, pins + [Pin { glyph: part.glyph }])
  }

  claim result.all_distinct(part => part.glyph)
  claim every i in 1..result.size { result[i - 1].remaining >= result[i].remaining }

  matches = search(atlas, pins)
  remaining = count_by_next_part(atlas, pins, matches)
  prove every glyph: Char {
    (remaining.get(glyph) else 0) == candidate_count(atlas, pins + [Pin { glyph }])
  } by {
    only_matches_can_remain(atlas, pins, matches, glyph)
  }

  remaining
    .map((glyph, count) => NextPart { glyph, remaining: count })
    .sorted_by(it => -it.remaining)
}

// `whole` would be a candidate if `part` were pinned too.
spec fn remains(atlas: Atlas, pins: [Pin], part: Char, whole: Char) -> Bool {
  opaque
  is_candidate(atlas, pins + [Pin { glyph: part }], whole)
}

fn count_by_next_part(atlas: Atlas, pins: [Pin], matches: [Match]) -> Map<Char, Int> {
  claim every _, count in result { count > 0 }
  claim every part: Char {
    (result.get(part) else 0) == matches.count(found => remains(atlas, pins, part, found.glyph))
  }

  linked = atlas.shapes.keys().filter(glyph => atlas.shapes[glyph].variant_of is not none)
  var remaining = Map<Char, Int>()
  for at, found in matches {
    invariant every _, count in remaining { count > 0 }
    invariant every part: Char {
      (remaining.get(part) else 0)
        == matches[..at].count(done => remains(atlas, pins, part, done.glyph))
    }

    shapes = shapes_in(atlas, found.glyph, linked)
    prove every part: Char {
      shapes.has(part) or not remains(atlas, pins, part, found.glyph)
    } by {
      a_next_part_fits_a_piece(atlas, pins, part, found.glyph)
    }

    spec before = remaining
    for glyph in shapes {
      invariant every _, count in remaining { count > 0 }
      invariant every part: Char {
        is_done = shapes.has(part) and not _rest.has(part)
        (remaining.get(part) else 0)
          == (before.get(part) else 0) + Int(is_done and remains(atlas, pins, part, found.glyph))
      }

      if match_of(atlas, pins + [Pin { glyph }], found.glyph) is not none {
        remaining.get_or_insert(glyph, 0) += 1
      }
    }
  }

  remaining
}

// Every glyph that a pin could have and match something in this character. `linked` lists the
// shapes that name a variant, which saves going through the whole set for each piece.
fn shapes_in(atlas: Atlas, whole: Char, linked: [Char]) -> Set<Char> {
  proved require every glyph, shape in atlas.shapes {
    shape.variant_of is none or linked.has(glyph)
  }

  claim every piece in atlas.pieces_of(whole) { has_forms_of(atlas, result, piece.glyph) }

  var glyphs = Set<Char>()
  for at, piece in atlas.pieces_of(whole) {
    invariant every done in atlas.pieces_of(whole)[..at] { has_forms_of(atlas, glyphs, done.glyph) }

    glyphs.add(piece.glyph)
    if atlas.shapes[piece.glyph].variant_of is some(base) { glyphs.add(base) }
    spec before = glyphs
    forms = linked.filter(other => atlas.are_linked(other, piece.glyph))
    for next, form in forms {
      invariant every glyph: Char {
        glyphs.has(glyph) == (before.has(glyph) or forms[..next].has(glyph))
      }

      glyphs.add(form)
    }
  }

  glyphs
}

spec fn has_forms_of(atlas: Atlas, glyphs: Set<Char>, shape: Char) -> Bool {
  every form: Char {
    glyphs.has(form) or (form != shape and not atlas.are_linked(form, shape))
  }
}

pub fn fits(atlas: Atlas, pin: Pin, piece: Piece) -> Bool {
  // A different shape is only ever accepted when one of the two names the other as its variant.
  claim if result and piece.glyph != pin.glyph {
    pin.takes_variants
      and (atlas.shapes.get(piece.glyph)?.variant_of == pin.glyph
        or atlas.shapes.get(pin.glyph)?.variant_of == piece.glyph)
  }

  // The shape itself is always accepted where it's wanted, and so is a linked form that's allowed.
  claim if piece.glyph == pin.glyph
      or (pin.takes_variants and atlas.are_linked(pin.glyph, piece.glyph)) {
    result == is_at(piece.route, pin.place)
  }

  is_variant = pin.takes_variants and atlas.are_linked(pin.glyph, piece.glyph)
  (piece.glyph == pin.glyph or is_variant) and is_at(piece.route, pin.place)
}

fn match_of(atlas: Atlas, pins: [Pin], glyph: Char) -> Match? {
  claim (result is not none) == is_candidate(atlas, pins, glyph)
  claim if result is some(found) {
    found.glyph == glyph and is_answer(atlas, pins, atlas.pieces_of(glyph), found.pieces)
  }

  if (try atlas.shapes.get(glyph)).is_only_a_part { return none }
  Match { glyph, pieces: try assign(atlas, pins, atlas.pieces_of(glyph)) }
}

// Taking the first piece that fits isn't enough, since a later pin may need that very one. So this
// tries each in turn.
fn assign(atlas: Atlas, pins: [Pin], free: [Piece]) -> List<Piece>? {
  claim if result is some(chosen) { is_answer(atlas, pins, free, chosen) }
  claim if result is none {
    every chosen: List<Piece> { not is_answer(atlas, pins, free, chosen) }
  }

  [pin, ..] = pins else return some([])
  if pins.any(wanted => not free.any(piece => fits(atlas, wanted, piece))) { return none }
  for at, piece in free {
    invariant every chosen: List<Piece> {
      not (is_answer(atlas, pins, free, chosen) and free[..at].has(chosen[0]))
    }

    if not fits(atlas, pin, piece) { continue }
    left = free.filter(other => not overlap(piece.route, other.route))
    if assign(atlas, pins[1..], left) is some(others) { return [piece] + others }
    prove every chosen: List<Piece> {
      not (is_answer(atlas, pins, free, chosen) and chosen[0] == piece)
    } by {
      if chosen.size > 0 { prove not is_answer(atlas, pins[1..], left, chosen[1..]) }
    }
  }

  none
}
