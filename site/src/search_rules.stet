// What a reader can rely on from a search, and the lemmas for the parts that are offered next.
part of search

// However deep a part lies, pinning it finds the character.
pub proof fn found_at_any_depth(atlas: Atlas, whole: Char, route: Route, part: Char) {
  require atlas.shapes.get(whole)?.is_only_a_part == false
  require glyph_at(atlas.shapes, whole, route) == part
  claim is_candidate(atlas, [Pin { glyph: part }], whole)

  prove is_answer(atlas, [Pin { glyph: part }], atlas.pieces_of(whole), [
    Piece { glyph: part, route },
  ])
}

// Asking for a part twice never finds a character that has it in only one spot.
pub proof fn two_never_match_one(atlas: Atlas, whole: Char, first: Pin, second: Pin, spot: Route) {
  require first.glyph == second.glyph
  require every route: Route {
    if glyph_at(atlas.shapes, whole, route) is some(glyph) {
      route == spot or (glyph != first.glyph and not atlas.are_linked(first.glyph, glyph))
    }
  }

  claim not is_candidate(atlas, [first, second], whole)
}

// Nothing is counted for two pins, either by itself or as part of something larger. So 林 and 木
// together need a third tree.
pub proof fn no_piece_is_counted_twice(atlas: Atlas, pins: [Pin], found: Match, spot: Route) {
  require search(atlas, pins).has(found)
  claim every j in 0..found.pieces.size {
    every i in 0..j {
      not (is_within(spot, found.pieces[i].route) and is_within(spot, found.pieces[j].route))
    }
  }
}

// However many pins ask for one part, a match has at least that many of it and its linked forms.
pub proof fn never_matches_too_few(atlas: Atlas, pins: [Pin], found: Match, part: Char) {
  require search(atlas, pins).has(found)
  require every pin in pins { pin.glyph == part }

  spec alike = atlas.pieces_of(found.glyph)
    .filter(piece => piece.glyph == part or atlas.are_linked(part, piece.glyph))
  claim pins.size <= alike.size

  pigeonhole(found.pieces, piece => piece, alike)
}

// Asking for a part twice finds every character that has it in two spots, at whatever depths.
pub proof fn two_match_two(atlas: Atlas, whole: Char, part: Char, first: Route, second: Route) {
  require atlas.shapes.get(whole)?.is_only_a_part == false
  require first != second
  require glyph_at(atlas.shapes, whole, first) == part
  require glyph_at(atlas.shapes, whole, second) == part
  claim is_candidate(atlas, [Pin { glyph: part }, Pin { glyph: part }], whole)

  repeats_are_separate(atlas, whole, part, first, second)
  repeats_are_separate(atlas, whole, part, second, first)
  prove is_answer(atlas, [Pin { glyph: part }, Pin { glyph: part }], atlas.pieces_of(whole), [
    Piece { glyph: part, route: first },
    Piece { glyph: part, route: second },
  ])
}

// Another pin can take candidates away, but never brings a new one.
pub proof fn a_pin_only_narrows(atlas: Atlas, pins: [Pin], pin: Pin, glyph: Char) {
  claim if is_candidate(atlas, pins + [pin], glyph) { is_candidate(atlas, pins, glyph) }

  pieces = atlas.pieces_of(glyph)
  prove every chosen: List<Piece> {
    if is_answer(atlas, pins + [pin], pieces, chosen) {
      any fewer: List<Piece> { is_answer(atlas, pins, pieces, fewer) }
    }
  } by {
    if is_answer(atlas, pins + [pin], pieces, chosen) {
      prove is_answer(atlas, pins, pieces, chosen[..pins.size])
    }
  }
}

// Adding shapes, or taking apart some that were in one piece, never loses a candidate.
pub proof fn still_found_if_it_only_gains(before: Atlas, after: Atlas) {
  require only_gains(before.shapes, after.shapes)
  claim every pins: List<Pin> {
    every glyph: Char {
      if is_candidate(before, pins, glyph) { is_candidate(after, pins, glyph) }
    }
  }

  prove every whole, _ in before.shapes {
    every piece in before.pieces_of(whole) { after.pieces_of(whole).has(piece) }
  } by {
    no_route_is_lost(before.shapes, after.shapes, whole, piece.route)
  }
}

proof fn a_next_part_fits_a_piece(atlas: Atlas, pins: [Pin], part: Char, whole: Char) {
  claim if remains(atlas, pins, part, whole) {
    any piece in atlas.pieces_of(whole) {
      piece.glyph == part or atlas.are_linked(part, piece.glyph)
    }
  }
}

// Counting among today's matches gives the same number as searching the whole set again.
proof fn only_matches_can_remain(atlas: Atlas, pins: [Pin], matches: [Match], part: Char) {
  require matches.all_distinct(found => found.glyph)
  require every glyph: Char {
    matches.any(found => found.glyph == glyph) == is_candidate(atlas, pins, glyph)
  }

  claim matches.count(found => remains(atlas, pins, part, found.glyph))
    == candidate_count(atlas, pins + [Pin { glyph: part }])

  among_matches = matches.filter(found => remains(atlas, pins, part, found.glyph))
  among_all = atlas.shapes.keys().filter(glyph => remains(atlas, pins, part, glyph))
  prove every glyph in among_all { is_candidate(atlas, pins, glyph) } by {
    a_pin_only_narrows(atlas, pins, Pin { glyph: part }, glyph)
  }

  pigeonhole(among_matches, found => found.glyph, among_all)
  pigeonhole(among_all, glyph => glyph, among_matches.map(found => found.glyph))
}
