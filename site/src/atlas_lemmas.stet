// Facts about routes and sound sets, which the claims of the atlas, the search and edits rest on.
part of atlas

// A list that has the whole, and the parts of everything in it, reaches every depth.
proof fn every_route_is_listed(
  shapes: Map<Char, Shape>,
  whole: Char,
  pieces: [Piece],
  route: Route,
) {
  require pieces.has(Piece { glyph: whole, route: [] })
  require every holder in pieces { has_parts_of(shapes, pieces, holder) }
  claim if glyph_at(shapes, whole, route) is some(glyph) { pieces.has(Piece { glyph, route }) }

  if route.size > 0 {
    every_route_is_listed(shapes, whole, pieces, route[..route.size - 1])
  }
}

// No shape is inside itself, so neither of two spots that have the same shape is within the other.
pub proof fn repeats_are_separate(atlas: Atlas, whole: Char, part: Char, a: Route, b: Route) {
  require glyph_at(atlas.shapes, whole, a) == part and glyph_at(atlas.shapes, whole, b) == part
  claim if is_within(a, b) { a == b }

  if is_within(a, b) and a.size > b.size {
    a_route_can_be_followed_in_stages(atlas.shapes, whole, a, b.size, part)
    prove atlas.pieces_of(part).has(Piece { glyph: part, route: a[b.size..] })
  }
}

proof fn a_route_can_be_followed_in_stages(
  shapes: Map<Char, Shape>,
  whole: Char,
  route: [Slot],
  stop: Int,
  holder: Char,
) {
  require 0 <= stop <= route.size and glyph_at(shapes, whole, route[..stop]) == holder
  claim glyph_at(shapes, whole, route) == glyph_at(shapes, holder, route[stop..])

  if stop < route.size {
    a_route_can_be_followed_in_stages(shapes, whole, route[..route.size - 1], stop, holder)
  }
}

pub proof fn main_parts_are_one_step_down(atlas: Atlas, whole: Char, part: Char) {
  claim if atlas.shapes.get(whole) is some(shape) {
    shape.parts.has(part)
      == atlas.pieces_of(whole).any(piece => piece.glyph == part and piece.route.size == 1)
  }

  if atlas.shapes.get(whole) is some(shape) and shape.parts.find(part) is some(at) {
    prove atlas.pieces_of(whole).has(Piece { glyph: part, route: [shape.layout.slots[at]] })
  }
}

proof fn no_breakdown_is_shorter(shapes: Map<Char, Shape>, whole: Char, pieces: [Piece]) {
  require pieces.all_distinct(it => it)
  require every piece in pieces { glyph_at(shapes, whole, piece.route) == piece.glyph }
  claim if comes_apart(shapes, whole) { pieces.size <= 24 }

  prove every all: List<Piece> {
    if is_breakdown(shapes, whole, all) { pieces.size <= all.size }
  } by {
    pigeonhole(pieces, it => it, all)
  }
}

// Each shape has no parts, or is as it was in a sound set.
pub spec fn adds_no_parts(before: Map<Char, Shape>, after: Map<Char, Shape>) -> Bool {
  every glyph, shape in after {
    has_sound_links(after, glyph, shape) and (shape.parts.is_empty() or before.get(glyph) == shape)
  }
}

pub proof fn sound_if_it_adds_no_parts(atlas: Atlas, shapes: Map<Char, Shape>) {
  claim if adds_no_parts(atlas.shapes, shapes) { is_sound(shapes) }

  if adds_no_parts(atlas.shapes, shapes) {
    prove every whole, _ in shapes { comes_apart(shapes, whole) } by {
      pieces = if atlas.shapes.has(whole) {
        atlas.pieces_of(whole)
      } else {
        [Piece { glyph: whole, route: [] }]
      }

      kept = pieces.filter(piece => glyph_at(shapes, whole, piece.route) == piece.glyph)
      prove every piece: Piece {
        pieces.has(piece) or glyph_at(shapes, whole, piece.route) != piece.glyph
      } by {
        no_route_is_new(atlas.shapes, shapes, whole, piece.route)
      }

      prove kept.size <= 24 and is_breakdown(shapes, whole, kept)
    }
  }
}

proof fn no_route_is_new(
  before: Map<Char, Shape>,
  after: Map<Char, Shape>,
  whole: Char,
  route: [Slot],
) {
  require adds_no_parts(before, after)
  claim if glyph_at(after, whole, route) is some(glyph) {
    glyph_at(before, whole, route) == glyph and (route.is_empty() or before.has(whole))
  }

  if route.size > 0 {
    no_route_is_new(before, after, whole, route[..route.size - 1])
  }
}

// Every shape is still there with its link and its star, and only one that had no parts has new
// ones.
pub spec fn only_gains(before: Map<Char, Shape>, after: Map<Char, Shape>) -> Bool {
  every glyph, shape in before {
    after.get(glyph) is some(now)
      and now.variant_of == shape.variant_of
      and now.is_only_a_part == shape.is_only_a_part
      and (shape.layout == :whole or now == shape)
  }
}

pub proof fn no_route_is_lost(
  before: Map<Char, Shape>,
  after: Map<Char, Shape>,
  whole: Char,
  route: [Slot],
) {
  require only_gains(before, after)
  claim if glyph_at(before, whole, route) is some(glyph) { glyph_at(after, whole, route) == glyph }

  if route.size > 0 {
    no_route_is_lost(before, after, whole, route[..route.size - 1])
  }
}
