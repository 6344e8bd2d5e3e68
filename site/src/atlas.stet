// What each character looks like: its parts, their parts, and its variant forms. There are no
// meanings here, so nothing that's worked out from an Atlas can depend on one.
import ./places { Layout, Route, Slot, is_within }

part atlas_lemmas
part loops

// This keeps searches quick. The busiest characters in everyday use have about a dozen.
pub const max_pieces = 24

// `parts` has a character for each of the layout's slots, in order.
pub data Shape {
  layout: Layout = :whole,
  parts: List<Char> = [],
  variant_of: Char? = none,
  is_only_a_part: Bool = false,
} where parts.size == layout.slots.size

// One occurrence of a shape inside a character. The character itself has the empty route.
pub data Piece { glyph: Char, route: Route }

pub type Flaw =
  | unknown_part(glyph: Char, part: Char)
  | unknown_variant(glyph: Char, other: Char)
  | variant_of_itself(glyph: Char)
  | inside_itself(glyph: Char)
  | too_many_pieces(glyph: Char)

pub type Atlas { pub readonly shapes: Map<Char, Shape>, pieces: Map<Char, List<Piece>> }
  claim every glyph, _ in @shapes { @pieces.has(glyph) }
  claim every glyph, list in @pieces { is_breakdown(@shapes, glyph, list) }
  claim every _, list in @pieces { list.size <= max_pieces and list.all_distinct(it => it) }
  claim every glyph, shape in @shapes { has_sound_links(@shapes, glyph, shape) }

pub fn Shape.part_in(self, slot: Slot) -> Char? {
  claim (result is not none) == @layout.slots.has(slot)
  claim every at, other in @layout.slots { other != slot or result == @parts[at] }

  @parts[try @layout.slots.find(slot)]
}

// What's found by following a route down from `whole`, if it leads anywhere.
pub spec fn glyph_at(shapes: Map<Char, Shape>, whole: Char, route: [Slot]) -> Char? {
  last = route.last() else return whole
  holder = try glyph_at(shapes, whole, route[..route.size - 1])
  (try shapes.get(holder)).part_in(last)
}

// The list has everything that any route leads to, however long, and has nothing else.
pub spec fn is_breakdown(shapes: Map<Char, Shape>, whole: Char, pieces: [Piece]) -> Bool {
  (every piece: Piece {
    pieces.has(piece) == (glyph_at(shapes, whole, piece.route) == piece.glyph)
  }) and (every piece in pieces { piece.route.is_empty() or piece.glyph != whole })
}

spec fn has_sound_links(shapes: Map<Char, Shape>, glyph: Char, shape: Shape) -> Bool {
  shape.parts.all(part => shapes.has(part))
    and (if shape.variant_of is some(other) { other != glyph and shapes.has(other) } else { true })
}

// It isn't inside itself, and has at most 24 pieces. The number is the rule's, and not max_pieces.
pub spec fn comes_apart(shapes: Map<Char, Shape>, whole: Char) -> Bool {
  any pieces: List<Piece> { pieces.size <= 24 and is_breakdown(shapes, whole, pieces) }
}

// All that's asked of a set.
pub spec fn is_sound(shapes: Map<Char, Shape>) -> Bool {
  every glyph, shape in shapes {
    has_sound_links(shapes, glyph, shape) and comes_apart(shapes, glyph)
  }
}

// `inner` is one of its parts, or lies inside one at any depth.
spec fn holds(shapes: Map<Char, Shape>, outer: Char, inner: Char) -> Bool {
  any route: Route {
    not route.is_empty() and glyph_at(shapes, outer, route) == inner
  }
}

pub spec fn has_a_loop(shapes: Map<Char, Shape>) -> Bool {
  any glyph: Char { holds(shapes, glyph, glyph) }
}

// The flaw is really there, and a loop is never passed off as anything else.
pub spec fn is_fair_reason(shapes: Map<Char, Shape>, flaw: Flaw) -> Bool {
  (flaw is :inside_itself(_) or not has_a_loop(shapes)) and match flaw {
    :unknown_part(glyph, part) =>
      shapes.get(glyph) is some(shape) and shape.parts.has(part) and not shapes.has(part)
    :unknown_variant(glyph, other) =>
      shapes.get(glyph)?.variant_of == other and not shapes.has(other)
    :variant_of_itself(glyph) => shapes.get(glyph)?.variant_of == glyph
    :inside_itself(glyph) => holds(shapes, glyph, glyph)
    :too_many_pieces(glyph) => not comes_apart(shapes, glyph)
  }
}

pub fn Atlas.of(take shapes: Map<Char, Shape>) -> Atlas {
  claim succeeds == is_sound(shapes)
  claim if fails flaw { is_fair_reason(shapes, flaw) }
  claim if succeeds { identical(result.shapes, shapes) }

  check_for_loops(shapes)
  var pieces = Map<Char, List<Piece>>()
  for glyph, shape in shapes {
    check_links(shapes, glyph, shape)
    pieces[glyph] = take_apart(shapes, glyph)
  }

  Atlas { shapes, pieces }
}

// The character itself and all that's inside it, outermost first. An unknown one has no pieces.
pub fn Atlas.pieces_of(self, glyph: Char) -> [Piece] {
  claim if @shapes.has(glyph) { is_breakdown(@shapes, glyph, result) }
  claim result.size <= 24 and result.all_distinct(it => it)

  list = @pieces.get(glyph) else return []
  list
}

// A link works in both directions, but links aren't chained, and looking alike counts for nothing.
pub fn Atlas.are_linked(self, a: Char, b: Char) -> Bool {
  claim result == (any glyph, shape in @shapes {
    (glyph == a and shape.variant_of == b) or (glyph == b and shape.variant_of == a)
  })

  @shapes.get(a)?.variant_of == b or @shapes.get(b)?.variant_of == a
}

pub fn Atlas.variants_of(self, glyph: Char) -> List<Char> {
  claim every other: Char {
    result.has(other) == (@shapes.has(other) and @are_linked(glyph, other))
  }

  @shapes.keys().filter(other => @are_linked(glyph, other))
}

fn check_links(shapes: Map<Char, Shape>, glyph: Char, shape: Shape) {
  claim succeeds == has_sound_links(shapes, glyph, shape)

  if shape.parts.first_where(part => not shapes.has(part)) is some(part) {
    fail Flaw.unknown_part(glyph, part)
  }

  other = shape.variant_of else return
  if other == glyph { fail Flaw.variant_of_itself(glyph) }
  if not shapes.has(other) { fail Flaw.unknown_variant(glyph, other) }
}

// Opens each piece in turn, and adds its parts to the end of the list.
pub fn take_apart(shapes: Map<Char, Shape>, whole: Char) -> List<Piece> {
  // Whatever holds a loop has no end of pieces, and would get the blame for it.
  proved require not has_a_loop(shapes)

  claim succeeds == comes_apart(shapes, whole)
  claim if fails flaw { is_fair_reason(shapes, flaw) }
  claim if succeeds { is_breakdown(shapes, whole, result) }
  claim if succeeds { result.size <= max_pieces and result.all_distinct(it => it) }

  var pieces: List<Piece> = [Piece { glyph: whole, route: [] }]
  var opened = 0
  while opened < pieces.size {
    invariant every piece in pieces { glyph_at(shapes, whole, piece.route) == piece.glyph }
    invariant every piece in pieces { piece.route.is_empty() or piece.glyph != whole }

    invariant pieces.size <= max_pieces and pieces.all_distinct(it => it)

    // No piece is listed before its holder has been opened, so opening one adds only new pieces.
    invariant every piece in pieces {
      piece.route.is_empty()
        or (any holder in pieces[..opened] { is_part_of(shapes, piece, holder) })
    }

    // When the loop ends every piece has been opened, which is what the lemma below needs.
    invariant every holder in pieces[..opened] { has_parts_of(shapes, pieces, holder) }

    parts = parts_of(shapes, pieces[opened])
    prove every part in parts { glyph_at(shapes, whole, part.route) == part.glyph }
    prove every part in parts { not pieces.has(part) }
    pieces.append(parts)
    proof no_breakdown_is_shorter(shapes, whole, pieces)
    if pieces.size > max_pieces { fail Flaw.too_many_pieces(whole) }
    opened += 1
  }

  prove every piece: Piece {
    pieces.has(piece) or glyph_at(shapes, whole, piece.route) != piece.glyph
  } by {
    every_route_is_listed(shapes, whole, pieces, piece.route)
  }

  pieces
}

fn parts_of(shapes: Map<Char, Shape>, holder: Piece) -> List<Piece> {
  claim every piece: Piece { result.has(piece) == is_part_of(shapes, piece, holder) }
  claim result.all_distinct(it => it)

  shape = shapes.get(holder.glyph) else return []
  shape.layout.slots.filter_map(slot => {
    Piece { glyph: try shape.part_in(slot), route: holder.route + [slot] }
  })
}

spec fn is_part_of(shapes: Map<Char, Shape>, piece: Piece, holder: Piece) -> Bool {
  last = piece.route.last() else return false
  shape = shapes.get(holder.glyph) else return false
  piece.route[..piece.route.size - 1] == holder.route and shape.part_in(last) == piece.glyph
}

spec fn has_parts_of(shapes: Map<Char, Shape>, pieces: [Piece], holder: Piece) -> Bool {
  every piece: Piece { pieces.has(piece) or not is_part_of(shapes, piece, holder) }
}
