// Finds a character that's inside itself, however long the way round is.
part of atlas

// The search begins at the suspects, so if one of them made the loop, that's the one to be named.
pub fn check_for_loops(shapes: Map<Char, Shape>, suspects: [Char] = []) {
  claim succeeds == not has_a_loop(shapes)
  claim if fails flaw { is_fair_reason(shapes, flaw) }
  claim if fails { not is_sound(shapes) }

  proof a_sound_set_has_no_loop(shapes)
  var cleared = Set<Char>()
  starts = suspects.list() + shapes.keys()
  for at, start in starts {
    invariant are_clear(shapes, cleared)
    invariant every done in starts[..at] { cleared.has(done) }

    if not cleared.has(start) { clear(shapes, start, edit cleared) }
  }
}

// Goes down from `start`, and clears each shape once all of its parts have been. It keeps a path of
// its own, since a file can nest more deeply than calls can.
fn clear(shapes: Map<Char, Shape>, start: Char, edit cleared: Set<Char>) {
  proved require are_clear(shapes, cleared)
  claim if succeeds { are_clear(shapes, cleared) and cleared.has(start) }
  claim every glyph in old cleared { cleared.has(glyph) }
  claim if fails flaw {
    flaw is :inside_itself(glyph) and holds(shapes, glyph, glyph)
  }

  var path: List<Char> = [start], entered = Set.of([start])
  while path.last() is some(holder) {
    invariant are_clear(shapes, cleared) and entered.has(start)
    invariant every glyph in old cleared { cleared.has(glyph) }
    invariant every glyph in entered { cleared.has(glyph) or path.has(glyph) }
    invariant every inner in 0..path.size {
      every outer in 0..inner {
        holds_at_depth(shapes, path[outer], path[inner], inner - outer)
      }
    }

    if first_uncleared_part(shapes, holder, cleared) is some(part) {
      prove every at, outer in path { holds_at_depth(shapes, outer, part, path.size - at) } by {
        a_part_is_one_deeper(shapes, outer, holder, part, path.size - at - 1)
      }

      if not entered.add(part) { fail Flaw.inside_itself(part) }
      path.push(part)
    } else {
      prove cleared.has(holder) or not holds(shapes, holder, holder) by {
        holds_only_what_is_clear(shapes, cleared, holder)
      }

      cleared.add(holder)
      _ = path.pop()
    }
  }
}

fn first_uncleared_part(shapes: Map<Char, Shape>, holder: Char, cleared: Set<Char>) -> Char? {
  (try shapes.get(holder)).parts.first_where(part => not cleared.has(part))
}

// None of them is inside itself, and their parts are among them.
spec fn are_clear(shapes: Map<Char, Shape>, glyphs: Set<Char>) -> Bool {
  every glyph in glyphs {
    not holds(shapes, glyph, glyph) and has_parts_in(shapes, glyph, glyphs)
  }
}

spec fn has_parts_in(shapes: Map<Char, Shape>, holder: Char, glyphs: Set<Char>) -> Bool {
  if shapes.get(holder) is some(shape) { shape.parts.all(part => glyphs.has(part)) } else { true }
}

spec fn holds_at_depth(shapes: Map<Char, Shape>, outer: Char, inner: Char, depth: Int) -> Bool {
  any route: Route {
    route.size == depth and glyph_at(shapes, outer, route) == inner
  }
}

proof fn a_part_is_one_deeper(
  shapes: Map<Char, Shape>,
  outer: Char,
  holder: Char,
  part: Char,
  depth: Int,
) {
  require 0 <= depth < Size.max_items()
  require if depth == 0 { outer == holder } else { holds_at_depth(shapes, outer, holder, depth) }
  require shapes.get(holder) is some(shape) and shape.parts.has(part)
  claim holds_at_depth(shapes, outer, part, depth + 1)

  shape = shapes[holder]
  if shape.parts.find(part) is some(at) {
    slot = shape.layout.slots[at]
    prove every route: Route {
      if route.size == depth and glyph_at(shapes, outer, route) == holder {
        holds_at_depth(shapes, outer, part, depth + 1)
      }
    } by {
      holds_by_way_of(shapes, outer, route + [slot], part)
    }
  }
}

proof fn holds_by_way_of(shapes: Map<Char, Shape>, outer: Char, route: Route, inner: Char) {
  claim glyph_at(shapes, outer, route) != inner or holds_at_depth(shapes, outer, inner, route.size)
}

proof fn a_sound_set_has_no_loop(shapes: Map<Char, Shape>) {
  claim not (is_sound(shapes) and has_a_loop(shapes))

  prove every piece: Piece {
    piece.route.is_empty()
      or glyph_at(shapes, piece.glyph, piece.route) != piece.glyph
      or not is_sound(shapes)
  } by {
    routes_begin_in_the_set(shapes, piece.glyph, piece.route)
  }
}

proof fn routes_begin_in_the_set(shapes: Map<Char, Shape>, whole: Char, route: [Slot]) {
  claim route.is_empty() or glyph_at(shapes, whole, route) is none or shapes.has(whole)

  if route.size > 0 {
    routes_begin_in_the_set(shapes, whole, route[..route.size - 1])
  }
}

proof fn holds_only_what_is_clear(shapes: Map<Char, Shape>, cleared: Set<Char>, holder: Char) {
  require are_clear(shapes, cleared) and has_parts_in(shapes, holder, cleared)
  claim cleared.has(holder) or not holds(shapes, holder, holder)

  prove every route: Route {
    route.is_empty() or glyph_at(shapes, holder, route) != holder or cleared.has(holder)
  } by {
    routes_lead_to_what_is_clear(shapes, cleared, holder, route)
  }
}

proof fn routes_lead_to_what_is_clear(
  shapes: Map<Char, Shape>,
  cleared: Set<Char>,
  holder: Char,
  route: [Slot],
) {
  require are_clear(shapes, cleared) and has_parts_in(shapes, holder, cleared)
  claim if glyph_at(shapes, holder, route) is some(glyph) { route.is_empty() or cleared.has(glyph) }

  if route.size > 0 {
    routes_lead_to_what_is_clear(shapes, cleared, holder, route[..route.size - 1])
  }
}
