// The steps that lead away from a character: out to those that hold it, and sideways to those that
// differ by one part.
import ./atlas { Atlas, Piece, Shape, main_parts_are_one_step_down }
import ./places { Slot, is_within }

// How a shape shows up in a character that holds it.
pub table Depth | heading: Str {
  main_part     | "As a main part"
  deeper        | "Deeper inside"
  as_variant    | "In a linked variant form"
}

// `count` includes the linked variant forms, but no ink is counted twice.
pub data Holder { key glyph: Char, count: Int, depth: Depth }

// The characters that are the same but for what's in one slot.
pub data Swaps { key slot: Slot, glyphs: List<Char> }

pub fn holders(atlas: Atlas, part: Char) -> List<Holder> {
  claim every glyph: Char {
    result.any(holder => holder.glyph == glyph)
      == (atlas.shapes.has(glyph)
        and glyph != part
        and atlas.pieces_of(glyph).any(
          piece => piece.route.size > 0
            and (piece.glyph == part or atlas.are_linked(piece.glyph, part))
        ))
  }

  claim every holder in result { holder.count == times_held(atlas, holder.glyph, part) }

  // The headings go by the shape itself, so one that's there only in a linked form is set apart.
  claim every holder in result { holder.depth == depth_of(atlas, holder.glyph, part) }

  claim result.all_distinct(holder => holder.glyph)

  // No step leads to itself.
  claim every holder in result { holder.glyph != part }

  atlas.shapes.keys().filter_map(glyph => as_holder(atlas, glyph, part))
}

pub fn sideways(atlas: Atlas, glyph: Char) -> List<Swaps> {
  claim every slot: Slot {
    every other: Char {
      result.any(group => group.slot == slot and group.glyphs.has(other))
        == is_one_swap_away(atlas, glyph, other, slot)
    }
  }

  // No heading is repeated or left empty, nothing is listed twice, and no step leads to itself.
  claim result.all_distinct(group => group.slot)
  claim every group in result {
    group.glyphs.size > 0 and group.glyphs.all_distinct(it => it) and not group.glyphs.has(glyph)
  }

  shape = atlas.shapes.get(glyph) else return []
  prove every slot in shape.layout.slots {
    every other: Char {
      swapping(atlas, shape, slot).has(other) == is_one_swap_away(atlas, glyph, other, slot)
    }
  }

  groups = shape.layout.slots.map(slot => Swaps { slot, glyphs: swapping(atlas, shape, slot) })
  groups.filter(group => not group.glyphs.is_empty())
}

// 老 is drawn from its own linked form, 耂. The two are one, so only the innermost is counted.
pub spec fn times_held(atlas: Atlas, holder: Char, part: Char) -> Int {
  forms = atlas.pieces_of(holder).filter(
    piece => piece.route.size > 0 and (piece.glyph == part or atlas.are_linked(piece.glyph, part))
  )

  forms.count(outer => not forms.any(inner => {
    inner.route.size > outer.route.size and is_within(inner.route, outer.route)
  }))
}

pub spec fn depth_of(atlas: Atlas, holder: Char, part: Char) -> Depth {
  if atlas.shapes.get(holder) is some(shape) and shape.parts.has(part) { return :main_part }
  is_inside = atlas.pieces_of(holder).any(piece => piece.route.size > 0 and piece.glyph == part)
  if is_inside { :deeper } else { :as_variant }
}

// They have the same layout, and the same parts in every slot but this one.
pub spec fn is_one_swap_away(atlas: Atlas, from: Char, to: Char, changed: Slot) -> Bool {
  a = atlas.shapes.get(from) else return false
  b = atlas.shapes.get(to) else return false
  a.layout == b.layout
    and a.layout.slots.has(changed)
    and (every at, slot in a.layout.slots { (a.parts[at] != b.parts[at]) == (slot == changed) })
}

fn is_held(atlas: Atlas, piece: Piece, part: Char) -> Bool {
  not piece.route.is_empty() and (piece.glyph == part or atlas.are_linked(part, piece.glyph))
}

fn lies_inside(inner: Piece, outer: Piece) -> Bool {
  inner.route.size > outer.route.size and inner.route.starts_with(outer.route)
}

fn as_holder(atlas: Atlas, glyph: Char, part: Char) -> Holder? {
  claim if result is some(holder) {
    holder.glyph == glyph
      and holder.count == times_held(atlas, glyph, part)
      and (not atlas.shapes.has(glyph) or holder.depth == depth_of(atlas, glyph, part))
  }

  proof main_parts_are_one_step_down(atlas, glyph, part)
  pieces = atlas.pieces_of(glyph)
  forms = pieces.filter(piece => is_held(atlas, piece, part))
  if glyph == part or forms.is_empty() { return none }
  count = forms.count(outer => not forms.any(inner => lies_inside(inner, outer)))
  depth: Depth = if pieces.any(piece => piece.glyph == part and piece.route.size == 1) {
    :main_part
  } else if pieces.any(piece => piece.glyph == part and piece.route.size > 1) {
    :deeper
  } else {
    :as_variant
  }

  Holder { glyph, count, depth }
}

fn swapping(atlas: Atlas, shape: Shape, changed: Slot) -> List<Char> {
  claim every glyph, other in atlas.shapes {
    result.has(glyph)
      == (other.layout == shape.layout
        and (every slot in shape.layout.slots {
          (other.part_in(slot) != shape.part_in(slot)) == (slot == changed)
        }))
  }

  claim every glyph in result { atlas.shapes.has(glyph) }
  claim result.all_distinct(it => it)

  atlas.shapes.keys().filter(glyph => differs_only_in(shape, atlas.shapes[glyph], changed))
}

fn differs_only_in(a: Shape, b: Shape, changed: Slot) -> Bool {
  a.layout == b.layout
    and a.layout.slots.all(slot => (a.part_in(slot) == b.part_in(slot)) != (slot == changed))
}

// The last few characters that were looked at. Going back to one drops those that came after it.
pub fn extend_trail(edit trail: List<Char>, glyph: Char) {
  claim trail.last() == glyph

  if trail.find(glyph) is some(earlier) { trail.truncate(earlier) }
  trail.push(glyph)
  if trail.size > trail_length { _ = trail.remove(0) }
}

const trail_length = 8
