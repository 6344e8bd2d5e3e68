// The steps that lead away from a character: out to those that hold it, and sideways to those that
// differ by one part.
import ./atlas { Atlas, Piece, Shape }
import ./places { Slot }

// How a shape shows up in a character that holds it.
pub table Depth | heading: Str {
  main_part     | "As a main part"
  deeper        | "Deeper inside"
  as_variant    | "In a linked variant form"
}

// `count` includes the linked variant forms.
pub data Holder { key glyph: Char, count: Int, depth: Depth }

// The characters that are the same but for what's in one slot.
pub data Swaps { key slot: Slot, glyphs: List<Char> }

pub fn holders(atlas: Atlas, part: Char) -> List<Holder> {
  claim every glyph: Char {
    result.any(holder => holder.glyph == glyph)
      == (atlas.shapes.has(glyph)
        and atlas.pieces_of(glyph).any(
          piece => piece.route.size > 0
            and (piece.glyph == part or atlas.are_linked(piece.glyph, part))
        ))
  }

  claim every holder in result {
    holder.count == atlas.pieces_of(holder.glyph).count(piece => is_held(atlas, piece, part))
  }

  atlas.shapes.keys().filter_map(glyph => as_holder(atlas, glyph, part))
}

pub fn sideways(atlas: Atlas, glyph: Char) -> List<Swaps> {
  shape = atlas.shapes.get(glyph) else return []
  groups = shape.layout.slots.map(slot => Swaps { slot, glyphs: swapping(atlas, shape, slot) })
  groups.filter(group => not group.glyphs.is_empty())
}

fn is_held(atlas: Atlas, piece: Piece, part: Char) -> Bool {
  not piece.route.is_empty() and (piece.glyph == part or atlas.are_linked(part, piece.glyph))
}

fn as_holder(atlas: Atlas, glyph: Char, part: Char) -> Holder? {
  pieces = atlas.pieces_of(glyph)
  count = pieces.count(piece => is_held(atlas, piece, part))
  if count == 0 { return none }
  depth: Depth = if pieces.any(piece => piece.glyph == part and piece.route.size == 1) {
    :main_part
  } else if pieces.any(piece => piece.glyph == part and piece.route.size > 1) {
    :deeper
  } else {
    :as_variant
  }

  Holder { glyph, count, depth }
}

fn swapping(atlas: Atlas, shape: Shape, changed: Slot) -> List<Char> {
  claim every glyph, other in atlas.shapes {
    result.has(glyph)
      == (other.layout == shape.layout
        and (every slot in shape.layout.slots {
          (other.part_in(slot) != shape.part_in(slot)) == (slot == changed)
        }))
  }

  atlas.shapes.keys().filter(glyph => differs_only_in(shape, atlas.shapes[glyph], changed))
}

fn differs_only_in(a: Shape, b: Shape, changed: Slot) -> Bool {
  a.layout == b.layout
    and a.layout.slots.all(slot => (a.part_in(slot) == b.part_in(slot)) != (slot == changed))
}

// The last few characters that were looked at. Going back to one drops those that came after it.
pub fn extend_trail(edit trail: List<Char>, glyph: Char) {
  claim trail.last() == glyph

  if trail.find(glyph) is some(earlier) { trail.truncate(earlier) }
  trail.push(glyph)
  if trail.size > trail_length { _ = trail.remove(0) }
}

const trail_length = 8
