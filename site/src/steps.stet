// The steps that lead away from a character: out to those that hold it, and sideways to those that
// differ in one place, or only in how their parts are placed.
import ./atlas { Atlas, Piece, Shape, main_parts_are_one_step_down }
import ./places { Layout, Slot, is_within }

// How a shape shows up in a character that holds it.
pub table Depth | heading: Str {
  main_part     | "As a main part"
  deeper        | "Deeper inside"
  as_variant    | "In a linked variant form"
}

// `count` includes the linked variant forms, but no ink is counted twice.
pub data Holder { key glyph: Char, count: Int, depth: Depth }

// What a step sideways changes: where the parts are, or what's in one slot.
pub type Difference = placing | within(Slot)

// The characters that are one step sideways, under one heading.
pub data Neighbors { key difference: Difference, glyphs: List<Char> }

pub fn Difference.heading(self) -> Text {
  match self {
    :placing => "The same parts, placed differently"
    :within(slot) => "A different {slot.label}"
  }
}

pub fn holders(atlas: Atlas, part: Char) -> List<Holder> {
  // It lists just the other entries that hold the part or a linked form, so no step leads to
  // itself.
  claim every glyph: Char {
    result.any(holder => holder.glyph == glyph)
      == (atlas.shapes.has(glyph)
        and glyph != part
        and atlas.pieces_of(glyph).any(
          piece => piece.route.size > 0
            and (piece.glyph == part or atlas.are_linked(piece.glyph, part))
        ))
  }

  claim every holder in result { holder.count == times_held(atlas, holder.glyph, part) }

  // The headings go by the shape itself, so one that's there only in a linked form is set apart.
  claim every holder in result { holder.depth == depth_of(atlas, holder.glyph, part) }

  claim result.all_distinct(holder => holder.glyph)

  atlas.shapes.keys().filter_map(glyph => as_holder(atlas, glyph, part))
}

pub fn sideways(atlas: Atlas, glyph: Char) -> List<Neighbors> {
  claim every difference: Difference {
    every other: Char {
      result.any(group => group.difference == difference and group.glyphs.has(other))
        == is_one_step_away(atlas, glyph, other, difference)
    }
  }

  // No heading is repeated or left empty, nothing is listed twice, and no step leads to itself.
  claim result.all_distinct(group => group.difference.heading())
  claim every group in result {
    group.glyphs.size > 0 and group.glyphs.all_distinct(it => it) and not group.glyphs.has(glyph)
  }

  // The same parts go first.
  claim every at in 1..result.size { result[at].difference != :placing }

  shape = atlas.shapes.get(glyph) else return []
  differences =
    [Difference.placing] + slots_to_change(shape.layout).map(slot => Difference.within(slot))
  prove differences.all_distinct(difference => difference.heading())
  prove every difference: Difference {
    every other: Char {
      differences.has(difference) or not is_one_step_away(atlas, glyph, other, difference)
    }
  } by {
    cases shape.layout
  }

  groups = differences.map(difference => {
    Neighbors { difference, glyphs: differing(atlas, glyph, difference) }
  })

  prove groups.all_distinct(group => group.difference.heading())
  groups.filter(group => not group.glyphs.is_empty())
}

// If one entry lists another, that one lists it too, under the same heading and no other.
pub proof fn a_step_sideways_leads_back(atlas: Atlas, from: Char, to: Char) {
  claim every group in sideways(atlas, from) {
    not group.glyphs.has(to)
      or sideways(atlas, to)
        .any(back => back.difference == group.difference and back.glyphs.has(from))
  }

  claim every first in sideways(atlas, from) {
    every second in sideways(atlas, from) {
      first.difference == second.difference or not (first.glyphs.has(to) and second.glyphs.has(to))
    }
  }

  prove every first: Difference {
    every second: Difference {
      first == second
        or not (is_one_step_away(atlas, from, to, first)
          and is_one_step_away(atlas, from, to, second))
    }
  }
}

// 老 is drawn from its own linked form, 耂. The two are one, so only the innermost is counted.
pub spec fn times_held(atlas: Atlas, holder: Char, part: Char) -> Int {
  forms = atlas.pieces_of(holder).filter(
    piece => piece.route.size > 0 and (piece.glyph == part or atlas.are_linked(piece.glyph, part))
  )

  forms.count(outer => not forms.any(inner => {
    inner.route.size > outer.route.size and is_within(inner.route, outer.route)
  }))
}

pub spec fn depth_of(atlas: Atlas, holder: Char, part: Char) -> Depth {
  if atlas.shapes.get(holder) is some(shape) and shape.parts.has(part) { return :main_part }
  is_inside = atlas.pieces_of(holder).any(piece => piece.route.size > 0 and piece.glyph == part)
  if is_inside { :deeper } else { :as_variant }
}

pub spec fn is_one_step_away(atlas: Atlas, from: Char, to: Char, difference: Difference) -> Bool {
  a = atlas.shapes.get(from) else return false
  b = atlas.shapes.get(to) else return false
  match difference {
    :placing => from != to and a.parts.size > 0 and is_permutation(a.parts, b.parts)
    :within(slot) => is_one_swap_away(a, b, slot) or is_one_side_away(a, b, slot)
  }
}

// They have the same layout, and the same parts in every slot but this one.
spec fn is_one_swap_away(a: Shape, b: Shape, changed: Slot) -> Bool {
  a.layout == b.layout
    and a.layout.slots.has(changed)
    and (every at, slot in a.layout.slots { (a.parts[at] != b.parts[at]) == (slot == changed) })
}

// One has two parts and the other three. What's changed is opposite the one side that they share,
// or between the two.
spec fn is_one_side_away(a: Shape, b: Shape, changed: Slot) -> Bool {
  shared = [Slot.left, :right, :top, :bottom].map(side => {
    whole_side(a, side) is not none and whole_side(a, side) == whole_side(b, side)
  })

  min(a.parts.size, b.parts.size) == 2
    and max(a.parts.size, b.parts.size) == 3
    and match (shared[0], shared[1], shared[2], shared[3]) {
      (true, true, _, _) => changed == :center
      (_, _, true, true) => changed == :middle
      (true, _, _, _) => changed == :right
      (_, true, _, _) => changed == :left
      (_, _, true, _) => changed == :bottom
      (_, _, _, true) => changed == :top
      else => false
    }
}

// The part that makes up all of one side. This names the layouts, and doesn't read their slots.
spec fn whole_side(shape: Shape, side: Slot) -> Char? {
  match (side, shape.layout) {
    (:left, :beside | :beside3 | :two_right) => shape.parts.first()
    (:right, :beside | :beside3 | :two_left) => shape.parts.last()
    (:top, :stack | :stack3 | :two_below) => shape.parts.first()
    (:bottom, :stack | :stack3 | :two_above) => shape.parts.last()
    else => none
  }
}

fn is_held(atlas: Atlas, piece: Piece, part: Char) -> Bool {
  not piece.route.is_empty() and (piece.glyph == part or atlas.are_linked(part, piece.glyph))
}

fn lies_inside(inner: Piece, outer: Piece) -> Bool {
  inner.route.size > outer.route.size and inner.route.starts_with(outer.route)
}

fn as_holder(atlas: Atlas, glyph: Char, part: Char) -> Holder? {
  claim if result is some(holder) {
    holder.glyph == glyph
      and holder.count == times_held(atlas, glyph, part)
      and (not atlas.shapes.has(glyph) or holder.depth == depth_of(atlas, glyph, part))
  }

  proof main_parts_are_one_step_down(atlas, glyph, part)
  pieces = atlas.pieces_of(glyph)
  forms = pieces.filter(piece => is_held(atlas, piece, part))
  if glyph == part or forms.is_empty() { return none }
  count = forms.count(outer => not forms.any(inner => lies_inside(inner, outer)))
  depth: Depth = if pieces.any(piece => piece.glyph == part and piece.route.size == 1) {
    :main_part
  } else if pieces.any(piece => piece.glyph == part and piece.route.size > 1) {
    :deeper
  } else {
    :as_variant
  }

  Holder { glyph, count, depth }
}

// A layout's own slots, and the one that a step between two parts and three adds, in the page's
// order.
fn slots_to_change(layout: Layout) -> List<Slot> {
  claim result.all_distinct(slot => Difference.within(slot).heading())
  claim every slot in layout.slots { result.has(slot) }

  match layout {
    :beside => [:left, :center, :right]
    :stack => [:top, :middle, :bottom]
    :two_below => [:top, :bottom_left, :bottom_right, :bottom]
    :two_above => [:top, :top_left, :top_right, :bottom]
    :two_left => [:left, :top_left, :bottom_left, :right]
    :two_right => [:left, :top_right, :bottom_right, :right]
    else => layout.slots
  }
}

fn differing(atlas: Atlas, glyph: Char, difference: Difference) -> List<Char> {
  claim every other: Char {
    result.has(other) == is_one_step_away(atlas, glyph, other, difference)
  }

  claim result.all_distinct(it => it)

  shape = atlas.shapes[glyph]
  atlas.shapes.keys()
    .filter(other => other != glyph and differs_by(shape, atlas.shapes[other], difference))
}

fn differs_by(a: Shape, b: Shape, difference: Difference) -> Bool {
  match difference {
    :placing => has_the_same_parts(a, b)
    :within(slot) => differs_only_in(a, b, slot) or differs_across_layouts(a, b, slot)
  }
}

fn has_the_same_parts(a: Shape, b: Shape) -> Bool {
  claim result == (a.parts.size > 0 and is_permutation(a.parts, b.parts))

  proof permutation_size(a.parts, b.parts)
  if a.parts.is_empty() or a.parts.size != b.parts.size { return false }
  (a.parts + b.parts).all(
    part => a.parts.count(it => it == part) == b.parts.count(it => it == part)
  )
}

fn differs_only_in(a: Shape, b: Shape, changed: Slot) -> Bool {
  claim result == is_one_swap_away(a, b, changed)

  a.layout == b.layout
    and a.layout.slots.has(changed)
    and a.layout.slots.all(slot => (a.part_in(slot) == b.part_in(slot)) != (slot == changed))
}

// Between two parts and three, all that isn't a shared side counts as one part.
fn differs_across_layouts(a: Shape, b: Shape, changed: Slot) -> Bool {
  claim result == is_one_side_away(a, b, changed)

  if (a.parts.size, b.parts.size) is not (2, 3) | (3, 2) { return false }
  match changed {
    :left => shares(a, b, :right) and not shares(a, b, :left)
    :center => shares(a, b, :left) and shares(a, b, :right)
    :right => shares(a, b, :left) and not shares(a, b, :right)
    :top => shares(a, b, :bottom) and not shares(a, b, :top)
    :middle => shares(a, b, :top) and shares(a, b, :bottom)
    :bottom => shares(a, b, :top) and not shares(a, b, :bottom)
    else => false
  }
}

// Corners, wraps and layers have slots of their own, so one that's named for a side is all of it.
fn shares(a: Shape, b: Shape, side: Slot) -> Bool {
  a.part_in(side) is some(part) and b.part_in(side) == part
}
