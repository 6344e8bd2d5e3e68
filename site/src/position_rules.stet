// Where each piece is, stated from a picture of each layout. It doesn't read the columns of Slot,
// so a slip there can't change both the code and its claims.
part of places

// The rows of each layout, whose parts are a, b and c. A wrap that's open on a side is drawn where
// its parts mainly are.
table picture(layout: Layout) -> List<Str> {
  :whole                  => []
  :beside or :sled        => ["ab"]
  :stack                  => ["a", "b"]
  :arch or :roof or :hook => ["a", "b"]
  :beside3                => ["abc"]
  :stack3                 => ["a", "b", "c"]
  :two_below              => ["aa", "bc"]
  :two_above              => ["ab", "cc"]
  :two_left               => ["ac", "bc"]
  :two_right              => ["ab", "ac"]
  :box                    => ["aaa", "aba", "aaa"]
  :overlay                => []
}

// One step down from a holder, into one of the parts of its layout, counting from 0.
pub data Step { layout: Layout, part: Int } where 0 <= part < layout.slots.size

type Edge = left | right | top | bottom

spec fn route_of(path: [Step]) -> [Slot] { path.map(step => step.layout.slots[step.part]) }

// So every route has a path, and the claims below leave none out.
claim every slot: Slot {
  any layout: Layout { layout.slots.has(slot) }
}

// Both layers of an overlay fill the whole square.
spec fn touches(step: Step, edge: Edge) -> Bool {
  if step.layout == :overlay { return true }
  rows = picture(step.layout)
  letter = "abc"[step.part]
  match edge {
    :left => rows.any(row => row[0] == letter)
    :right => rows.any(row => row[row.size - 1] == letter)
    :top => rows[0].has(letter)
    :bottom => rows[rows.size - 1].has(letter)
  }
}

// A piece reaches an edge of the whole character if it, and all that holds it, touch that edge.
spec fn reaches(path: [Step], edge: Edge) -> Bool { path.all(step => touches(step, edge)) }

// A wrap's first part is the wrapper, and its second is what's wrapped.
spec fn is_in_a_wrap(path: [Step], part: Int) -> Bool {
  path.any(step => step.layout is :box | :arch | :roof | :hook | :sled and step.part == part)
}

spec fn is_mainly_seen(path: [Step], place: Place) -> Bool {
  (left, right) = (reaches(path, :left), reaches(path, :right))
  (top, bottom) = (reaches(path, :top), reaches(path, :bottom))
  match place {
    :anywhere => true
    :left => left and not right
    :right => right and not left
    :top => top and not bottom
    :bottom => bottom and not top
    :middle => not (left or right) or not (top or bottom)
    :outside => is_in_a_wrap(path, 0) and not is_in_a_wrap(path, 1)
    :inside => is_in_a_wrap(path, 1)
  }
}

// A piece is mainly on a side if it reaches that edge of the character, and not the opposite one.
pub proof fn main_positions_follow_the_pictures(path: [Step], place: Place) {
  claim is_mainly_at(route_of(path), place) == is_mainly_seen(path, place)

  spans_match_the_pictures(path)
}

// The wraps around a piece place it in any direction in which nothing else does, however deep it
// lies. If they disagree, it's in the middle.
pub proof fn wraps_fill_in_a_missing_direction(path: [Step]) {
  spec is_full_width = reaches(path, :left) and reaches(path, :right)
  spec is_full_height = reaches(path, :top) and reaches(path, :bottom)
  spec leftward = is_full_width and (is_in(path, :roof, 0) or is_in(path, :hook, 1))
  spec rightward = is_full_width and (is_in(path, :roof, 1) or is_in(path, :hook, 0))
  spec centered = (is_full_width and is_in(path, :arch, 1)) or (leftward and rightward)
  spec upward = is_full_height and is_in(path, :sled, 1)
  spec downward = is_full_height and is_in(path, :sled, 0)
  spec route = route_of(path)

  claim is_at(route, :left) == (is_mainly_seen(path, :left) or (leftward and not centered))
  claim is_at(route, :right) == (is_mainly_seen(path, :right) or (rightward and not centered))
  claim is_at(route, :top) == (is_mainly_seen(path, :top) or (upward and not downward))
  claim is_at(route, :bottom) == (is_mainly_seen(path, :bottom) or (downward and not upward))
  claim is_at(route, :middle)
    == (is_mainly_seen(path, :middle) or centered or (upward and downward))
  claim every place in [Place.anywhere, :outside, :inside] {
    is_at(route, place) == is_mainly_seen(path, place)
  }

  spans_match_the_pictures(path)
  additions_match_the_wraps(path)
  main_positions_follow_the_pictures(path, :outside)
  main_positions_follow_the_pictures(path, :inside)
}

spec fn is_in(path: [Step], layout: Layout, part: Int) -> Bool {
  path.any(step => step.layout == layout and step.part == part)
}

proof fn spans_match_the_pictures(path: [Step]) {
  claim reaches(path, :left) == (across(route_of(path)) is :all | :start)
  claim reaches(path, :right) == (across(route_of(path)) is :all | :end)
  claim reaches(path, :top) == (down(route_of(path)) is :all | :start)
  claim reaches(path, :bottom) == (down(route_of(path)) is :all | :end)

  prove every step: Step {
    slot = step.layout.slots[step.part]
    touches(step, :left) == (slot.across is :all | :start)
      and touches(step, :right) == (slot.across is :all | :end)
      and touches(step, :top) == (slot.down is :all | :start)
      and touches(step, :bottom) == (slot.down is :all | :end)
  }
}

proof fn additions_match_the_wraps(path: [Step]) {
  spec sideways = route_of(path).map(added_across)
  spec upright = route_of(path).map(added_down)
  claim sideways.has(:start) == (is_in(path, :roof, 0) or is_in(path, :hook, 1))
  claim sideways.has(:end) == (is_in(path, :roof, 1) or is_in(path, :hook, 0))
  claim sideways.has(:center) == is_in(path, :arch, 1)
  claim upright.has(:start) == is_in(path, :sled, 1)
  claim upright.has(:end) == is_in(path, :sled, 0)
  claim not upright.has(:center)
}
