// How a character's square is divided among its parts, and what "on the left" means for a part
// that lies several levels down.
import json { Json }

part position_rules

// The share of one direction that a slot takes up. `start` is the left or the top.
pub type Span = all | start | center | end

// Whether a slot wraps around its neighbor, is wrapped by it, or neither.
pub type Ring = neither | outer | inner

pub table Slot | label: Str     | across: Span | down: Span | ring: Ring {
  left         | "left"         | :start       | :all       | :neither
  center       | "middle"       | :center      | :all       | :neither
  right        | "right"        | :end         | :all       | :neither
  top          | "top"          | :all         | :start     | :neither
  middle       | "middle"       | :all         | :center    | :neither
  bottom       | "bottom"       | :all         | :end       | :neither
  top_left     | "top left"     | :start       | :start     | :neither
  top_right    | "top right"    | :end         | :start     | :neither
  bottom_left  | "bottom left"  | :start       | :end       | :neither
  bottom_right | "bottom right" | :end         | :end       | :neither
  wall         | "outside"      | :all         | :all       | :outer
  walled       | "inside"       | :center      | :center    | :inner
  cover        | "outside"      | :all         | :start     | :outer
  covered      | "inside"       | :all         | :end       | :inner
  roof         | "outside"      | :all         | :start     | :outer
  roofed       | "inside"       | :all         | :end       | :inner
  hook         | "outside"      | :all         | :start     | :outer
  hooked       | "inside"       | :all         | :end       | :inner
  cradle       | "outside"      | :start       | :all       | :outer
  cradled      | "inside"       | :end         | :all       | :inner
  under        | "first layer"  | :all         | :all       | :neither
  over         | "second layer" | :all         | :all       | :neither
}

// A wrap divides the square mainly in one direction. These say where its parts lie in the other.
table added_across(slot: Slot) -> Span {
  :roof or :hooked => :start
  :covered         => :center
  :hook or :roofed => :end
  else             => :all
}

table added_down(slot: Slot) -> Span {
  :cradled => :start
  :cradle  => :end
  else     => :all
}

pub table Layout | label: Str                 | slots: List<Slot> {
  whole          | "One piece"                | []
  beside         | "Side by side"             | [:left, :right]
  stack          | "One over another"         | [:top, :bottom]
  beside3        | "Three across"             | [:left, :center, :right]
  stack3         | "Three down"               | [:top, :middle, :bottom]
  two_below      | "One over two"             | [:top, :bottom_left, :bottom_right]
  two_above      | "Two over one"             | [:top_left, :top_right, :bottom]
  two_left       | "Two on the left"          | [:top_left, :bottom_left, :right]
  two_right      | "Two on the right"         | [:left, :top_right, :bottom_right]
  box            | "Boxed in"                 | [:wall, :walled]
  arch           | "Under an arch"            | [:cover, :covered]
  roof           | "Wrapped from top left"    | [:roof, :roofed]
  hook           | "Wrapped from top right"   | [:hook, :hooked]
  sled           | "Wrapped from bottom left" | [:cradle, :cradled]
  overlay        | "Drawn through each other" | [:under, :over]
}

claim every layout: Layout {
  every i, slot in layout.slots { layout.slots.find(slot) == i }
}

// Where a reader says that she saw a part, in the character as a whole.
pub table Place | label: Str | phrase: Str {
  anywhere      | "Anywhere" | "anywhere"
  left          | "Left"     | "on the left"
  right         | "Right"    | "on the right"
  top           | "Top"      | "at the top"
  bottom        | "Bottom"   | "at the bottom"
  middle        | "Middle"   | "in the middle"
  outside       | "Outside"  | "outside"
  inside        | "Inside"   | "inside"
}

pub Place is Json

// A route lists the slots to go through, from the whole character down to one of its pieces.
pub type Route = List<Slot>

pub fn is_at(route: [Slot], place: Place) -> Bool {
  // What a wrap adds never costs a piece one of its main positions.
  claim if is_mainly_at(route, place) { result }

  is_mainly_at(route, place) or is_also_at(route, place)
}

// A piece is on a side only if nothing lies beyond it. So the left half of a right half is in the
// middle, and one piece can be in two places, as a top left corner is.
fn is_mainly_at(route: [Slot], place: Place) -> Bool {
  match place {
    :anywhere => true
    :left => across(route) == :start
    :right => across(route) == :end
    :top => down(route) == :start
    :bottom => down(route) == :end
    :middle => across(route) == :center or down(route) == :center
    :outside => route.any(slot => slot.ring == :outer) and not is_wrapped(route)
    :inside => is_wrapped(route)
  }
}

// The positions that wraps add, as 辶 is mainly on the left of 道, and also runs along its bottom.
fn is_also_at(route: [Slot], place: Place) -> Bool {
  match place {
    :left => also_across(route) == :start
    :right => also_across(route) == :end
    :top => also_down(route) == :start
    :bottom => also_down(route) == :end
    :middle => also_across(route) == :center or also_down(route) == :center
    :anywhere | :outside | :inside => false
  }
}

// No piece is ever found on both of two opposite sides.
pub proof fn opposite_places_exclude_each_other(route: [Slot]) {
  claim not (is_at(route, :left) and is_at(route, :right))
  claim not (is_at(route, :top) and is_at(route, :bottom))
  claim not (is_at(route, :outside) and is_at(route, :inside))
}

// One answer to "where is it?", for pinning a piece where it's mainly seen. If the piece's own slot
// is also true of the whole character, that's the one that a reader expects.
pub fn place_of(route: [Slot]) -> Place {
  claim is_at(route, result) and is_mainly_at(route, result)
  claim (result == :anywhere)
    == (every place: Place { place == :anywhere or not is_mainly_at(route, place) })

  likeliest_first = [Place.outside, :inside, :left, :right, :top, :bottom, :middle]
  true_ones = likeliest_first.filter(place => is_mainly_at(route, place))
  true_ones.first_where(place => is_mainly_at(route.last_items(1), place))
    else true_ones.first()
    else :anywhere
}

// Two pieces share ink if they're the same piece, or one is inside the other.
pub fn overlap(a: [Slot], b: [Slot]) -> Bool {
  // They're separate just when their routes part ways, into different slots of one holder.
  claim result == not (any depth in 0..min(a.size, b.size) { a[depth] != b[depth] })

  a.starts_with(b) or b.starts_with(a)
}

// The piece at `inner` is the one at `outer`, or lies inside it at any depth.
pub spec fn is_within(inner: [Slot], outer: [Slot]) -> Bool {
  outer.size <= inner.size and (every depth in 0..outer.size { inner[depth] == outer[depth] })
}

fn is_wrapped(route: [Slot]) -> Bool { route.any(slot => slot.ring == :inner) }

fn across(route: [Slot]) -> Span { combined(route.map(slot => slot.across)) }

fn down(route: [Slot]) -> Span { combined(route.map(slot => slot.down)) }

// Wraps add nothing in a direction in which the piece has a main position.
fn also_across(route: [Slot]) -> Span {
  if across(route) == :all { combined(route.map(added_across)) } else { :all }
}

fn also_down(route: [Slot]) -> Span {
  if down(route) == :all { combined(route.map(added_down)) } else { :all }
}

fn combined(spans: [Span]) -> Span {
  if spans.has(:center) or (spans.has(:start) and spans.has(:end)) { return :center }
  if spans.has(:start) { :start } else if spans.has(:end) { :end } else { :all }
}
