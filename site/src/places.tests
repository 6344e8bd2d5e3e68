fn places_of(route: [Slot]) -> List<Place> {
  Place.all.filter(place => place != :anywhere and is_at(route, place))
}

test "a whole character is in no particular place" {
  expect places_of([]).is_empty() and is_at([], :anywhere)
}

test "a place is judged against the whole character, at any depth" {
  // These are the 木 of 想, the 古 of 湖, the 日 of 意 and the lower 口 of 語.
  expect places_of([:top, :left]) == [:left, :top]
  expect places_of([:right, :left]) == [:middle]
  expect places_of([:top, :bottom]) == [:middle]
  expect places_of([:right, :bottom]) == [:right, :bottom]
}

test "a frame is outside, unless something else wraps it" {
  expect places_of([:wall]) == [:outside]
  expect places_of([:walled]) == [:middle, :inside]
  expect places_of([:cradle]) == [:left, :bottom, :outside]
  expect places_of([:cover, :covered]) == [:middle, :inside]
  expect places_of([:covered, :cover]) == [:middle, :inside]
}

test "a piece is pinned by its most telling place" {
  expect place_of([:cradle]) == :outside
  expect place_of([:bottom, :right]) == :right
  expect place_of([:covered, :left]) == :left and place_of([:right, :left]) == :middle
  expect place_of([:over]) == :anywhere
}

test "what a wrap adds has no say in the place that a piece is pinned by" {
  // Each is on the side that its own slot adds, which would otherwise be chosen.
  expect is_at([:hooked, :roof], :left) and place_of([:hooked, :roof]) == :inside
  expect is_at([:roofed, :hook], :right) and place_of([:roofed, :hook]) == :inside
  expect is_at([:bottom, :cradled, :cradle], :bottom)
    and place_of([:bottom, :cradled, :cradle]) == :inside
}

test "a piece overlaps itself and what it holds, but not its neighbors" {
  expect overlap([:top], [:top]) and overlap([:top], [:top, :left]) and overlap([:left], [])
  expect not overlap([:top, :left], [:top, :right]) and not overlap([:top], [:bottom, :top])
}
