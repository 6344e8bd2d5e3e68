// The last few characters that the reader has looked at, which the explorer shows as "Your path".

const trail_length = 8

// Going back to a character drops those that came after it.
pub fn extend_trail(edit trail: List<Char>, glyph: Char) {
  claim trail.last() == glyph

  if trail.find(glyph) is some(earlier) { trail.truncate(earlier) }
  trail.push(glyph)
  if trail.size > trail_length { _ = trail.remove(0) }
}
