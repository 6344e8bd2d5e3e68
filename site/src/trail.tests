test "the trail is short, and going back cuts it" {
  var trail = List<Char>()
  for glyph in "abcdefghij".chars { extend_trail(edit trail, glyph) }
  expect trail == "cdefghij".chars.list()
  extend_trail(edit trail, 'd')
  expect trail == ['c', 'd']
}
