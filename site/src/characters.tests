import ./set_file { read_set }

const sample = "森 | stack 木林\n林 | beside 木木\n木\n人\n*亻 |||| 人"

test "a change to a part reaches everything that holds it" {
  var set = read_set(sample)
  set.save(Entry { glyph: '林', shape: Shape { layout: :beside, parts: ['亻', '木'] } })
  expect set.atlas.pieces_of('森').map(piece => piece.glyph) == ['森', '木', '林', '亻', '木']
}

test "a loop is blamed on the entry that made it" {
  var set = read_set(sample)
  looped = Entry { glyph: '木', shape: Shape { layout: :beside, parts: ['人', '林'] } }
  expect set.save(looped) fails Flaw.inside_itself('木')
}

test "a shape can be removed only once nothing holds it or links to it" {
  var set = read_set(sample)
  expect set.remove('林') fails Refusal.still_used('林', '森')
  expect set.remove('人') fails Refusal.still_used('人', '亻')
  for glyph in ['森', '林', '亻', '人'] { set.remove(glyph) }
  expect set.entries() == [Entry { glyph: '木' }]
}
