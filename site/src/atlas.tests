fn shapes_of(rows: [(Char, Shape)]) -> Map<Char, Shape> { Map.of(rows, row => row) }

fn beside(left: Char, right: Char) -> Shape { Shape { layout: :beside, parts: [left, right] } }

test "a character comes apart to every depth, with each repeat kept" {
  forest = Shape { layout: :stack, parts: ['木', '林'] }
  atlas = Atlas.of(shapes_of([('森', forest), ('林', beside('木', '木')), ('木', Shape {})]))
  expect atlas.pieces_of('森') == [
    Piece { glyph: '森', route: [] },
    Piece { glyph: '木', route: [:top] },
    Piece { glyph: '林', route: [:bottom] },
    Piece { glyph: '木', route: [:bottom, :left] },
    Piece { glyph: '木', route: [:bottom, :right] },
  ]
  expect atlas.pieces_of('猫').is_empty()
}

test "a link works both ways, and isn't chained" {
  form = Shape { variant_of: '水' }
  atlas = Atlas.of(shapes_of([('水', Shape {}), ('氵', form), ('氺', form), ('冫', Shape {})]))
  expect atlas.variants_of('水') == ['氵', '氺']
  expect atlas.variants_of('氵') == ['水']
  expect atlas.variants_of('冫').is_empty()
}

test "a part or a variant that's missing is refused" {
  expect Atlas.of(shapes_of([('林', beside('木', '木'))])) fails Flaw.unknown_part('林', '木')
  expect Atlas.of(shapes_of([('氵', Shape { variant_of: '水' })])) fails Flaw.unknown_variant(
    '氵',
    '水',
  )
  expect Atlas.of(shapes_of([('水', Shape { variant_of: '水' })])) fails Flaw.variant_of_itself(
    '水'
  )
}

test "a character can't be inside itself, even at one remove" {
  rows = [('木', beside('林', '一')), ('林', beside('木', '木')), ('一', Shape {})]
  expect Atlas.of(shapes_of(rows)) fails Flaw.inside_itself('木')
}

test "a loop through 20,000 shapes is found, and what only holds it isn't blamed" {
  glyphs = List.filled_by(20000, at => Char.of(0x20000 + at) else panic("these are all characters"))
  var rows: List<(Char, Shape)> = [('林', beside(glyphs[0], '木')), ('木', Shape {})]
  for at, glyph in glyphs {
    rows.push((glyph, beside('木', glyphs[(at + 1) % glyphs.size])))
  }

  expect Atlas.of(shapes_of(rows)) fails Flaw.inside_itself('𠀀')
}

test "a character with too many pieces is refused" {
  // These have 1, 3, 7, 15 and 23 pieces, and one more part makes 25.
  var rows: List<(Char, Shape)> = [
    ('a', Shape {}),
    ('b', beside('a', 'a')),
    ('c', beside('b', 'b')),
    ('d', beside('c', 'c')),
    ('e', beside('d', 'c')),
  ]
  expect Atlas.of(shapes_of(rows)).pieces_of('e').size == 23
  rows.push(('f', beside('e', 'a')))
  expect Atlas.of(shapes_of(rows)) fails Flaw.too_many_pieces('f')
}

test "a character with exactly 24 pieces is accepted" {
  atlas = Atlas.of(shapes_of([
    ('a', Shape {}),
    ('b', beside('a', 'a')),
    ('c', beside('b', 'b')),
    ('d', beside('c', 'c')),
    ('e', Shape { layout: :beside3, parts: ['d', 'c', 'a'] }),
  ]))
  expect atlas.pieces_of('e').size == 24
}
