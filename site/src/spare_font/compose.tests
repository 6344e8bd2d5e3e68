import ../set_file { read_set }

test "every shape in the starter set can be drawn, inside its square" {
  (atlas, drawings) = (starter_set().atlas, read_drawings())
  for glyph in atlas.shapes.keys() {
    area = bounds(draw(atlas, drawings, glyph) else panic("{glyph} has no drawing"))
    expect 0.0 <= area.left <= area.right <= 100.0 and 0.0 <= area.top <= area.bottom <= 100.0
  }
}

test "a starter shape whose parts are drawn through each other has strokes of its own" {
  drawings = read_drawings()
  for glyph, shape in starter_set().atlas.shapes {
    if shape.layout == :overlay { expect drawings.plain.has(glyph) }
  }
}

test "a new character is drawn from its parts, if those can be" {
  atlas = read_set("木\n口\n凸\n杏 | stack 木口\n㭐 | beside 木凸").atlas
  apricot = draw(atlas, read_drawings(), '杏') else panic("both parts have drawings")
  expect apricot.size == 4 + 3
    and bounds(apricot[..4].list()).bottom < bounds(apricot[4..].list()).top
  expect draw(atlas, read_drawings(), '㭐') is none
}
