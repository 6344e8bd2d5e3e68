import ./near_misses { Change }

const tree = Pin { glyph: '木' }
const eye = Pin { glyph: '目' }

test "a click on a pin that another tab has moved changes nothing" {
  var notebook = Notebook()
  expect notebook.pin(tree) and notebook.pin(eye)
  notebook.unpin(0, tree)
  notebook.unpin(0, tree)
  notebook.move_pin(0, tree, :left)
  notebook.move_pin(1, eye, :left)
  notebook.allow_variants(0, tree, false)
  notebook.allow_variants(1, eye, false)
  expect notebook.pins == [eye]
}

test "a suggestion for a pin that another tab has changed does nothing" {
  var notebook = Notebook()
  expect notebook.pin(tree) and notebook.pin(eye)
  match each(1, 2, 3) {
    1 => notebook.move_pin(1, eye, :top)
    2 => notebook.allow_variants(1, eye, false)
    else => notebook.unpin(0, tree)
  }

  before = copy notebook
  change = each(Change.swap('日'), Change.allow_anywhere, Change.take_out)
  notebook.follow(Suggestion { index: 1, pin: eye, change })
  expect notebook == before
}

test "a swap keeps the pin's setting for linked forms, and doesn't wipe a card's position" {
  var notebook = Notebook()
  (sun, strict_eye) = (Pin { glyph: '日', place: :top }, Pin { ..eye, takes_variants: false })
  expect notebook.pin(strict_eye) and notebook.pin(sun)
  notebook.follow(Suggestion { index: 0, pin: strict_eye, change: :swap('日') })
  expect notebook.pins == [Pin { glyph: '日', takes_variants: false }, sun]
  expect notebook.parts.keys() == ['目', '日'] and notebook.parts['日'] == :top
}
