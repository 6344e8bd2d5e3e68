const tree = Pin { glyph: '木' }
const eye = Pin { glyph: '目' }

test "a click on a pin that another tab has moved changes nothing" {
  var notebook = Notebook()
  expect notebook.pin(tree) and notebook.pin(eye)
  notebook.unpin(0, tree)
  notebook.unpin(0, tree)
  notebook.move_pin(0, tree, :left)
  notebook.move_pin(1, eye, :left)
  notebook.allow_variants(0, tree, false)
  notebook.allow_variants(1, eye, false)
  expect notebook.pins == [eye]
}
