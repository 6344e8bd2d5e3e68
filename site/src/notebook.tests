const tree = Pin { glyph: '木' }
const eye = Pin { glyph: '目' }

test "a click on a pin that another tab has moved changes nothing" {
  var notebook = Notebook()
  expect notebook.pin(tree) and notebook.pin(eye)
  notebook.unpin(0, tree)
  notebook.unpin(0, tree)
  notebook.adjust(0, tree, :left, false)
  notebook.adjust(1, eye, :left, false)
  expect notebook.pins == [eye]
}
