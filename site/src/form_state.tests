import ./set_file { read_set }

fn set_with_forest(layout_and_parts: Str) -> Characters {
  read_set("木\n口\n日\n林 | beside 木木\n森 | {layout_and_parts}")
}

fn form_of_forest() -> FormState {
  FormState.changing(set_with_forest("stack 木林").entry('森') else panic("it's in the set"))
}

test "parts that she set aside come back with the saved layout, by way of any others" {
  var form = form_of_forest()
  form.typed.parts[0] = "口"
  for layout in [Layout.stack3, :beside] {
    form.choose_layout(layout)
    form.typed.parts = ["日", "日", "日"]
  }

  form.choose_layout(:stack)
  expect form.typed.entry().shape.parts == ['口', '林']
}

test "once it has caught up, the saved layout is the other tab's, with the other tab's parts" {
  var form = form_of_forest()
  form.choose_layout(:beside)
  form.catch_up(set_with_forest("stack3 日口木"))
  expect form.typed.layout == :beside and form.clashes == [:layout_and_parts]
  form.choose_layout(:stack3)
  expect form.typed.entry().shape.parts == ['日', '口', '木']
}

test "a form whose entry was deleted would add it, and has no saved layout to go back to" {
  var form = form_of_forest()
  form.choose_layout(:beside)
  form.typed.parts[0] = "口"
  form.catch_up(read_set("木"))
  form.choose_layout(:stack)
  expect form.seen_entry() is none and form.typed.entry().shape.parts == ['口', '林']
}
