test "a form that catches up keeps what she typed, and takes the rest" (
  before: EntryDraft,
  other: EntryDraft,
) {
  changed = EntryDraft { ..other, glyph: before.glyph }
  expect before.caught_up(before, changed) == changed
  expect changed.caught_up(before, before) == changed
  noted = EntryDraft { ..before, note: "{before.note}!" }
  expect noted.caught_up(before, changed) == EntryDraft { ..changed, note: noted.note }
}
