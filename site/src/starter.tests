import ./set_file { write_set }

test "the starter set is sound, and survives being saved" {
  set = read_set(starter_text)
  expect read_set(write_set(set)).entries() == set.entries()
}

test "everything has a name, and just the characters have readings" {
  for entry in starter_set().entries() {
    expect not entry.gloss.meaning.is_empty()
    expect entry.gloss.readings.is_empty() == entry.shape.is_only_a_part
  }
}

test "every shape that's only a part is part of something" {
  entries = starter_set().entries()
  for entry in entries.filter(it => it.shape.is_only_a_part) {
    expect entries.any(other => other.shape.parts.has(entry.glyph))
  }
}

test "the lookalikes that the notes call unlinked aren't linked" {
  set = starter_set()
  for (a, b) in [
    ('氵', '冫'), ('礻', '衤'), ('口', '囗'), ('土', '士'), ('人', '入'), ('目', '罒'),
  ] {
    expect set.has(a) and set.has(b) and not set.atlas.are_linked(a, b)
  }
}
