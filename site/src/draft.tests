import ./starter { starter_set }

const apricot = EntryDraft {
  glyph: " 杏　",
  meaning: " apricot ",
  layout: :stack,
  parts: ["木", "口", "left over"],
}

test "a draft is trimmed, and a part that its layout doesn't use is ignored" {
  expect apricot.entry() == Entry {
    glyph: '杏',
    shape: Shape { layout: :stack, parts: ['木', '口'] },
    gloss: Gloss { meaning: "apricot" },
  }
}

test "opening an entry and saving it changes nothing" {
  for entry in starter_set().entries() { expect EntryDraft.of(entry).entry() == entry }
}

test "each slip is refused" {
  expect EntryDraft { ..apricot, glyph: "杏子" }.entry() fails Problem { .. }
  expect EntryDraft { ..apricot, variant_of: "tree" }.entry() fails Problem { .. }
  expect EntryDraft { ..apricot, note: "a | b" }.entry() fails Problem { .. }
  expect EntryDraft { ..apricot, layout: :stack3 }.entry() fails Problem {
    message: "Choose one character for the bottom part.",
  }
}
