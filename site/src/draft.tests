import ./characters { Characters }
import ./set_file { read_set, write_set }
import ./starter { starter_set }

const apricot = EntryDraft {
  glyph: " 杏　",
  meaning: " apricot ",
  layout: :stack,
  parts: ["木", "口", "left over"],
}

test "a draft is trimmed, and a part that its layout doesn't use is ignored" {
  expect apricot.entry() == Entry {
    glyph: '杏',
    shape: Shape { layout: :stack, parts: ['木', '口'] },
    gloss: Gloss { meaning: "apricot" },
  }
}

test "opening an entry and saving it changes nothing" {
  for entry in starter_set().entries() { expect EntryDraft.of(entry).entry() == entry }
}

test "each slip is refused" {
  expect EntryDraft { ..apricot, glyph: "杏子" }.entry() fails Problem { .. }
  expect EntryDraft { ..apricot, variant_of: "tree" }.entry() fails Problem { .. }
  expect EntryDraft { ..apricot, partners: Set.of([Text("tree")]) }.entry() fails Problem { .. }
  expect EntryDraft { ..apricot, note: "a | b" }.entry() fails Problem { .. }
  expect EntryDraft { ..apricot, layout: :stack3 }.entry() fails Problem {
    message: "Choose one character for the bottom part.",
    is_out_of_date: false,
  }
}

// An entry that saved but didn't read back would cost the reader all of her edits.
test "whatever the form accepts reads back from the saved text" (typed: EntryDraft) {
  partners = Set.of(typed.partners.map(_ => Text("木")))
  draft = EntryDraft { ..typed, glyph: "杏", parts: ["木", "木", "木"], variant_of: "", partners }
  entry = draft.entry() catch _ { return }
  var set = read_set("木")
  set.save(entry, none)
  expect read_set(write_set(set)).entries() == set.entries()
}

test "each character that the form accepts reads back, as an entry, a part, a link and a partner" {
  set_time_limit(2m)
  for code in 0..=0x10ffff {
    glyph = read_glyph("{Char.of(code) else continue}") else continue
    shape = Shape { layout: :beside, parts: [glyph, glyph], variant_of: glyph }
    other = if glyph == '林' { '森' } else { '林' }
    entries = [
      Entry { glyph, partners: Set.of([other]) },
      Entry { glyph: other, shape, partners: Set.of([glyph]) },
    ]
    expect read_set(write_set(Characters.of(entries))).entries() == entries
  }
}
