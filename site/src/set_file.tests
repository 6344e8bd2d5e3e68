const sample = """
  # A comment, and then a blank line.

  休 | beside 亻木 | rest | KYŪ, yasumu
  *亻 |  | standing person |  | 人 | It's only ever on the left.
  人
  木 |  | tree
  """

test "each field of a line is read, and a part may come after its holder" {
  set = read_set(sample)
  expect set.entries().map(entry => entry.glyph) == ['休', '亻', '人', '木']
  expect set.entry('休') == Entry {
    glyph: '休',
    shape: Shape { layout: :beside, parts: ['亻', '木'] },
    gloss: Gloss { meaning: "rest", readings: "KYŪ, yasumu" },
  }

  expect set.entry('亻') == Entry {
    glyph: '亻',
    shape: Shape { variant_of: '人', is_only_a_part: true },
    gloss: Gloss { meaning: "standing person", note: "It's only ever on the left." },
  }
}

test "a file from Windows is read too" {
  expect read_set("\u{feff}" + sample.replace("\n", "\r\n")).entries() == read_set(sample).entries()
}

test "a line that can't be read is named" {
  for line in [
    "林 | beside 木", "林 | sideways 木木", "森林", "a", "林 |||| 木木", "林 |||||| x",
    "林 |||||| 木,", "林 ||||||| 木",
  ] {
    expect read_set("木\n{line}") fails BadLine { number: 2 }
  }
}

test "a character can't be listed twice" {
  expect read_set("木\n木") fails Refusal.listed_twice('木')
}

test "what's written reads back the same" (
  gloss: Gloss,
  layout: Layout,
  is_only_a_part: Bool,
  is_linked: Bool,
) {
  variant_of = if is_linked { some('木') } else { none }
  shape = Shape { layout, parts: layout.slots.map(_ => '木'), variant_of, is_only_a_part }
  set = Characters.of([Entry { glyph: '木' }, Entry { glyph: '𠮟', shape, gloss }])
  trimmed = Gloss {
    meaning: unicode.trim(gloss.meaning),
    readings: unicode.trim(gloss.readings),
    note: unicode.trim(gloss.note),
  }

  expect read_set(write_set(set)).entry('𠮟') == Entry { glyph: '𠮟', shape, gloss: trimmed }
}

test "naming a pair on either line, on both or twice makes one pair" {
  (soil, warrior) = each(("士", ""), ("", "土"), ("士", "土"), ("士 士", ""))
  set = read_set("土 |||||| {soil}\n士 |||||| {warrior}")
  expect set.partners_in_order('土') == ['士'] and set.partners_in_order('士') == ['土']
  expect write_set(set).lines()[1..] == ["土 |  |  |  |  |  | 士", "士 |  |  |  |  |  | 土"]
}

test "partners come in the set's order, and are neither chained nor linked" {
  set = read_set("厂\n广 |||||| 疒厂\n疒")
  expect set.partners_in_order('广') == ['厂', '疒'] and set.partners_in_order('厂') == ['广']
  expect set.atlas.variants_of('广') == []
}

test "a file from before there were pairs has none" {
  expect read_set(sample).entries().all(entry => entry.partners.is_empty())
}
