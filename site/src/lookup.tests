import ./starter { starter_set }

test "every entry is found by its glyph, its name and its readings, whole or one at a time" {
  set_time_limit(2m)
  set = starter_set()
  for entry in set.entries() {
    var names: List<Text> = ["{entry.glyph}", entry.name(), entry.gloss.readings]
    for words in [entry.gloss.meaning, entry.gloss.readings] {
      for word in words.split(',') { names.push(word) }
    }

    for name in names.filter(it => not it.is_empty()) { expect look_up(set, name).has(entry) }
  }
}

test "looser matches only fill the list up to twelve, and punctuation alone finds nothing" {
  expect look_up(starter_set(), "a").size == 12
  expect look_up(starter_set(), ", ").is_empty()
}
