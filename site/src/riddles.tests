import ./search { Pin, search }
import ./set_file { read_set }
import ./starter { starter_set }

fn pins_hinted(riddle: Riddle) -> List<Pin> {
  match riddle {
    :magic => [Pin { glyph: '木' }, Pin { glyph: '木' }]
    :manga => [Pin { glyph: '日', place: :top }]
    :cat => [Pin { glyph: '田', place: :bottom }]
    :ninja => [Pin { glyph: '心', place: :bottom }]
    :dark => [Pin { glyph: '門', place: :outside }]
    :secret => [Pin { glyph: '山', place: :bottom }]
    :memory => [Pin { glyph: '心' }, Pin { glyph: '忄' }]
    :spring => [Pin { glyph: '氵', place: :left }]
    :kyoto => [Pin { glyph: '日', place: :inside }]
  }
}

test "doing what each hint says leads to its character" {
  set = starter_set()
  for riddle in Riddle.all {
    expect riddle.word.contains("{riddle.unknown}")
      and riddle.word.chars.list().all(it => set.has(it))
    expect search(set.atlas, pins_hinted(riddle)).any(found => found.glyph == riddle.unknown)
  }
}

test "only the riddles that the set can answer are asked" {
  expect riddle_for(read_set("木").atlas, 0) is none
  atlas = read_set("猫\n都").atlas
  expect [0, 1, 2].filter_map(turn => riddle_for(atlas, turn)) == [:cat, :kyoto, :cat]
}
