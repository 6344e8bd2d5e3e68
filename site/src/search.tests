import ./set_file { read_set }
import ./starter { starter_set }

fn found(atlas: Atlas, pins: [Pin]) -> Text { search(atlas, pins).map(it => "{it.glyph}").join("") }

fn small_atlas() -> Atlas {
  read_set("""
    木
    目
    心
    人
    入
    *亻 |||| 人
    *忄 |||| 心
    休 | beside 亻木
    林 | beside 木木
    相 | beside 木目
    森 | stack 木林
    想 | stack 相心
    """).atlas
}

const tree = Pin { glyph: '木' }

test "a part is found at any depth, and its number is respected" {
  atlas = small_atlas()
  expect found(atlas, [tree]) == "木休林相森想"
  expect found(atlas, [tree, tree]) == "林森"
  expect found(atlas, [tree, tree, tree]) == "森"
  expect found(atlas, [tree, tree, tree, tree]) == ""
}

test "the trees of a pinned 林 aren't counted again" {
  expect found(small_atlas(), [Pin { glyph: '林' }, tree]) == "森"
}

test "one tree in the top left corner can't answer both top and left" {
  (top, left) = (Pin { ..tree, place: :top }, Pin { ..tree, place: :left })
  expect found(small_atlas(), [top]) == "森想" and found(small_atlas(), [left]) == "林相森想"
  expect found(small_atlas(), [top, left]) == "森"
}

test "a loose pin leaves a piece for the strict one that needs it" {
  matches = search(small_atlas(), [tree, Pin { ..tree, place: :left }])
  expect matches[0].glyph == '林'
  expect matches[0].pieces.map(piece => piece.route) == [[:right], [:left]]
}

test "a variant matches only through a link, and only if it's wanted" {
  atlas = small_atlas()
  expect found(atlas, [Pin { glyph: '人' }]) == "人休"
  expect found(atlas, [Pin { glyph: '人', takes_variants: false }]) == "人"
  expect found(atlas, [Pin { glyph: '忄' }]) == "心想"
  expect found(atlas, [Pin { glyph: '入' }]) == "入"
}

test "each next part says how many candidates it would leave" {
  atlas = starter_set().atlas
  offered = Map.of(next_parts(atlas, [tree]), part => (part.glyph, part.remaining))
  expect found(atlas, [tree, Pin { glyph: '心' }]) == "想秘" and offered.get('心') == 2
  for glyph in atlas.shapes.keys() {
    expect (offered.get(glyph) else 0) == search(atlas, [tree, Pin { glyph }]).size
  }
}

// The model gives the pins out to the parts of each shape in every possible way. It never lists a
// character's pieces or compares two routes, which is where the real search could go wrong.
fn model_matches(atlas: Atlas, pins: [Pin], piece: Piece) -> Bool {
  if pins.is_empty() or (pins.size == 1 and fits(atlas, pins[0], piece)) { return true }
  shape = atlas.shapes[piece.glyph]
  ways = shape.parts.size
  for sharing in 0..ways.pow(pins.size) {
    var works = true
    for index, slot in shape.layout.slots {
      var share = List<Pin>()
      for at, pin in pins {
        if sharing / ways.pow(at) % ways == index { share.push(pin) }
      }

      part = Piece { glyph: shape.parts[index], route: piece.route + [slot] }
      works = works and model_matches(atlas, share, part)
    }

    if works { return true }
  }

  false
}

test "the search agrees with a plain model on the whole starter set" {
  set_time_limit(2m)
  atlas = starter_set().atlas
  shapes = ['木', '林', '口', '日', '人', '氵']
  for first in shapes {
    for second in shapes {
      for place in Place.all {
        pins = [Pin { glyph: first }, Pin { glyph: second, place }]
        expected = atlas.shapes.keys().filter(glyph => {
          not atlas.shapes[glyph].is_only_a_part
            and model_matches(atlas, pins, Piece { glyph, route: [] })
        })

        expect search(atlas, pins).map(it => it.glyph).sorted() == expected.sorted()
      }
    }
  }
}

// These pins find just these characters, in any order.
fn expect_found(atlas: Atlas, wanted: [(Char, Place)], glyphs: Str) {
  pins = wanted.map(((glyph, place)) => Pin { glyph, place })
  expect search(atlas, pins).map(it => it.glyph).sorted() == glyphs.chars.list().sorted()
}

test "a wrapper is found along each side that it runs along" {
  atlas = starter_set().atlas
  expect_found(atlas, [('辶', :bottom)], "道近進連運返迷込速謎")
  expect_found(atlas, [('广', :left)], "麻魔磨摩床広店府庫")
}

test "what's wrapped is found on the side that's left open, or in the middle of an arch" {
  atlas = starter_set().atlas
  expect_found(atlas, [('ナ', :left), ('口', :right)], "右若")
  expect_found(atlas, [('丁', :right), ('口', :left)], "可奇")
  expect_found(atlas, [('門', :outside), ('日', :middle)], "間闇簡")
  expect_found(atlas, [('耳', :middle)], "聞")
  expect_found(atlas, [('己', :top)], "起")
  expect_found(atlas, [('首', :top)], "道導")
}

test "wraps that disagree leave a piece in the middle" {
  atlas = starter_set().atlas
  expect_found(atlas, [('林', :right)], "麻")
  expect_found(atlas, [('林', :left)], "")
  expect_found(atlas, [('林', :middle)], "魔磨摩歴暦")
}

test "a wrap doesn't move a piece that has a position in that direction" {
  atlas = starter_set().atlas
  expect_found(atlas, [('辶', :top)], "導")
  expect_found(atlas, [('亻', :left), ('口', :left)], "")
  expect_found(atlas, [('木', :left), ('木', :right)], "林森禁麻魔磨摩歴暦")
}

test "an arch is on neither side, and one wrapper can't answer two pins" {
  atlas = starter_set().atlas
  expect_found(atlas, [('門', :left)], "")
  expect_found(atlas, [('門', :right)], "")
  expect_found(atlas, [('广', :left), ('广', :top)], "")
}
