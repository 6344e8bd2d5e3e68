import ./places { Layout }
import ./samples { expect_found }
import ./set_file { read_set }
import ./starter { starter_set }

fn found(atlas: Atlas, pins: [Pin]) -> Text { search(atlas, pins).map(it => "{it.glyph}").join("") }

fn small_atlas() -> Atlas {
  read_set("""
    木
    目
    心
    人
    入
    *亻 |||| 人
    *忄 |||| 心
    休 | beside 亻木
    林 | beside 木木
    相 | beside 木目
    森 | stack 木林
    想 | stack 相心
    """).atlas
}

const tree = Pin { glyph: '木' }

test "a part is found at any depth, and its number is respected" {
  atlas = small_atlas()
  expect found(atlas, [tree]) == "木休林相森想"
  expect found(atlas, [tree, tree]) == "林森"
  expect found(atlas, [tree, tree, tree]) == "森"
  expect found(atlas, [tree, tree, tree, tree]) == ""
}

test "the trees of a pinned 林 aren't counted again" {
  expect found(small_atlas(), [Pin { glyph: '林' }, tree]) == "森"
}

test "one tree in the top left corner can't answer both top and left" {
  (top, left) = (Pin { ..tree, place: :top }, Pin { ..tree, place: :left })
  expect found(small_atlas(), [top]) == "森想" and found(small_atlas(), [left]) == "林相森想"
  expect found(small_atlas(), [top, left]) == "森"
}

test "a loose pin leaves a piece for the strict one that needs it" {
  matches = search(small_atlas(), [tree, Pin { ..tree, place: :left }])
  expect matches[0].glyph == '林'
  expect matches[0].pieces.map(piece => piece.route) == [[:right], [:left]]
}

test "a variant matches only through a link, and only if it's wanted" {
  atlas = small_atlas()
  expect found(atlas, [Pin { glyph: '人' }]) == "人休"
  expect found(atlas, [Pin { glyph: '人', takes_variants: false }]) == "人"
  expect found(atlas, [Pin { glyph: '忄' }]) == "心想"
  expect found(atlas, [Pin { glyph: '入' }]) == "入"
}

test "each next part says how many candidates it would leave" {
  atlas = starter_set().atlas
  offered = Map.of(next_parts(atlas, [tree]), part => (part.glyph, part.remaining))
  expect found(atlas, [tree, Pin { glyph: '心' }]) == "想秘" and offered.get('心') == 2
  for glyph in atlas.shapes.keys() {
    expect (offered.get(glyph) else 0) == search(atlas, [tree, Pin { glyph }]).size
  }
}

// The model gives the pins out to the parts of each shape in every possible way. It never lists a
// character's pieces or compares two routes, which is where the real search could go wrong.
fn model_matches(atlas: Atlas, pins: [Pin], piece: Piece) -> Bool {
  if pins.is_empty() or (pins.size == 1 and fits(atlas, pins[0], piece)) { return true }
  shape = atlas.shapes[piece.glyph]
  ways = shape.parts.size
  for sharing in 0..ways.pow(pins.size) {
    var works = true
    for index, slot in shape.layout.slots {
      var share = List<Pin>()
      for at, pin in pins {
        if sharing / ways.pow(at) % ways == index { share.push(pin) }
      }

      part = Piece { glyph: shape.parts[index], route: piece.route + [slot] }
      works = works and model_matches(atlas, share, part)
    }

    if works { return true }
  }

  false
}

test "the search agrees with a plain model on the whole starter set" {
  set_time_limit(2m)
  atlas = starter_set().atlas
  shapes = ['木', '林', '口', '日', '人', '氵']
  for first in shapes {
    for second in shapes {
      for place in Place.all {
        pins = [Pin { glyph: first }, Pin { glyph: second, place }]
        expected = atlas.shapes.keys().filter(glyph => {
          not atlas.shapes[glyph].is_only_a_part
            and model_matches(atlas, pins, Piece { glyph, route: [] })
        })

        expect search(atlas, pins).map(it => it.glyph).sorted() == expected.sorted()
      }
    }
  }
}

test "a wrapper is found along each side that it runs along" {
  expect_found([('辶', :bottom)], "道近進連運返迷込速謎")
  expect_found([('广', :left)], "麻魔磨摩床広店府庫")
}

test "what's wrapped is found on the side that's left open, or in the middle of an arch" {
  expect_found([('ナ', :left), ('口', :right)], "右若")
  expect_found([('丁', :right), ('口', :left)], "可奇")
  expect_found([('門', :outside), ('日', :middle)], "間闇簡")
  expect_found([('耳', :middle)], "聞撮")
  expect_found([('己', :top)], "起")
  expect_found([('首', :top)], "道導")
}

test "wraps that disagree leave a piece in the middle" {
  expect_found([('林', :right)], "麻")
  expect_found([('林', :left)], "")
  expect_found([('林', :middle)], "魔磨摩歴暦")
}

test "a wrap doesn't move a piece that has a position in that direction" {
  expect_found([('辶', :top)], "導")
  expect_found([('亻', :left), ('口', :left)], "")
  expect_found([('木', :left), ('木', :right)], "林森禁麻魔磨摩歴暦")
}

test "an arch is on neither side, and one wrapper can't answer two pins" {
  expect_found([('門', :left)], "")
  expect_found([('門', :right)], "")
  expect_found([('广', :left), ('广', :top)], "")
}

// This model says in words where each of a layout's parts is, and knows nothing of slots or routes.
// "center" is the middle across, and a "+" marks a position that a wrap adds.
table seen_in(layout: Layout) -> List<Text> {
  :whole     => []
  :beside    => ["left", "right"]
  :stack     => ["top", "bottom"]
  :beside3   => ["left", "center", "right"]
  :stack3    => ["top", "middle", "bottom"]
  :two_below => ["top", "bottom left", "bottom right"]
  :two_above => ["top left", "top right", "bottom"]
  :two_left  => ["top left", "bottom left", "right"]
  :two_right => ["left", "top right", "bottom right"]
  :box       => ["outside", "inside center middle"]
  :arch      => ["outside top", "inside bottom +center"]
  :roof      => ["outside top +left", "inside bottom +right"]
  :hook      => ["outside top +right", "inside bottom +left"]
  :sled      => ["outside left +bottom", "inside right +top"]
  :overlay   => ["", ""]
}

// `words` has all that's said of a piece and of the parts that hold it.
fn model_places(words: [Text]) -> List<Place> {
  var names: List<Str> = ["anywhere"]
  for direction in [["left", "center", "right"], ["top", "middle", "bottom"]] {
    var sides = direction.filter(side => words.has(side))
    if sides.is_empty() { sides = direction.filter(side => words.has("+{side}")) }
    if sides.size > 1 or sides.has("center") { names.push("middle") } else { names.extend(sides) }
  }

  if words.has("inside") {
    names.push("inside")
  } else if words.has("outside") {
    names.push("outside")
  }

  Place.all.filter(place => names.has(place.name))
}

// One part of a layout, counting from 0.
data Nest { layout: Layout, part: Int }

// Writes a set in which 木 lies in each of these in turn, innermost first, with 口 for every other
// part. Then it pins 木 in each position.
fn expect_found_as_modeled(nests: [Nest]) {
  holders = "一二三四五六七".chars.list()
  var text = "木\n口\n", whole = '木', words = List<Text>()
  for depth, nest in nests {
    seen = seen_in(nest.layout)
    var parts = seen.map(_ => "口")
    parts[nest.part] = "{whole}"
    whole = holders[depth]
    text.add("{whole} | {nest.layout.name} {parts.join("")}\n")
    for word in seen[nest.part].words() { words.push(word) }
  }

  atlas = read_set(text).atlas
  places = Place.all.filter(place => found(atlas, [Pin { ..tree, place }]).contains("{whole}"))
  expect places == model_places(words)
}

fn all_nests() -> List<Nest> {
  Layout.all.flat_map(layout => List.filled_by(seen_in(layout).size, part => Nest { layout, part }))
}

test "a piece is found in just the positions that the model gives, in any layout inside any other" {
  for inner in all_nests() {
    expect_found_as_modeled([inner])
    for outer in all_nests() { expect_found_as_modeled([inner, outer]) }
  }
}

// Seven layouts of three parts are as many as one character has room for.
test "a piece is found in just the positions that the model gives, however deep" (picks: List<u8>) {
  nests = all_nests()
  expect_found_as_modeled(picks.first_items(7).map(pick => nests[pick % nests.size]))
}
