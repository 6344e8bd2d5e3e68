import ./atlas { Atlas, Piece }
import ./places { Place, Slot, is_at, place_of }
import ./samples { expect_found, first_starter_text, found_in_starter }
import ./set_file { write_set }

test "the starter set is sound, and survives being saved" {
  set = read_set(starter_text)
  expect read_set(write_set(set)).entries() == set.entries()
}

test "everything has a name, and just the characters have readings" {
  for entry in starter_set().entries() {
    expect not entry.gloss.meaning.is_empty()
    expect entry.gloss.readings.is_empty() == entry.shape.is_only_a_part
  }
}

test "every shape that's only a part is part of something" {
  entries = starter_set().entries()
  for entry in entries.filter(it => it.shape.is_only_a_part) {
    expect entries.any(other => other.shape.parts.has(entry.glyph))
  }
}

test "the lookalikes that the notes call unlinked aren't linked" {
  set = starter_set()
  for (a, b) in [
    ('氵', '冫'), ('礻', '衤'), ('口', '囗'), ('土', '士'), ('人', '入'), ('目', '罒'),
  ] {
    expect set.has(a) and set.has(b) and not set.atlas.are_linked(a, b)
  }
}

test "the starter has just these pairs, and none of them is a link" {
  set = starter_set()
  wanted =
    "礻衤 土士 口囗 氵冫 目罒 日目 人入 力刀 宀冖 广厂 广疒 亻彳 未末 干千 夂攵".split(' ').list()
  for pair in wanted.map(it => it.chars.list()) {
    expect set.pairs.has(pair[0], pair[1]) and not set.atlas.are_linked(pair[0], pair[1])
  }

  expect set.entries().sum(entry => entry.partners.size) == 2 * wanted.size
}

test "four dots at the bottom find 鳥 and 馬, whose notes say that they aren't fire" {
  expect_found([('灬', :bottom)], "鳥馬鳴騎騒照談淡炎灰点焦黒魚鯨")
  for glyph in "鳥馬".chars {
    entry = starter_set().entry(glyph) else panic("{glyph} is in the starter")
    expect entry.gloss.note.contains("dots aren't fire")
  }
}

test "小 is at the bottom of 糸, and 人 is at the top of 金" {
  (small, person) = (found_in_starter([('小', :bottom)]), found_in_starter([('人', :top)]))
  expect small.has('糸') and small.has('絵') and person.has('金') and person.has('銀')
}

test "鬼 has three separate pieces, which a pinned 鬼 uses up" {
  expect_found([('木', :anywhere), ('木', :anywhere), ('田', :anywhere)], "魔")
  expect_found([('田', :anywhere), ('儿', :anywhere), ('厶', :anywhere)], "鬼魂魅魔")
  expect_found([('田', :top), ('儿', :bottom), ('厶', :right)], "鬼魂")
  expect_found([('鬼', :anywhere), ('田', :anywhere)], "")
}

test "目 is in 首" {
  expect_found([('辶', :anywhere), ('目', :anywhere)], "道導")
  expect found_in_starter([('目', :bottom)]).has('首')
}

test "the commonest characters in manga are found by their pieces" {
  expect_found([('亻', :left), ('大', :anywhere)], "俺")
  expect_found([('夕', :anywhere), ('匕', :anywhere)], "死")
  expect_found([('土', :top), ('儿', :bottom)], "先")
  expect_found([('メ', :anywhere)], "気殺")
  expect_found([('メ', :bottom)], "気")
  expect_found([('亻', :left), ('幺', :anywhere)], "")
}

// 重's two layers are now its top and its bottom. Every other piece has the route that it had.
fn route_today(first: Atlas, whole: Char, route: [Slot]) -> List<Slot> {
  List.filled_by(route.size, depth => {
    if not first.pieces_of(whole).has(Piece { glyph: '重', route: route[..depth] }) {
      return route[depth]
    }

    if route[depth] == :under { :top } else { :bottom }
  })
}

// A search goes by nothing but a character's pieces and the links, so this covers any pins at all.
test "every piece, position and link of the first starter is still there, but for 重's 田 at the top" {
  (first, now) = (read_set(first_starter_text).atlas, starter_set().atlas)
  expect first.shapes.size == 508 + 59
  var lost = List<Text>()
  for glyph, shape in first.shapes {
    for piece in first.pieces_of(glyph) {
      route = route_today(first, glyph, piece.route)
      expect now.pieces_of(glyph).has(Piece { ..piece, route })
      for place in Place.all {
        if is_at(piece.route, place) and not is_at(route, place) {
          lost.push("{glyph}: {piece.glyph} {place.name}")
        }
      }
    }

    expect now.shapes[glyph].variant_of == shape.variant_of
    expect now.shapes[glyph].is_only_a_part == shape.is_only_a_part
  }

  expect lost == ["重: 田 top", "種: 田 top", "働: 田 top", "動: 田 top"]
}

test "a saved set keeps the 重 that it has, even after an update" {
  var set = read_set(first_starter_text)
  set.update(starter_set(), set.update_from(starter_set()))
  expect set.atlas.shapes['重'].layout == :overlay
}

test "the 田 of 重 is in the middle, and not at the top" {
  expect_found([('禾', :left), ('田', :middle)], "種")
  expect_found([('田', :middle)], "魚菓童重瞳鯨動魔鐘種働")
  at_the_top = found_in_starter([('田', :top)])
  expect at_the_top.size == 13 and not "重動種働".chars.any(glyph => at_the_top.has(glyph))
  expect_found([('千', :anywhere), ('里', :anywhere)], "重動種働")
}

// A layer is taken to fill the whole square, though it may not. So a piece that's at the top of a
// layer would be found at the top of the character, whatever lies above it.
test "no piece gets a position from inside a layer that's drawn through another" {
  atlas = starter_set().atlas
  misplaced = atlas.shapes.keys().filter(glyph => {
    atlas.shapes[glyph].layout == :overlay
      and atlas.pieces_of(glyph).any(piece => place_of(piece.route) != :anywhere)
  })

  expect misplaced == []
}
