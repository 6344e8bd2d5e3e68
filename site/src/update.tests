import ./places { Layout }
import ./samples { Recipe, set_from }
import ./search { Pin, search }
import ./set_file { read_set, write_set }
import ./starter { starter_set }

fn updated(text: Str) -> Characters {
  var set = read_set(text)
  set.update(starter_set(), set.update_from(starter_set()))
  set
}

test "the starter has nothing to update, and an empty set takes all of it" {
  expect starter_set().update_from(starter_set()).is_empty()
  expect updated("").entries() == starter_set().entries()
}

test "an entry that's taken apart keeps her words, link and star, and gains only a missing note" {
  set = updated("*鳥 | | my bird | tori | 馬\n馬 | | | | | Mine.\n口 | | hole\n麻 | stack 口口")
  lines = write_set(set).lines()
  starter_note = starter_set().entry('鳥')?.gloss.note else panic("鳥 is in the starter")
  expect lines[1..5] == [
    "*鳥 | stack3 白㇉灬 | my bird | tori | 馬 | {starter_note}",
    "馬 | stack3 王㇉灬 |  |  |  | Mine.",
    "口 |  | hole |  |  |  | 囗",
    "麻 | stack 口口",
  ]
}

test "a link that she removed stays off, and her breakdown of a starter's whole shape stays" {
  set = updated("*亻\n十\n八\n木 | overlay 十八")
  expect not set.atlas.are_linked('亻', '人') and set.atlas.shapes['木'].parts == ['十', '八']
}

test "an update that would make a loop is refused, and blames a character that's in the loop" {
  // 森 only holds the loop, and 麻 would be in one by way of 林, which she doesn't have.
  expect updated("森\n林\n一\n木 | overlay 林一") fails Flaw.inside_itself('林')
  expect updated("麻\n一\n木 | overlay 麻一") fails Flaw.inside_itself('麻')
}

test "an update's loop is refused as a loop, even if there are 24 pieces on the way round it" {
  hers = "林\n口\n一 | stack 口林\n二 | stack3 口口口\n三 | stack3 口口一\n木 | stack3 二二三"
  expect updated(hers) fails Flaw.inside_itself('林')
}

test "an update may bring a character to 24 pieces, and no further" {
  // 鬼 gains three pieces, and each 品 has four.
  parts = "鬼\n口\n品 | two_below 口口口\n㗊 | stack3 品品品\n"
  expect updated("{parts}凸 | stack 口品\n凹 | stack3 鬼㗊凸").atlas.pieces_of('凹').size == 24
  expect updated("{parts}凸 | stack3 口口品\n凹 | stack3 鬼㗊凸") fails Flaw.too_many_pieces('凹')
}

test "an update other than the one that she saw is refused, even if its counts are the same" {
  starter = read_set("木\n口")
  var set = read_set("木")
  expect set.update(starter, read_set("口").update_from(starter)) fails Refusal.update_out_of_date
  expect set.entries() == [Entry { glyph: '木' }]
}

// Two sets drawn from these few shapes often share entries, and often clash.
const few_glyphs: List<Char> = ['一', '二', '三', '四', '𠮟']
const few_layouts: List<Layout> = [:whole, :whole, :beside, :stack3]

// An update on a plain list: it adds the entries that she lacks, takes apart those that she leaves
// in one piece, and adds the pairs that she lacks. It counts what each of the three does.
fn model_update(hers: [Entry], starter: [Entry]) -> (List<Entry>, [Int; 3]) {
  var entries = hers.list(), counts = [0, 0, 0]
  for offered in starter {
    if hers.any(own => own.glyph == offered.glyph) { continue }
    entries.push(Entry { ..offered, partners: Set() })
    counts[0] += 1
  }

  for edit entry in entries {
    offered = starter.first_where(it => it.glyph == entry.glyph) else continue
    if entry.shape.parts.is_empty() and not offered.shape.parts.is_empty() {
      entry.shape = Shape {
        ..entry.shape,
        layout: offered.shape.layout,
        parts: offered.shape.parts,
      }

      if entry.gloss.note == "" { entry.gloss.note = offered.gloss.note }
      counts[1] += 1
    }

    for partner in offered.partners {
      if entry.partners.add(partner) { counts[2] += 1 }
    }
  }

  (entries, [counts[0], counts[1], counts[2] / 2])
}

test "an update agrees with a plain model, and outlasts being saved" (
  own: [Recipe; 5],
  offered: [Recipe; 7],
) {
  before = set_from(own, few_glyphs, few_layouts, author: "hers")
  starter = set_from(offered, few_glyphs, few_layouts, author: "starter")
  (wanted, counts) = model_update(before.entries(), starter.entries())
  var set = copy before, is_sound_together = true
  _ = Characters.of(wanted) catch _ { is_sound_together = false }
  seen = set.update_from(starter)
  expect [seen.added.size, seen.taken_apart.size, seen.pairs.size] == counts
  set.update(starter, seen) catch _ {
    expect not is_sound_together and set.entries() == before.entries()
    return
  }

  saved = read_set(write_set(set))
  expect saved.entries() == wanted and saved.update_from(starter).is_empty()
  for glyph in few_glyphs {
    pins = [Pin { glyph }]
    now = search(saved.atlas, pins).map(found => found.glyph)
    expect search(before.atlas, pins).all(found => now.has(found.glyph))
  }
}
