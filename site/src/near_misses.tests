import ./characters { Entry }
import ./places { Place }
import ./search { next_parts }
import ./set_file { read_set }
import ./starter { starter_set }

fn anywhere(glyphs: Str) -> List<Pin> { glyphs.chars.list().map(glyph => Pin { glyph }) }

fn at(glyph: Char, place: Place) -> Pin { Pin { glyph, place } }

fn as_text(label: [LabelRun]) -> Text {
  var text = ""
  for run in label {
    match run {
      :words(words) => text.add(words)
      :shape(glyph) => text.push_char(glyph)
    }
  }

  text
}

// Each suggestion's label and count, for the starter set.
fn offered(pins: [Pin]) -> List<Text> {
  misses = near_misses(starter_set(), pins)
  misses.map(miss => "{as_text(miss.suggestion.label_among(misses))}: {miss.gained.size}")
}

fn gained(pins: [Pin], index: Int) -> Text {
  near_misses(starter_set(), pins)[index].gained.map(glyph => "{glyph}").join("")
}

test "a misread piece is swapped for its partner, in the same position" {
  pins = [at('礻', :left), at('刀', :anywhere)]
  expect offered(pins) == ["Try 衤 for 礻: 1", "Take out 礻: 18", "Take out 刀: 5"]
  expect gained(pins, 0) == "初" and gained(pins, 2) == "社祈神祝視"
}

test "後 is a near miss for a reader who took its 彳 for 亻" {
  pins = [at('亻', :left), at('幺', :anywhere)]
  expect offered(pins)[0] == "Try 彳 for 亻: 1" and gained(pins, 0) == "後"
}

test "only swaps are offered while there are candidates, and they count only what's new" {
  expect offered([at('氵', :left)]) == ["Try 冫 for 氵: 5"]
  expect gained([at('氵', :left)], 0) == "次姿凍盗資"
  expect offered(anywhere("口")) == ["Try 囗 for 口: 5"]
    and gained(anywhere("口"), 0) == "四困因囚国"
  expect offered([at('目', :top)]) == ["Try 罒 for 目: 1", "Try 日 for 目: 20"]
  expect offered(anywhere("木")) == [] and offered([]) == []
}

test "a position is doubted before a pin, and a lone pin isn't taken out" {
  pins = [at('氵', :left), at('古', :right)]
  expect offered(pins) == ["Allow 古 anywhere: 1", "Take out 氵: 2", "Take out 古: 23"]
  expect gained(pins, 0) == "湖" and gained(pins, 1) == "枯居"
  expect offered([at('木', :right), at('寸', :left)]) == ["Take out 寸: 20"]
  expect offered([at('寺', :left)]) == ["Allow 寺 anywhere: 8"] and offered(anywhere("龍")) == []
}

test "pins are taken out in their order, and a partner's partner isn't tried" {
  expect offered(anywhere("寺寸")) == ["Take out 寺: 15", "Take out 寸: 8"]
  expect offered(anywhere("厂皮")) == ["Take out 厂: 5", "Take out 皮: 8"]
  expect offered(anywhere("木木田儿厶厂")) == ["Try 广 for 厂: 1", "Take out 厂: 1"]
}

test "identical pins get one lot of suggestions, which change the first" {
  pins = anywhere(each("木木亻", "木亻木"))
  expect offered(pins) == ["Take out 木: 3", "Take out 亻: 10"] and gained(pins, 0) == "休保体"
  expect near_misses(starter_set(), pins)[0].suggestion.applied_to(pins) == pins[1..]
}

test "labels add their pin's number only if two that are shown would be alike" {
  expect offered([at('寺', :bottom), at('寺', :right)])
    == ["Take out 寺 (pin 1): 6", "Take out 寺 (pin 2): 1"]
  expect offered([at('寺', :bottom), at('寺', :left)]) == ["Take out 寺: 1"]
}

test "pairs change no candidate or next piece" {
  paired = starter_set()
  unpaired = Characters.of(paired.entries().map(entry => Entry { ..entry, partners: Set() }))
  for pin in anywhere("礻土口氵目广") {
    expect search(paired.atlas, [pin]) == search(unpaired.atlas, [pin])
    expect next_parts(paired.atlas, [pin]) == next_parts(unpaired.atlas, [pin])
  }
}

// Few shapes, with links, a chain of pairs and a part that's held twice. 龍 isn't in it.
const small_set = """
  日 |||||| 目
  *罒
  目 |||||| 罒
  人 |||||| 入
  入
  *亻 |||| 人
  昌 | stack 日日
  冒 | stack 日目
  晶 | stack 日昌
  但 | beside 亻日
  伹 | beside 亻冒
  买 | stack 罒入
  """

const small_pairs: List<Text> = ["日目", "目日", "目罒", "罒目", "人入", "入人"]
const pinnable: List<Char> = ['日', '目', '罒', '人', '入', '亻', '昌', '龍']
const likely_places: List<Place> = [:anywhere, :anywhere, :top, :left]

// The rule as it's worded, one kind at a time. It gives the pins that each suggestion would leave.
fn model_changes(glyphs: [Char], pins: [Pin], has_candidates: Bool) -> List<List<Pin>> {
  var changes = List<List<Pin>>()
  for kind in 1..=3 {
    for index, pin in pins {
      (before, after) = (pins[..index], pins[index + 1..])
      if before.has(pin) or (kind > 1 and has_candidates) { continue }
      for glyph in glyphs {
        if kind == 1 and small_pairs.has("{pin.glyph}{glyph}") {
          changes.push(before + [Pin { ..pin, glyph }] + after)
        }
      }

      if kind == 2 {
        changes.push(before + [Pin { ..pin, place: :anywhere }] + after)
      }

      if kind == 3 and pins.size > 1 { changes.push(before + after) }
    }
  }

  changes
}

test "the suggestions and their order agree with a plain model" (picks: [(u8, u8, Bool); 4]) {
  set = read_set(small_set)
  all_pins = picks.map(((glyph, place, takes_variants)) => {
    Pin { glyph: pinnable[glyph % 8], place: likely_places[place % 4], takes_variants }
  })

  for size in 1..=4 {
    pins = all_pins[..size]
    now = search(set.atlas, pins).map(found => found.glyph)
    wanted = model_changes(set.atlas.shapes.keys(), pins, not now.is_empty())
      .map(
        after => (after, search(set.atlas, after).map(it => it.glyph).filter(it => not now.has(it)))
      )
      .filter(((_, glyphs)) => not glyphs.is_empty())
    expect near_misses(set, pins).map(miss => (miss.suggestion.applied_to(pins), miss.gained))
      == wanted
  }
}
