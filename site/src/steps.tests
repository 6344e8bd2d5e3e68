import ./search { Pin, search }
import ./set_file { read_set }
import ./starter { starter_set }

fn held(holders: [Holder], depth: Depth) -> Text {
  holders.filter(it => it.depth == depth).map(it => "{it.glyph}{it.count}").join(" ")
}

fn listed(atlas: Atlas, glyph: Char) -> List<Text> {
  sideways(atlas, glyph).map(group => {
    "{group.difference.heading()}: {group.glyphs.map(it => "{it}").join("")}"
  })
}

fn steps_from(glyph: Char) -> List<Text> { listed(starter_set().atlas, glyph) }

test "stepping out finds holders at any depth, and never the character itself" {
  found = holders(starter_set().atlas, '林')
  expect held(found, :main_part) == "厤1 森1 禁1 麻1"
  expect held(found, :deeper) == "魔1 磨1 摩1 歴1 暦1"
  expect held(found, :as_variant) == ""
}

test "a holder counts its repeats, and a variant is kept apart" {
  found = holders(starter_set().atlas, '火')
  expect held(found, :main_part) == "秋1 炎2 畑1 灯1 灰1"
  expect held(found, :deeper) == "談2 淡2"
  expect held(found, :as_variant) == "照1 鳴1 点1 焦1 黒1 墨1 魚1 鯨1 鳥1 馬1 騎1 騒1"
}

test "a character that holds its own linked form isn't a step out from itself" {
  expect held(holders(starter_set().atlas, '老'), :as_variant) == "暑1 者1 孝1 教1 都1"
}

test "a shape and the linked form inside it count as one" {
  atlas = read_set("女\n匕\n*耂 |||| 老\n老 | roof 耂匕\n姥 | beside 女老").atlas
  expect held(holders(atlas, '老'), :main_part) == "姥1"
  expect held(holders(atlas, '耂'), :deeper) == "姥1"
}

// Each shape is made of two earlier ones, and may be linked to any other.
data Recipe { left: u8, right: u8, link: u8? }

test "a tile says ×n just when n pins of the shape find it, and one more doesn't" (
  recipes: [Recipe; 3],
) {
  glyphs = "一二三四五".chars.list()
  var text = "一\n二\n"
  for at, recipe in recipes {
    (glyph, earlier) = (glyphs[at + 2], glyphs[..at + 2])
    parts = "{earlier[recipe.left % earlier.size]}{earlier[recipe.right % earlier.size]}"
    others = glyphs.filter(other => other != glyph)
    link = recipe.link.map(pick => "{others[pick % others.size]}") else ""
    text.add("{glyph} | beside {parts} ||| {link}\n")
  }

  atlas = read_set(text).atlas
  for part in glyphs {
    for holder in holders(atlas, part) {
      expect is_found(atlas, holder.glyph, part, holder.count)
      expect not is_found(atlas, holder.glyph, part, holder.count + 1)
    }
  }
}

fn is_found(atlas: Atlas, whole: Char, part: Char, times: Int) -> Bool {
  search(atlas, List.filled(times, Pin { glyph: part })).any(found => found.glyph == whole)
}

test "stepping sideways changes one part" {
  expect steps_from('時') == ["A different left: 詩侍持待特", "A different right: 明晴暗昭映昨"]
  expect steps_from('木').is_empty()
}

test "行 and 後 share the whole left of 待" {
  expect steps_from('待').has("A different right: 彼行後")
}

test "characters with the very same parts go first, and don't differ by one" {
  expect steps_from('本') == [
    "The same parts, placed differently: 未末",
    "A different first layer: 来",
    "A different second layer: 禾東束",
  ]
  expect steps_from('犬')[0] == "The same parts, placed differently: 太"
  expect steps_from('玉')[0] == "The same parts, placed differently: 主"
  expect not steps_from('林').any(line => line.starts_with("The same parts"))
}

test "the same parts have to be an entry's own, as many of each, and not linked forms" {
  atlas = read_set("""
    木
    口
    *朩 |||| 木
    杏 | stack 木口
    困 | box 口木
    林 | beside 木木
    一 | two_below 木木口
    二 | beside3 口木木
    三 | stack3 木口口
    四 | roof 林口
    五 | arch 朩口
    """).atlas
  same = Map.of(atlas.shapes.keys(), glyph => {
    (
      glyph,
      sideways(atlas, glyph).first_where(group => group.difference == :placing)?.glyphs else [],
    )
  })

  expect same['杏'] == ['困'] and same['一'] == ['二']
  expect "木口朩林三四五".chars.list().all(glyph => same[glyph].is_empty())
}

fn under(glyph: Char, heading: Str) -> Text {
  steps_from(glyph)
    .filter_map(line => line.strip_prefix("{heading}: ").map(it => Text(it)))
    .join("")
}

test "two parts and three are a step apart if they share a whole left or right" {
  expect under('保', "A different right").starts_with("休体")
  expect under('休', "A different right").contains("保")
  expect steps_from('新') == ["A different left: 折祈斬所", "A different right: 親"]
}

test "two parts and three are a step apart if they share a whole top or bottom" {
  expect steps_from('学') == ["A different top: 季字", "A different bottom: 栄覚蛍"]
  expect under('字', "A different top") == "季学"
    and under('字', "A different bottom").contains("密")
}

// The steps from 一 to 二, in a set that has just those and their parts.
fn steps_between(first: Str, second: Str) -> List<Text> {
  listed(
    read_set("木\n口\n日\n*朩 |||| 木\n林 | beside 木木\n一 | {first}\n二 | {second}").atlas,
    '一',
  )
    .filter(line => line.contains("二"))
    .map(line => Text(line.cut(':').0))
}

test "a shared side has to be whole, the same side, and the entry's own part" {
  for (two, three, changed) in [
    ("beside 木口", "beside3 木日日", "right"),
    ("beside 木口", "beside3 日日口", "left"),
    ("beside 木口", "beside3 木日口", "middle"),
    ("beside 木口", "two_right 木日口", "right"),
    ("beside 木口", "two_left 木日口", "left"),
    ("stack 木口", "stack3 木日日", "bottom"),
    ("stack 木口", "stack3 日日口", "top"),
    ("stack 木口", "stack3 木日口", "middle"),
    ("stack 木口", "two_below 木日口", "bottom"),
    ("stack 木口", "two_above 木日口", "top"),
  ] {
    expect steps_between(two, three) == ["A different {changed}"]
    expect steps_between(three, two) == ["A different {changed}"]
  }

  for (first, second) in [
    ("beside 木口", "beside3 口日木"),
    ("beside 木口", "two_left 木木日"),
    ("beside 木口", "stack3 木日口"),
    ("stack 木口", "two_below 日口口"),
    ("beside 木口", "two_right 朩日日"),
    ("beside 林口", "beside3 木木日"),
    ("sled 木口", "beside3 木日口"),
    ("roof 木口", "stack3 木日口"),
    ("arch 木口", "two_below 木日口"),
    ("hook 木口", "two_above 木日口"),
    ("box 木口", "stack3 木日口"),
    ("overlay 木口", "beside3 木日口"),
    ("beside3 木口口", "two_right 木日日"),
    ("two_right 木口口", "two_right 木日日"),
  ] {
    expect steps_between(first, second) == [] and steps_between(second, first) == []
  }
}

test "in the starter, every step sideways leads back, and no entry or heading is listed twice" {
  atlas = starter_set().atlas
  groups = Map.of(atlas.shapes.keys(), glyph => (glyph, sideways(atlas, glyph)))
  for glyph, mine in groups {
    others = mine.flat_map(group => group.glyphs)
    expect Set.of(others).size == others.size and not others.has(glyph)
    expect Set.of(mine.map(group => group.difference.heading())).size == mine.size
    expect others.all(other => groups[other].any(back => back.glyphs.has(glyph)))
  }
}
