// Writes the smallest TrueType font that browsers accept. Every glyph is one em wide.
import ./strokes { Drawing, Point, Stroke }

const em = 1000
const ascent = 880
const descent = ascent - em

// The brush is wider than it's tall, which gives the thin bars of printed characters.
const brush_width = 2.6
const brush_height = 1.9
const points_in_a_dab = 8

data Corner { x: Int, y: Int, is_on_curve: Bool }

pub fn write_font(drawings: Map<Char, Drawing>) -> List<u8> {
  glyphs = drawings.keys().sorted()
  count = glyphs.size + 1  // Glyph 0 is the blank that stands for any other character.
  var outlines = List<u8>(), offsets: List<Int> = [0, 0], most_dabs = 0
  for glyph in glyphs {
    dabs = drawings[glyph].flat_map(dabs_along)
    most_dabs = max(most_dabs, dabs.size)
    outlines.append(outline(dabs))
    offsets.push(outlines.size)
  }

  with_directory([
    (
      "OS/2",
      shorts([1, em, 400, 5] + [0].repeat(30) + [ascent, descent, 0, ascent, -descent, 0, 0, 0, 0]),
    ),
    ("cmap", character_map(glyphs)),
    ("glyf", outlines),
    (
      "head",
      longs([0x10000, 0, 0, 0x5f0f3cf5])
        + shorts([0, em] + [0].repeat(9) + [descent, em, ascent, 0, 8, 2, 1, 0]),
    ),
    ("hhea", shorts([1, 0, ascent, descent, 0, em, 0, 0, em, 1] + [0].repeat(7) + [count])),
    ("hmtx", shorts([em, 0].repeat(count))),
    ("loca", longs(offsets)),
    (
      "maxp",
      shorts([1, 0, count, most_dabs * points_in_a_dab, most_dabs, 0, 0, 1] + [0].repeat(8)),
    ),
    ("name", shorts([0, 0, 6])),
    ("post", longs([0x30000] + [0].repeat(7))),
  ])
}

fn with_directory(tables: [(Str, List<u8>)]) -> List<u8> {
  // The last three numbers are hints for a binary search through 8 to 15 tables.
  var directory = shorts([1, 0, tables.size, 128, 3, tables.size * 16 - 128])
  start = directory.size + tables.size * 16
  var body = List<u8>()
  for (tag, bytes) in tables {
    directory.extend(tag)
    directory.append(longs([0, start + body.size, bytes.size]))  // Browsers skip the checksum.
    body.extend(bytes)
    while body.size % 4 != 0 { body.push(0) }
  }

  directory + body
}

// This is format 12, with a range for each glyph.
fn character_map(glyphs: [Char]) -> List<u8> {
  var bytes = shorts([0, 1, 3, 10, 0, 12, 12, 0]) + longs([16 + glyphs.size * 12, 0, glyphs.size])
  for index, glyph in glyphs { bytes.append(longs([Int(glyph), Int(glyph), index + 1])) }
  bytes
}

fn outline(dabs: [List<Corner>]) -> List<u8> {
  corners = dabs.flatten()
  ends = List.filled_by(dabs.size, index => (index + 1) * points_in_a_dab - 1)
  shorts([dabs.size, 0, descent, em, ascent] + ends + [0])
    + corners.map(corner => u8(Int(corner.is_on_curve)))
    + shorts(differences(corners.map(corner => corner.x)))
    + shorts(differences(corners.map(corner => corner.y)))
}

fn dabs_along(stroke: Stroke) -> List<List<Corner>> {
  List.filled_by(stroke.size - 1, at => dab(stroke[at], stroke[at + 1]))
}

// One straight length of a stroke, with round ends. Dabs all wind the same way, so they merge.
fn dab(from: Point, to: Point) -> List<Corner> {
  (dx, dy) = (to.x - from.x, to.y - from.y)
  length = max((dx * dx + dy * dy).sqrt(), 0.001)
  round_end(to, dx / length, dy / length) + round_end(from, -dx / length, -dy / length)
}

fn round_end(point: Point, dx: F64, dy: F64) -> List<Corner> {
  [
    corner(point, dy, -dx, true),
    corner(point, dy + dx, dy - dx, false),
    corner(point, dx - dy, dy + dx, false),
    corner(point, -dy, dx, true),
  ]
}

fn corner(point: Point, dx: F64, dy: F64, is_on_curve: Bool) -> Corner {
  x = point.x + dx * brush_width * point.weight
  y = point.y + dy * brush_height * point.weight
  Corner {
    x: (x * 10.0).to_int_clamped(0, em),
    y: ascent - (y * 10.0).to_int_clamped(0, em),
    is_on_curve,
  }
}

fn differences(values: [Int]) -> List<Int> {
  List.filled_by(values.size, at => values[at] - (if at == 0 { 0 } else { values[at - 1] }))
}

fn shorts(values: [Int]) -> List<u8> {
  var bytes = List<u8>()
  for value in values { bytes.put_be16(u16.wrap(value)) }
  bytes
}

fn longs(values: [Int]) -> List<u8> {
  var bytes = List<u8>()
  for value in values { bytes.put_be32(u32(value)) }
  bytes
}
