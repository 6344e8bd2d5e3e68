// Draws a character by fitting the drawings of its parts into its layout.
import math
import ../atlas { Atlas }
import ../starter { starter_set }
import ./strokes { Area, Drawing, Drawings, Point, read_drawings }

const margin = 6.0
const gap = 7.5
const dashes_in_the_ring = 8

// Those of strokes.txt, and one for every other shape in the starter. `draw` looks here before it
// looks at the reader's set, so nothing that she does to that can change them.
pub fn fixed_drawings() -> Drawings {
  var drawings = read_drawings()
  starter = starter_set().atlas
  for glyph in starter.shapes.keys() {
    drawings.plain[glyph] = draw(starter, drawings, glyph) else panic("a test draws the starter")
  }

  drawings
}

// It's none if `drawings` lacks the character, and its parts don't say how it looks. Parts that are
// drawn through each other never do: 申, 由 and 甲 have the same ones.
pub fn draw(atlas: Atlas, drawings: Drawings, glyph: Char) -> Drawing? {
  if drawings.plain.get(glyph) is some(strokes) { return strokes }
  shape = try atlas.shapes.get(glyph)
  var parts = List<Drawing>()
  for part in shape.parts { parts.push(try draw(atlas, drawings, part)) }

  match shape.layout {
    :whole | :overlay => none
    :beside | :beside3 => row(parts)
    :stack | :stack3 => column(parts)
    :two_below => column([parts[0], row(parts[1..])])
    :two_above => column([row(parts[..2]), parts[2]])
    :two_left => row([column(parts[..2]), parts[2]])
    :two_right => row([parts[0], column(parts[1..])])
    :box | :arch | :roof | :hook | :sled => {
      frame = try drawings.frames.get(shape.parts[0])
      frame.strokes
        + fitted(parts[1], Area { left: 5.0, top: 5.0, right: 95.0, bottom: 95.0 }, frame.opening)
    }
  }
}

// This stands in for a character that can't be drawn. A box or a cross would pass for 口 or メ.
pub fn ring_of_dashes() -> Drawing {
  List.filled_by(dashes_in_the_ring, dash => {
    [-0.15, 0.15].map(offset => {
      angle = (F64(dash) + offset) / F64(dashes_in_the_ring) * math.tau
      Point { x: 50.0 + 34.0 * angle.cos(), y: 50.0 + 34.0 * angle.sin(), weight: 1.6 }
    })
  })
}

// By custom, the part on the left is the narrower.
fn row(parts: [Drawing]) -> Drawing {
  var widths = parts.map(width_wanted)
  widths[0] *= 0.75
  lined_up(parts, widths)
}

fn column(parts: [Drawing]) -> Drawing {
  turned = parts.map(transposed)
  transposed(lined_up(turned, turned.map(width_wanted)))
}

fn lined_up(parts: [Drawing], widths: [F64]) -> Drawing {
  scale = (100.0 - 2.0 * margin - gap * F64(parts.size - 1)) / widths.sum()
  var whole = Drawing(), left = margin
  for index, part in parts {
    from = bounds(part)
    right = left + widths[index] * scale
    whole.append(fitted(part, from, Area { ..from, left, right }))
    left = right + gap
  }

  whole
}

// A part needs more width the wider it's drawn alone, and the more upright lines it has.
fn width_wanted(drawing: Drawing) -> F64 {
  var upright = 0.0
  for stroke in drawing {
    for at in 1..stroke.size { upright += (stroke[at].y - stroke[at - 1].y).abs() }
  }

  area = bounds(drawing)
  (area.right - area.left + 5.0) * (upright + 30.0).sqrt()
}

fn bounds(drawing: Drawing) -> Area {
  var area = Area { left: 100.0, top: 100.0, right: 0.0, bottom: 0.0 }
  for point in drawing.flatten() {
    area = Area {
      left: min(area.left, point.x),
      top: min(area.top, point.y),
      right: max(area.right, point.x),
      bottom: max(area.bottom, point.y),
    }
  }

  area
}

fn fitted(drawing: Drawing, from: Area, to: Area) -> Drawing {
  drawing.map(stroke => stroke.map(point => Point {
    ..point,
    x: rescaled(point.x, (from.left, from.right), (to.left, to.right)),
    y: rescaled(point.y, (from.top, from.bottom), (to.top, to.bottom)),
  }))
}

// A single straight line has no thickness to stretch, so it goes in the middle.
fn rescaled(value: F64, from: (F64, F64), to: (F64, F64)) -> F64 {
  share = if from.1 - from.0 < 1.0 { 0.5 } else { (value - from.0) / (from.1 - from.0) }
  to.0 + share * (to.1 - to.0)
}

fn transposed(drawing: Drawing) -> Drawing {
  drawing.map(stroke => stroke.map(point => Point { ..point, x: point.y, y: point.x }))
}
