// Draws a character by fitting the drawings of its parts into its layout.
import ../atlas { Atlas }
import ./strokes { Area, Drawings, Point, Stroke }

type Drawing = List<Stroke>

const margin = 6.0
const gap = 7.5

// It's none if the character has a part that strokes.txt doesn't cover.
pub fn draw(atlas: Atlas, drawings: Drawings, glyph: Char) -> Drawing? {
  if drawings.plain.get(glyph) is some(strokes) { return strokes }
  shape = try atlas.shapes.get(glyph)
  var parts = List<Drawing>()
  for part in shape.parts { parts.push(try draw(atlas, drawings, part)) }

  match shape.layout {
    :whole => none
    :beside | :beside3 => row(parts)
    :stack | :stack3 => column(parts)
    :two_below => column([parts[0], row(parts[1..])])
    :two_above => column([row(parts[..2]), parts[2]])
    :two_left => row([column(parts[..2]), parts[2]])
    :two_right => row([parts[0], column(parts[1..])])
    :overlay => parts.flatten()
    :box | :arch | :roof | :hook | :sled => {
      frame = try drawings.frames.get(shape.parts[0])
      frame.strokes
        + fitted(parts[1], Area { left: 5.0, top: 5.0, right: 95.0, bottom: 95.0 }, frame.opening)
    }
  }
}

// By custom, the part on the left is the narrower.
fn row(parts: [Drawing]) -> Drawing {
  var widths = parts.map(width_wanted)
  widths[0] *= 0.75
  lined_up(parts, widths)
}

fn column(parts: [Drawing]) -> Drawing {
  turned = parts.map(transposed)
  transposed(lined_up(turned, turned.map(width_wanted)))
}

fn lined_up(parts: [Drawing], widths: [F64]) -> Drawing {
  scale = (100.0 - 2.0 * margin - gap * F64(parts.size - 1)) / widths.sum()
  var whole = Drawing(), left = margin
  for index, part in parts {
    from = bounds(part)
    right = left + widths[index] * scale
    whole.append(fitted(part, from, Area { ..from, left, right }))
    left = right + gap
  }

  whole
}

// A part needs more width the wider it's drawn alone, and the more upright lines it has.
fn width_wanted(drawing: Drawing) -> F64 {
  var upright = 0.0
  for stroke in drawing {
    for at in 1..stroke.size { upright += (stroke[at].y - stroke[at - 1].y).abs() }
  }

  area = bounds(drawing)
  (area.right - area.left + 5.0) * (upright + 30.0).sqrt()
}

fn bounds(drawing: Drawing) -> Area {
  var area = Area { left: 100.0, top: 100.0, right: 0.0, bottom: 0.0 }
  for point in drawing.flatten() {
    area = Area {
      left: min(area.left, point.x),
      top: min(area.top, point.y),
      right: max(area.right, point.x),
      bottom: max(area.bottom, point.y),
    }
  }

  area
}

fn fitted(drawing: Drawing, from: Area, to: Area) -> Drawing {
  drawing.map(stroke => stroke.map(point => Point {
    ..point,
    x: rescaled(point.x, (from.left, from.right), (to.left, to.right)),
    y: rescaled(point.y, (from.top, from.bottom), (to.top, to.bottom)),
  }))
}

// A single straight line has no thickness to stretch, so it goes in the middle.
fn rescaled(value: F64, from: (F64, F64), to: (F64, F64)) -> F64 {
  share = if from.1 - from.0 < 1.0 { 0.5 } else { (value - from.0) / (from.1 - from.0) }
  to.0 + share * (to.1 - to.0)
}

fn transposed(drawing: Drawing) -> Drawing {
  drawing.map(stroke => stroke.map(point => Point { ..point, x: point.y, y: point.x }))
}
