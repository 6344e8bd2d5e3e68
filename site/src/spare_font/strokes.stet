// Reads strokes.txt, which describes its own format.

const source: Str = embed "strokes.txt"
const steps_in_a_curve = 6

// `weight` is the width of the brush there, as a share of the usual one.
pub data Point { x: F64, y: F64, weight: F64 = 1.0 }
pub type Stroke = List<Point>
pub type Drawing = List<Stroke>
pub data Area { left: F64, top: F64, right: F64, bottom: F64 }
pub data Frame { strokes: Drawing, opening: Area }
pub data Drawings { plain: Map<Char, Drawing> = Map(), frames: Map<Char, Frame> = Map() }

pub fn read_drawings() -> Drawings {
  var drawings = Drawings {}
  for line in source.lines() {
    if line.is_blank() or line.starts_with("#") { continue }
    (head, body) = line.cut(' ')
    (name, opening) = head.cut(':')
    glyph = name.chars.list()[0]
    strokes = (body else "").split(',').list().flat_map(part => strokes_in(drawings, part.trim()))
    if opening is some(digits) {
      drawings.frames[glyph] = Frame { strokes, opening: read_area(digits) }
    } else {
      drawings.plain[glyph] = strokes
    }
  }

  drawings
}

fn strokes_in(earlier: Drawings, text: Str) -> Drawing {
  if text.chars.list() is [glyph] { earlier.plain[glyph] } else { [read_stroke(text)] }
}

fn read_stroke(text: Str) -> Stroke {
  words = text.words().list()
  var stroke = Stroke(), pull: Point? = none
  for index, word in words {
    if word.strip_prefix("~") is some(digits) {
      pull = read_point(digits)
    } else if pull.take() is some(control) {
      from = copy stroke[stroke.size - 1]
      stroke.append(curve(from, control, read_point(word), is_last: index == words.size - 1))
    } else {
      stroke.push(read_point(word))
    }
  }

  stroke
}

// As with a brush, a final sweep to the left thins out, and one to the right swells.
fn curve(from: Point, control: Point, to: Point, is_last: Bool = false) -> Stroke {
  swell = if not is_last { 0.0 } else if to.x < from.x { -0.55 } else { 0.2 }
  List.filled_by(steps_in_a_curve, step => {
    t = F64(step + 1) / F64(steps_in_a_curve)
    (a, b, c) = ((1.0 - t) * (1.0 - t), 2.0 * t * (1.0 - t), t * t)
    Point {
      x: a * from.x + b * control.x + c * to.x,
      y: a * from.y + b * control.y + c * to.y,
      weight: 1.0 + swell * c,
    }
  })
}

fn read_point(digits: Str) -> Point {
  number = digits.to_int() else panic("a point in strokes.txt is four digits")
  Point { x: F64(number / 100), y: F64(number % 100) }
}

fn read_area(digits: Str) -> Area {
  (from, to) = (read_point(digits[..4]), read_point(digits[4..]))
  Area { left: from.x, top: from.y, right: to.x, bottom: to.y }
}
