// A visitor's device may have no Japanese font, or one that lacks the rarer parts. So that she sees
// characters and not empty boxes, this makes a font of just those that are missing. They stay
// ordinary text, which she can select and copy.
import browser
import ../atlas { Atlas }
import ./compose { draw }
import ./strokes { Stroke, read_drawings }
import ./truetype { write_font }

// style.css names this family too.
const family = "Spare Strokes"

// It's a port so that page tests can see what's drawn, and can do without a real browser.
pub port Fonts {
  missing(glyphs: List<Char>) -> List<Char>
  add(drawn: Map<Char, List<Stroke>>)
  clear()
}

pub data BrowserFonts {}

pub BrowserFonts is Fonts {
  fn missing(self, glyphs: List<Char>) -> List<Char> { missing_glyphs(glyphs) }

  fn add(self, drawn: Map<Char, List<Stroke>>) {
    document.fonts.add(FontFace(family, Uint8Array(write_font(drawn))))
  }

  fn clear(self) {
    for earlier in document.fonts.values() { document.fonts.delete(earlier) }
  }
}

pub fn install_spare_font(atlas: Atlas) {
  missing = Fonts.missing(atlas.shapes.keys())
  if missing.is_empty() { return }

  drawings = read_drawings()
  var drawn = Map<Char, List<Stroke>>()
  for glyph in missing {
    if draw(atlas, drawings, glyph) is some(strokes) { drawn[glyph] = strokes }
  }

  if drawn.is_empty() { return }
  Fonts.clear()
  Fonts.add(drawn)
}

// A missing glyph measures the same as a code point that no font has.
fn missing_glyphs(glyphs: [Char]) -> List<Char> {
  pen = OffscreenCanvas(1, 1).get_context("2d") else return []
  pen.font = "100px serif"
  empty_box = measure(pen, '\u{ffff}')
  glyphs.filter(glyph => measure(pen, glyph) == empty_box)
}

fn measure(pen: OffscreenCanvasRenderingContext2D, glyph: Char) -> [F64; 4] {
  size = pen.measure_text("{glyph}")
  [
    size.width,
    size.actual_bounding_box_ascent,
    size.actual_bounding_box_left,
    size.actual_bounding_box_right,
  ]
}
