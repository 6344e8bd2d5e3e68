// Finds the characters that the device's fonts lack, and gives the browser drawings of them as a
// font. So they stay ordinary text, which can be selected and copied.
import browser
import ./strokes { Drawing }
import ./truetype { write_font }

// style.css names this family too.
const family = "Spare Strokes"

// A browser refuses the whole of a font that's too large, so a large set is spread over several.
const glyphs_in_a_font = 2000

// It's a port so that page tests can see what's drawn, and can do without a real browser.
pub port Fonts {
  missing(glyphs: List<Char>) -> List<Char>
  add(drawn: Map<Char, Drawing>)
  clear()
}

pub data BrowserFonts {}

pub BrowserFonts is Fonts {
  fn missing(self, glyphs: List<Char>) -> List<Char> { missing_glyphs(glyphs) }

  fn add(self, drawn: Map<Char, Drawing>) {
    for glyphs in drawn.keys().chunks(glyphs_in_a_font) {
      font = write_font(Map.of(glyphs, glyph => (glyph, drawn[glyph])))
      document.fonts.add(FontFace(family, Uint8Array(font)))
    }
  }

  fn clear(self) {
    for earlier in document.fonts.values() { document.fonts.delete(earlier) }
  }
}

// A missing glyph measures the same as a code point that no font has.
fn missing_glyphs(glyphs: [Char]) -> List<Char> {
  pen = OffscreenCanvas(1, 1).get_context("2d") else return []
  pen.font = "100px serif"
  empty_box = measure(pen, '\u{ffff}')
  glyphs.filter(glyph => measure(pen, glyph) == empty_box)
}

fn measure(pen: OffscreenCanvasRenderingContext2D, glyph: Char) -> [F64; 4] {
  size = pen.measure_text("{glyph}")
  [
    size.width,
    size.actual_bounding_box_ascent,
    size.actual_bounding_box_left,
    size.actual_bounding_box_right,
  ]
}
