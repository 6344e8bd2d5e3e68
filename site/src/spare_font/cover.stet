// A visitor's device may have no Japanese font, or one that lacks the rarer parts. So that nothing
// is blank, this draws each character that's missing, or else puts a mark in its place.
import ../address
import ../desk
import ../library
import ./compose { draw, fixed_drawings, mark }
import ./install { Fonts }
import ./strokes { Stroke }

const fixed_glyphs: List<Char> = fixed_drawings().plain.keys()

// A character stays here after it has left the set, since her path or a toast may still show it.
var missing = Set<Char>()
var marked = Set<Char>()

// A pin, a card or the address can name a character that isn't in the set.
live named = desk.pins.map(pin => pin.glyph)
  + desk.parts.keys()
  + desk.kept.keys()
  + desk.kept.values().flatten().map(clue => clue.glyph)
  + [address.focus]

task cover_the_set {
  restart on library.set.atlas.shapes

  for glyph in Fonts.missing(fixed_glyphs + library.set.atlas.shapes.keys()) { @missing.add(glyph) }
  Fonts.clear()
  @marked.clear()

  // How a browser fits a glyph to its pixels depends on the rest of the font, so these have their
  // own.
  cover(fixed_glyphs.filter(glyph => @missing.has(glyph)))
  cover(@missing.difference(Set.of(fixed_glyphs)).keys())
}

task cover_what_is_named {
  restart on @named

  newly_missing = Fonts.missing(@named.filter(glyph => not @missing.has(glyph)))
  for glyph in newly_missing { @missing.add(glyph) }
  cover(newly_missing)
}

fn cover(glyphs: [Char]) {
  if glyphs.is_empty() { return }
  drawings = fixed_drawings()
  var drawn = Map<Char, List<Stroke>>()
  for glyph in glyphs {
    drawing = draw(library.set.atlas, drawings, glyph)
    if drawing is none { @marked.add(glyph) }
    drawn[glyph] = drawing else mark()
  }

  Fonts.add(drawn)
}

// Every mark is the same, so this tells her which character one stands for.
pub view NoFontNote(glyph: Char) {
  if not @marked.has(glyph) { return }
  <p class="hint no-font">
    "This device has no font for it. Its code is U+{Int(glyph).hex(4).upper_ascii()}."
  </p>
}
