// A visitor's device may have no Japanese font, or one that lacks the rarer parts. So that nothing
// is blank, this supplies a spare font with each character that's missing. compose.stet draws them
// from the strokes of strokes.stet, truetype.stet makes a font of that, and install.stet gives it
// to the browser.
import ../address
import ../desk
import ../library
import ./compose { draw, fixed_drawings, ring_of_dashes }
import ./install { Fonts }
import ./strokes { Drawing }

const fixed_glyphs: List<Char> = fixed_drawings().plain.keys()

// The characters that the device has been found to lack, all of which are in the spare font. One
// stays here after it has left the set, since her path or a toast may still show it.
var missing = Set<Char>()

// Those of `missing` that can't be drawn from the set as it is now, and so have a ring of dashes.
var undrawable = Set<Char>()

// A pin, a card or the address can name a character that isn't in the set.
live named = desk.pins.map(pin => pin.glyph)
  + desk.parts.keys()
  + desk.kept.keys()
  + desk.kept.values().flatten().map(clue => clue.glyph)
  + [address.focus]

// This shows nothing, and keeps the spare font up to date for as long as it's on the page.
pub view SpareFont() {
  // Her own characters are drawn from their parts, so a change to any shape may change any of them.
  task draw_everything_again {
    restart on library.set.atlas.shapes

    for glyph in Fonts.missing(fixed_glyphs + library.set.atlas.shapes.keys()) {
      @missing.add(glyph)
    }

    Fonts.clear()
    @undrawable.clear()

    // How a browser fits a glyph to its pixels depends on the rest of the font, so these have their
    // own.
    add_font(fixed_glyphs.filter(glyph => @missing.has(glyph)))
    add_font(@missing.difference(Set.of(fixed_glyphs)).keys())
  }

  // A step or a pin changes no drawing, and shouldn't wait for them all. So this adds just what's
  // new.
  task add_what_is_newly_named {
    restart on @named

    newly_missing = Fonts.missing(@named.filter(glyph => not @missing.has(glyph)))
    for glyph in newly_missing { @missing.add(glyph) }
    add_font(newly_missing)
  }
}

fn add_font(glyphs: [Char]) {
  if glyphs.is_empty() { return }
  drawings = fixed_drawings()
  var drawn = Map<Char, Drawing>()
  for glyph in glyphs {
    drawing = draw(library.set.atlas, drawings, glyph)
    if drawing is none { @undrawable.add(glyph) }
    drawn[glyph] = drawing else ring_of_dashes()
  }

  Fonts.add(drawn)
}

// Every ring is the same, so this tells her which character one stands for.
pub view NoFontNote(glyph: Char) {
  if not @undrawable.has(glyph) { return }
  <p class="hint no-font">
    "This device has no font for it. Its code is U+{Int(glyph).hex(4).upper_ascii()}."
  </p>
}
