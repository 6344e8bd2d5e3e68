// The reader's notebook, which her browser keeps, and the candidates that her pins leave.
import storage
import widgets/toasts
import ./library
import ./near_misses { Suggestion, near_misses }
import ./notebook { Notebook, max_pins }
import ./places { Place }
import ./search { Pin, search }

live saved = storage.slot("notebook", Notebook())

pub live pins = @saved.value.pins
pub live parts = @saved.value.parts
pub live kept = @saved.value.kept
pub live is_unreadable = @saved.is_unreadable
pub live is_unsaved = @saved.has_failed
pub live study_count = @parts.size + @kept.size
pub live candidates = if @pins.is_empty() { [] } else { search(library.set.atlas, @pins) }
pub live misses = near_misses(library.set, @pins)

pub fn pin(glyph: Char, place: Place = :anywhere) {
  if not change(it => it.pin(Pin { glyph, place })) {
    toasts.show("There's room for {max_pins} pins. Take one out first.", kind: :warning)
  }
}

pub fn move_pin(index: Int, seen: Pin, place: Place) {
  change(it => it.move_pin(index, seen, place))
}

pub fn allow_variants(index: Int, seen: Pin, takes_variants: Bool) {
  change(it => it.allow_variants(index, seen, takes_variants))
}

pub fn unpin(index: Int, seen: Pin) { change(it => it.unpin(index, seen)) }

pub fn follow(suggestion: Suggestion) { change(it => it.follow(suggestion)) }

pub fn clear_pins() { change(it => it.clear_pins()) }

pub fn forget_places() { change(it => it.forget_places()) }

// The pins are noted with the character only if they really lead to it.
pub fn keep(glyph: Char) {
  clues = if @candidates.any(found => found.glyph == glyph) { copy @pins } else { [] }
  change(it => it.keep(glyph, clues))
}

pub action drop_kept(glyph: Char) {
  overlap if running

  clues = copy (@kept.get(glyph) else return)
  change(it => it.drop_kept(glyph))
  if await offer_undo(glyph) { change(it => it.keep(glyph, clues)) }
}

pub action drop_part(glyph: Char) {
  overlap if running

  place = copy (@parts.get(glyph) else return)
  change(it => it.drop_part(glyph))
  if await offer_undo(glyph) { change(it => it.restore_part(glyph, place)) }
}

// app.stet lists each function that may save, so every change to the notebook goes through this
// one.
fn change<R: Owned>(make_change: pure fn(edit Notebook) -> R) -> R { @saved.change(make_change) }

fn offer_undo(glyph: Char) -> Bool {
  await toasts.show_with_button("{glyph} is off your study list.", "Undo")
}
