// The reader's notebook, which her browser keeps, and the candidates that her pins leave.
import storage
import widgets/toasts
import ./library
import ./notebook { Notebook, max_pins }
import ./places { Place }
import ./search { Pin, search }

live saved = storage.slot("notebook", Notebook())

pub live pins = @saved.value.pins
pub live candidates = if @pins.is_empty() { [] } else { search(library.set.atlas, @pins) }

pub fn pin(glyph: Char, place: Place = :anywhere) {
  if not @saved.change(it => it.pin(Pin { glyph, place })) {
    toasts.show("There's room for {max_pins} pins. Take one out first.", kind: :warning)
  }
}

pub fn adjust(index: Int, seen: Pin, place: Place, takes_variants: Bool) {
  @saved.change(it => it.adjust(index, seen, place, takes_variants))
}

pub fn unpin(index: Int, seen: Pin) { @saved.change(it => it.unpin(index, seen)) }

pub fn clear_pins() { @saved.change(it => it.clear_pins()) }

pub fn forget_places() { @saved.change(it => it.forget_places()) }
