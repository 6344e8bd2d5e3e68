// What a reader has pinned.
import json { Json }
import ./places { Place }
import ./search { Pin }

// With more, a search could be slow, and three or four nearly always leave just one candidate.
pub const max_pins = 6

pub type Notebook { pub readonly pins: List<Pin> = [] }
  claim @pins.size <= max_pins

pub Notebook is Json

pub fn Notebook.new() -> Notebook { Notebook {} }

// Returns false if there's no room. Pinning a part again asks for one more of it.
pub fn Notebook.pin(edit self, pin: Pin) -> Bool {
  claim result == (old @pins.size < max_pins)
  claim if result { @pins == old @pins + [pin] } else { identical(self, old self) }

  if @pins.size == max_pins { return false }
  @pins.push(pin)
  true
}

// Another tab may have moved the pins since they were drawn, so this and `unpin` are told which pin
// the reader saw, and leave any other alone.
pub fn Notebook.adjust(edit self, index: Int, seen: Pin, place: Place, takes_variants: Bool) {
  if @pins.get(index) == seen {
    @pins[index] = Pin { glyph: seen.glyph, place, takes_variants }
  }
}

pub fn Notebook.unpin(edit self, index: Int, seen: Pin) {
  if @pins.get(index) == seen { _ = @pins.remove(index) }
}

pub fn Notebook.clear_pins(edit self) { @pins.clear() }

pub fn Notebook.forget_places(edit self) {
  @pins = @pins.map(pin => Pin { ..pin, place: :anywhere })
}
