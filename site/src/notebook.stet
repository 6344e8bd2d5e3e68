// What a reader has pinned, and the study list that grows from it.
import json { Json }
import ./near_misses { Suggestion }
import ./places { Place }
import ./search { Pin }

// With more, a search could be slow, and three or four nearly always leave just one candidate.
pub const max_pins = 6

// `parts` has the position on each one's card, and `kept` has the pins that found each character.
pub type Notebook {
  pub readonly pins: List<Pin> = [],
  pub readonly parts: Map<Char, Place> = Map(),
  pub readonly kept: Map<Char, List<Pin>> = Map(),
}
  claim @pins.size <= max_pins

  // Only the two methods that are for it take anything off the study list, whatever is added later.
  claim every method except [drop_part, drop_kept] {
    (every glyph, _ in old @parts { @parts.has(glyph) })
      and (every glyph, clues in old @kept { @kept.get(glyph) == clues })
  }

  // In the same way, only the methods that are about pins change them.
  claim every method except [
    pin,
    move_pin,
    allow_variants,
    unpin,
    follow,
    clear_pins,
    forget_places,
  ] { @pins == old @pins }

  // Only a position button can turn a card's position into "anywhere".
  claim every method except [move_pin] {
    every glyph, place in old @parts { place == :anywhere or @parts.get(glyph) != Place.anywhere }
  }

pub Notebook is Json

pub fn Notebook.new() -> Notebook { Notebook {} }

// Returns false if there's no room. Pinning a part again asks for one more of it.
pub fn Notebook.pin(edit self, pin: Pin) -> Bool {
  claim result == (old @pins.size < max_pins)
  claim if result { @pins == old @pins + [pin] } else { identical(self, old self) }
  claim if result and pin.place != :anywhere { @parts.get(pin.glyph) == pin.place }
  claim if result and pin.place == :anywhere {
    @parts.get(pin.glyph) == ((old @parts).get(pin.glyph) else Place.anywhere)
  }

  claim touches_only_the_part(old self, self, pin.glyph)

  if @pins.size == max_pins { return false }
  @pins.push(pin)
  note_new_pin(edit @parts, pin.glyph, pin.place)
  true
}

fn note_new_pin(edit parts: Map<Char, Place>, glyph: Char, place: Place) {
  if place != :anywhere or not parts.has(glyph) { parts[glyph] = place }
}

// Another tab may have moved the pins since they were drawn, so this and the next three are told
// which pin the reader saw, and leave any other alone.
pub fn Notebook.move_pin(edit self, index: Int, seen: Pin, place: Place) {
  claim if old @pins.get(index) == seen {
    @pins == (old @pins).with_item_at(index, Pin { ..seen, place })
      and @parts.get(seen.glyph) == place
  } else {
    identical(self, old self)
  }

  claim touches_only_the_part(old self, self, seen.glyph)

  if @pins.get(index) != seen { return }
  @pins[index] = Pin { ..seen, place }
  @parts[seen.glyph] = place
}

// This says nothing new about where the part is, so a card that's there keeps its position.
pub fn Notebook.allow_variants(edit self, index: Int, seen: Pin, takes_variants: Bool) {
  claim if old @pins.get(index) == seen {
    @pins == (old @pins).with_item_at(index, Pin { ..seen, takes_variants })
      and @parts.get(seen.glyph) == ((old @parts).get(seen.glyph) else seen.place)
  } else {
    identical(self, old self)
  }

  claim touches_only_the_part(old self, self, seen.glyph)

  if @pins.get(index) != seen { return }
  @pins[index] = Pin { ..seen, takes_variants }
  @restore_part(seen.glyph, seen.place)
}

pub fn Notebook.unpin(edit self, index: Int, seen: Pin) {
  claim @pins == if old @pins.get(index) == seen { (old @pins).without(index) } else { old @pins }
  claim has_the_same_study(old self, self)

  if @pins.get(index) == seen { _ = @pins.remove(index) }
}

pub fn Notebook.follow(edit self, suggestion: Suggestion) {
  spec is_as_seen = old @pins.get(suggestion.index) == suggestion.pin
  claim @pins == suggestion.applied_to(old @pins)
  claim is_as_seen or identical(self, old self)

  // A swap does to the study list just what a new pin would, and the others leave it alone.
  claim if is_as_seen and suggestion.change is :swap(partner) {
    place = suggestion.pin.place
    touches_only_the_part(old self, self, partner)
      and @parts.get(partner)
        == if place == :anywhere { (old @parts).get(partner) else place } else { place }
  } else {
    has_the_same_study(old self, self)
  }

  if @pins.get(suggestion.index) != suggestion.pin { return }
  @pins = suggestion.applied_to(@pins)
  if suggestion.change is :swap(partner) {
    note_new_pin(edit @parts, partner, suggestion.pin.place)
  }
}

pub fn Notebook.clear_pins(edit self) {
  claim @pins.is_empty() and has_the_same_study(old self, self)

  @pins.clear()
}

pub fn Notebook.forget_places(edit self) {
  claim @pins.size == old @pins.size
  claim every at, pin in old @pins { @pins[at] == Pin { ..pin, place: :anywhere } }
  claim has_the_same_study(old self, self)

  @pins = @pins.map(pin => Pin { ..pin, place: :anywhere })
}

// This and `keep` leave what's there already, so a late Undo can't replace something newer.
pub fn Notebook.restore_part(edit self, glyph: Char, place: Place) {
  claim @parts.get(glyph) == ((old @parts).get(glyph) else place)
  claim touches_only_the_part(old self, self, glyph)

  if not @parts.has(glyph) { @parts[glyph] = place }
}

pub fn Notebook.keep(edit self, glyph: Char, clues: [Pin]) {
  claim if not (old @kept).has(glyph) { @kept.get(glyph) == clues.list() }
  claim @parts == old @parts
  claim every other: Char { other == glyph or @kept.get(other) == (old @kept).get(other) }

  if not @kept.has(glyph) { @kept[glyph] = clues.list() }
}

pub fn Notebook.drop_part(edit self, glyph: Char) {
  claim not @parts.has(glyph) and identical(self, Notebook { ..old self, parts: @parts })
  claim every other: Char {
    other == glyph or @parts.get(other) == (old @parts).get(other)
  }

  @parts.retain((other, _) => other != glyph)
}

pub fn Notebook.drop_kept(edit self, glyph: Char) {
  claim not @kept.has(glyph) and identical(self, Notebook { ..old self, kept: @kept })
  claim every other: Char { other == glyph or @kept.get(other) == (old @kept).get(other) }

  @kept.retain((other, _) => other != glyph)
}

spec fn has_the_same_study(before: Notebook, after: Notebook) -> Bool {
  after.kept == before.kept and after.parts == before.parts
}

spec fn touches_only_the_part(before: Notebook, after: Notebook, glyph: Char) -> Bool {
  after.kept == before.kept
    and (every other: Char {
      other == glyph or after.parts.get(other) == before.parts.get(other)
    })
}
