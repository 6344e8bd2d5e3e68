// What a reader would find by changing one pin, in case she has misread that piece.
import ./atlas { Atlas }
import ./characters { Characters }
import ./search { Pin, candidate_count, is_candidate, search }

pub type Change = swap(partner: Char) | allow_anywhere | take_out

// A change to `pin`, which is at `index` among the pins.
pub data Suggestion { index: Int, pin: Pin, change: Change }

// `gained` has what the suggestion would find that isn't a candidate now, in the candidates' order.
pub data NearMiss { key suggestion: Suggestion, gained: List<Char> }

// Another tab may have changed the pin since the suggestion was made, and then nothing happens.
pub fn Suggestion.applied_to(self, pins: [Pin]) -> List<Pin> {
  claim if pins.get(@index) != @pin {
    result == pins
  } else {
    match @change {
      :swap(glyph) => result == pins.with_item_at(@index, Pin { ..@pin, glyph })
      :allow_anywhere => result == pins.with_item_at(@index, Pin { ..@pin, place: :anywhere })
      :take_out => result == pins.without(@index)
    }
  }

  if pins.get(@index) != @pin { return pins.list() }
  var changed = pins.list()
  match @change {
    :swap(partner) => changed[@index].glyph = partner
    :allow_anywhere => changed[@index].place = :anywhere
    :take_out => _ = changed.remove(@index)
  }

  changed
}

spec fn is_allowed(set: Characters, pins: [Pin], suggestion: Suggestion) -> Bool {
  is_dead_end = candidate_count(set.atlas, pins) == 0
  pins.find(suggestion.pin) == suggestion.index and match suggestion.change {
    :swap(partner) => set.pairs.has(suggestion.pin.glyph, partner)
    :allow_anywhere => is_dead_end and suggestion.pin.place != :anywhere
    :take_out => is_dead_end and pins.size > 1
  }
}

pub spec fn is_gained(atlas: Atlas, before: [Pin], after: [Pin], glyph: Char) -> Bool {
  is_candidate(atlas, after, glyph) and not is_candidate(atlas, before, glyph)
}

pub fn near_misses(set: Characters, pins: [Pin]) -> List<NearMiss> {
  // Just the allowed changes that find something new are offered.
  claim every miss in result {
    is_allowed(set, pins, miss.suggestion) and miss.gained.size > 0
  }

  claim every suggestion: Suggestion {
    every glyph: Char {
      if is_allowed(set, pins, suggestion)
          and is_gained(set.atlas, pins, suggestion.applied_to(pins), glyph) {
        result.any(miss => miss.suggestion == suggestion)
      }
    }
  }

  // Each keeps its word, and counts nothing twice.
  claim every miss in result {
    every glyph: Char {
      miss.gained.has(glyph) == is_gained(set.atlas, pins, miss.suggestion.applied_to(pins), glyph)
    }
  }

  claim every miss in result { miss.gained.all_distinct(it => it) }

  // No match is ever called a near miss, and no suggestion leaves her with no pins.
  claim every miss in result { not miss.suggestion.applied_to(pins).is_empty() }
  claim every miss in result {
    every glyph in miss.gained { not is_candidate(set.atlas, pins, glyph) }
  }

  if pins.is_empty() { return [] }
  candidates = Set.of(glyphs_found(set.atlas, pins))
  suggestions(set, pins, candidates.is_empty())
    .map(suggestion => NearMiss {
      suggestion,
      gained: newly_found(set.atlas, suggestion.applied_to(pins), candidates),
    })
    .filter(miss => not miss.gained.is_empty())
}

fn newly_found(atlas: Atlas, pins: [Pin], known: Set<Char>) -> List<Char> {
  claim every glyph: Char {
    result.has(glyph) == (is_candidate(atlas, pins, glyph) and not known.has(glyph))
  }

  claim result.all_distinct(it => it)

  glyphs_found(atlas, pins).filter(glyph => not known.has(glyph))
}

fn glyphs_found(atlas: Atlas, pins: [Pin]) -> List<Char> {
  claim every glyph: Char { result.has(glyph) == is_candidate(atlas, pins, glyph) }
  claim result.all_distinct(it => it) and result.size == candidate_count(atlas, pins)

  search(atlas, pins).map(found => found.glyph)
}

// Each change that's worth a search, in the order that they're offered.
fn suggestions(set: Characters, pins: [Pin], is_dead_end: Bool) -> List<Suggestion> {
  proved require is_dead_end == (candidate_count(set.atlas, pins) == 0)
  claim every suggestion: Suggestion { result.has(suggestion) == is_allowed(set, pins, suggestion) }

  var swaps = List<Suggestion>(), loosenings = List<Suggestion>(), removals = List<Suggestion>()
  for index, pin in pins {
    invariant every made: Suggestion {
      (swaps.has(made) or loosenings.has(made) or removals.has(made))
        == (made.index < index and is_allowed(set, pins, made))
    }

    if pins.find(pin) != index { continue }
    partners = set.partners_in_order(pin.glyph)
    swaps.append(partners.map(partner => Suggestion { index, pin, change: :swap(partner) }))
    if not is_dead_end { continue }
    if pin.place != :anywhere {
      loosenings.push(Suggestion { index, pin, change: :allow_anywhere })
    }

    if pins.size > 1 { removals.push(Suggestion { index, pin, change: :take_out }) }
  }

  swaps + loosenings + removals
}

// A label is words and shapes in turn, kept apart so that the page can draw the shapes larger.
pub type LabelRun = words(Text) | shape(Char)

pub fn Suggestion.label_among(self, offered: [NearMiss]) -> List<LabelRun> {
  pinned = LabelRun.shape(@pin.glyph)
  var label: List<LabelRun> = match @change {
    :swap(partner) => [:words("Try "), :shape(partner), :words(" for "), pinned]
    :allow_anywhere => [:words("Allow "), pinned, :words(" anywhere")]
    :take_out => [:words("Take out "), pinned]
  }

  if offered.any(other => @reads_like(other.suggestion)) {
    label.push(:words(" (pin {@index + 1})"))
  }

  label
}

// Only its pin's number would tell it from this other suggestion.
fn Suggestion.reads_like(self, other: Suggestion) -> Bool {
  other != self and other.change == @change and other.pin.glyph == @pin.glyph
}
