// Shapes that are easily mistaken for each other. These are kept apart from the Atlas, so no search
// or step can depend on them.

pub type Pairs { partners: Map<Char, Set<Char>> = Map() }
  // No pair is one-sided.
  claim every a: Char {
    every b: Char { lists(@partners, a, b) == lists(@partners, b, a) }
  }

spec fn lists(partners: Map<Char, Set<Char>>, a: Char, b: Char) -> Bool {
  partners.get(a) is some(others) and others.has(b)
}

pub fn Pairs.new() -> Pairs { Pairs {} }

pub fn Pairs.has(self, a: Char, b: Char) -> Bool {
  @partners.get(a) is some(others) and others.has(b)
}

pub fn Pairs.partners_of(self, glyph: Char) -> Set<Char> {
  claim every other: Char { result.has(other) == @has(glyph, other) }

  @partners.get(glyph) else Set()
}

pub fn Pairs.add(edit self, glyph: Char, others: Set<Char>) {
  claim every a: Char {
    every b: Char {
      @has(a, b)
        == (old @has(a, b) or (a == glyph and others.has(b)) or (b == glyph and others.has(a)))
    }
  }

  for other in others {
    invariant every a: Char {
      every b: Char {
        lists(@partners, a, b)
          == (lists(old @partners, a, b)
            or (a == glyph and others.has(b) and not _rest.has(b))
            or (b == glyph and others.has(a) and not _rest.has(a)))
      }
    }

    @partners.get_or_insert(glyph, Set()).add(other)
    @partners.get_or_insert(other, Set()).add(glyph)
  }
}

pub fn Pairs.add_all(edit self, more: Pairs) {
  claim every a: Char {
    every b: Char { @has(a, b) == (old @has(a, b) or more.has(a, b)) }
  }

  for glyph, others in more.partners {
    invariant every a: Char {
      every b: Char {
        @has(a, b) == (old @has(a, b) or (more.has(a, b) and not (_rest.has(a) and _rest.has(b))))
      }
    }

    @add(glyph, others)
  }
}

// Each pair that `others` lacks, once, with the lower code point first.
pub fn Pairs.not_in(self, others: Pairs) -> Set<(Char, Char)> {
  claim every a: Char {
    every b: Char {
      result.has((a, b)) == (a < b and @has(a, b) and not others.has(a, b))
    }
  }

  var lacking = Set<(Char, Char)>()
  for glyph, partners in @partners {
    invariant every a: Char {
      every b: Char {
        lacking.has((a, b)) == (not _rest.has(a) and a < b and @has(a, b) and not others.has(a, b))
      }
    }

    spec before = lacking
    for partner in partners {
      invariant every a: Char {
        every b: Char {
          is_done = a == glyph and partners.has(b) and not _rest.has(b)
          lacking.has((a, b))
            == (before.has((a, b)) or (is_done and a < b and not others.has(a, b)))
        }
      }

      if glyph < partner and not others.has(glyph, partner) { lacking.add((glyph, partner)) }
    }
  }

  lacking
}

pub fn Pairs.remove_all_of(edit self, glyph: Char) {
  claim every a: Char {
    every b: Char { @has(a, b) == (old @has(a, b) and a != glyph and b != glyph) }
  }

  others = @partners_of(glyph)
  for other in others {
    invariant every a: Char {
      every b: Char {
        is_removed = b == glyph and others.has(a) and not _rest.has(a)
        lists(@partners, a, b) == (lists(old @partners, a, b) and not is_removed)
      }
    }

    @partners[other].retain(it => it != glyph)
  }

  _ = @partners.swap_remove(glyph)
}
