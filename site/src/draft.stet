// An entry as it's being typed: the form's fields, and how they're read as an entry.
import unicode
import ./atlas { Shape }
import ./characters { Entry, Gloss, Words }
import ./places { Layout }
import ./problems { Problem }
import ./set_file { read_glyph }

part catch_up

// There's room for the layout with the most slots, and a part that a layout doesn't use is ignored.
pub type Parts = [Text; 3]

claim every layout: Layout { layout.slots.size <= 3 }

pub data EntryDraft {
  glyph: Text = "",
  meaning: Text = "",
  readings: Text = "",
  note: Text = "",
  layout: Layout = :beside,
  parts: Parts = ["", "", ""],
  variant_of: Text = "",
  is_only_a_part: Bool = false,
  partners: Set<Text> = Set(),
}

pub fn EntryDraft.of(entry: Entry) -> EntryDraft {
  EntryDraft {
    glyph: "{entry.glyph}",
    meaning: entry.gloss.meaning,
    readings: entry.gloss.readings,
    note: entry.gloss.note,
    layout: entry.shape.layout,
    parts: [part_text(entry.shape, 0), part_text(entry.shape, 1), part_text(entry.shape, 2)],
    variant_of: entry.shape.variant_of.map(other => "{other}") else "",
    is_only_a_part: entry.shape.is_only_a_part,
    partners: Set.of(entry.partners.map(partner => "{partner}")),
  }
}

fn part_text(shape: Shape, at: Int) -> Text { shape.parts.get(at).map(part => "{part}") else "" }

pub fn EntryDraft.entry(self) -> Entry fails Problem {
  glyph = read_glyph(@glyph) else fail Problem { message: "Type or paste one Japanese character." }
  var parts = List<Char>()
  for at, slot in @layout.slots {
    message = "Choose one character for the {slot.label} part."
    parts.push(read_glyph(@parts[at]) else fail Problem { message })
  }

  variant_of = read_glyph(@variant_of)
  if variant_of is none and not unicode.trim(@variant_of).is_empty() {
    fail Problem { message: "Choose one character that it's a variant of, or leave that empty." }
  }

  var partners = Set<Char>()
  for partner in @partners {
    message = "Choose one character for each shape that it's easily mistaken for."
    partners.add(read_glyph(partner) else fail Problem { message })
  }

  Entry {
    glyph,
    shape: Shape { layout: @layout, parts, variant_of, is_only_a_part: @is_only_a_part },
    gloss: Gloss { meaning: words(@meaning), readings: words(@readings), note: words(@note) },
    partners,
  }
}

fn words(typed: Str) -> Words {
  Words.of(unicode.trim(typed)) else fail Problem { message: "The words can't have a | in them." }
}
