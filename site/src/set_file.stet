// Reads and writes a set of characters as plain text, in the format that starter.txt describes.
import unicode
import ./atlas { Flaw, Shape }
import ./characters { Characters, Entry, Gloss, Refusal, Words }
import ./places { Layout }

const part_mark = "*"
const field_count = 7

pub data BadLine { number: Int }

pub fn read_set(text: Str) -> Characters fails BadLine | Flaw | Refusal {
  var entries = List<Entry>()
  for index, line in (text.strip_prefix("\u{feff}") else text).lines() {
    if line.is_blank() or line.starts_with("#") { continue }
    entries.push(read_entry(line) else fail BadLine { number: index + 1 })
  }

  Characters.of(entries)
}

pub fn write_set(set: Characters) -> Text {
  heading = "# character | layout and parts | meaning | readings | variant of | note | easily mistaken for\n"
  heading + set.entries().map(entry => "{write_entry(entry)}\n").join("")
}

// A glyph is one visible character. ASCII is ruled out, since it's the format's own punctuation,
// and a Latin letter in a glyph's place is almost always a slip.
pub fn read_glyph(text: Str) -> Char? {
  [glyph] = unicode.trim(text).chars.list() else return none
  is_visible = unicode.is_letter(glyph) or unicode.is_punctuation_or_symbol(glyph)
  if glyph.utf8_size() > 1 and is_visible { glyph } else { none }
}

fn read_entry(line: Str) -> Entry? {
  var fields = line.split('|').list().map(field => Text(unicode.trim(field)))
  while fields.size < field_count { fields.push("") }
  [head, layout_and_parts, meaning, readings, variant, note, partners] = fields else return none

  (layout, parts) = try read_layout_and_parts(layout_and_parts)
  if parts.size != layout.slots.size { return none }
  variant_of = if variant.is_empty() { none } else { some(try read_glyph(variant)) }
  Entry {
    glyph: try read_glyph(head.strip_prefix(part_mark) else head),
    shape: Shape { layout, parts, variant_of, is_only_a_part: head.starts_with(part_mark) },
    gloss: Gloss {
      meaning: try Words.of(meaning),
      readings: try Words.of(readings),
      note: try Words.of(note),
    },
    partners: try read_partners(partners),
  }
}

// Reads a field such as "厂疒".
fn read_partners(field: Str) -> Set<Char>? {
  var partners = Set<Char>()
  for partner in field.chars {
    if not partner.is_space() { partners.add(try read_glyph("{partner}")) }
  }

  partners
}

// Reads a field such as "beside 木木".
fn read_layout_and_parts(field: Str) -> (Layout, List<Char>)? {
  if field.is_empty() { return (Layout.whole, []) }
  (name, rest) = field.cut(' ')
  parts = (rest else "").chars.list().filter(part => not part.is_space())
  (try Layout.from_name(name), parts)
}

fn write_entry(entry: Entry) -> Text {
  (shape, gloss) = (entry.shape, entry.gloss)
  mark = if shape.is_only_a_part { part_mark } else { "" }
  parts = shape.parts.map(part => "{part}").join("")
  var fields: List<Text> = [
    "{mark}{entry.glyph}",
    if shape.layout == :whole { "" } else { "{shape.layout.name} {parts}" },
    gloss.meaning,
    gloss.readings,
    shape.variant_of.map(other => "{other}") else "",
    gloss.note,
    entry.partners.map(partner => "{partner}").join(""),
  ]
  while fields.last() == "" { _ = fields.pop() }
  fields.join(" | ")
}
