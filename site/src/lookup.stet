// Finds a character to start from, by its meaning, by its reading, or because it was pasted.
import text_search
import unicode
import ./characters { Characters, Entry }

const most_offered = 12

// The best comes first.
type Closeness = pasted | whole_word | start_of_word | elsewhere

pub fn look_up(set: Characters, typed: Str) -> List<Entry> {
  wanted = text_search.fold(unicode.trim(typed))
  if wanted.is_empty() { return [] }

  var found = set.entries().filter_map(entry => (Int(try closeness(entry, typed, wanted)), entry))
  found.sort_by(((rank, entry)) => (rank, set.atlas.pieces_of(entry.glyph).size))
  found.first_items(most_offered).map(((_, entry)) => entry)
}

fn closeness(entry: Entry, typed: Str, wanted: Str) -> Closeness? {
  if typed.contains("{entry.glyph}") { return :pasted }
  names = text_search.fold("{entry.gloss.meaning} {entry.gloss.readings}").replace(",", " ")
  if " {names} ".contains(" {wanted} ") { return :whole_word }
  if " {names}".contains(" {wanted}") { return :start_of_word }
  if names.contains(wanted) { :elsewhere } else { none }
}
