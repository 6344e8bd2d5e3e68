// Finds a character to start from, by its meaning, by its reading, or because it was pasted.
import text_search
import unicode
import ./characters { Characters, Entry }

// Looser matches fill the list up to this size. Pasted ones and whole words are never left out.
const usual_size = 12

// The best comes first.
type Closeness = pasted | whole_word | start_of_word | elsewhere

pub fn look_up(set: Characters, typed: Str) -> List<Entry> {
  wanted = plain_words(typed)
  var found = set.entries().filter_map(entry => (Int(try closeness(entry, typed, wanted)), entry))
  found.sort_by(((rank, entry)) => (rank, set.atlas.pieces_of(entry.glyph).size))
  exact = found.count(((rank, _)) => rank <= Int(Closeness.whole_word))
  found.first_items(max(exact, usual_size)).map(((_, entry)) => entry)
}

fn closeness(entry: Entry, typed: Str, wanted: Str) -> Closeness? {
  if typed.contains("{entry.glyph}") { return :pasted }
  if wanted.is_empty() { return none }
  names = plain_words("{entry.gloss.meaning} {entry.gloss.readings}")
  if " {names} ".contains(" {wanted} ") { return :whole_word }
  if " {names}".contains(" {wanted}") { return :start_of_word }
  if names.contains(wanted) { :elsewhere } else { none }
}

// What she types and what it's compared with both go through this, so a name always finds itself.
fn plain_words(text: Str) -> Text {
  // Folding has made any quotes straight.
  spaced = text_search.fold(unicode.trim(text)).replace(",", " ").replace("\"", " ")
  spaced.split(' ').list().filter(word => not word.is_empty()).join(" ")
}
