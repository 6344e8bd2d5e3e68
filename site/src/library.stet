// The set of characters that the page is using. Once it's been edited, the browser keeps its text.
import storage
import ./atlas { Flaw }
import ./characters { Characters, Entry, Refusal, Update }
import ./problems { Problem, explain_flaw, explain_refusal }
import ./set_file { read_set, write_set }
import ./starter { starter_set }

const key = "characters"

// Nothing saved, or an empty text, stands for the starter set.
live saved = storage.slot(key, Text(), from_text: if_readable, to_text: as_it_is)

pub live set = set_in(@saved.value)
pub live is_edited = not @saved.value.is_empty() or @saved.is_unreadable
pub live is_unreadable = @saved.is_unreadable
pub live is_unsaved = @saved.has_failed

pub fn save(entry: Entry, seen: Entry?) fails Problem { revise(set => set.save(entry, seen)) }

pub fn remove(seen: Entry) fails Problem { revise(set => set.remove(seen)) }

pub fn update(seen: Update) fails Problem { revise(set => set.update(starter_set(), seen)) }

// Fails as `update` would, and saves nothing.
pub fn rehearse_update(seen: Update) fails Problem {
  _ = changed(@set, set => set.update(starter_set(), seen))
}

fn revise(make_change: pure fn(edit Characters) fails Flaw | Refusal) fails Problem {
  // The edit would be made to the starter, and saved over her own set.
  @saved.read_again()
  if @saved.is_unreadable {
    fail Problem {
      message: "That would replace your saved set, which couldn't be read. Download it to mend it, or Reset.",
    }
  }

  @saved.change(text => text = write_set(changed(set_in(text), make_change)))
}

fn changed(
  take characters: Characters,
  make_change: pure fn(edit Characters) fails Flaw | Refusal,
) -> Characters fails Problem {
  make_change(edit characters) catch e {
    match e {
      Flaw(flaw) => fail explain_flaw(flaw)
      Refusal(refusal) => fail explain_refusal(refusal)
    }
  }

  characters
}

// A saved set that can't be read is given as it is, so that she can mend it.
pub fn text_to_download() -> Text {
  if @saved.is_unreadable and Storage.get(:local, key) is some(damaged) { return damaged }
  write_set(@set)
}

pub fn replace_with(other: Characters) { @saved.set(write_set(other)) }

pub fn reset() {
  // A slot that can't be read has the empty text as its value already, and saves only a change.
  if @saved.is_unreadable { @saved.set(write_set(starter_set())) }
  @saved.set("")
}

fn set_in(text: Str) -> Characters {
  if text.is_empty() { return starter_set() }
  read_set(text) catch _ { panic("the slot holds only what if_readable allows") }
}

fn if_readable(text: Str) -> Text? {
  _ = read_set(text) catch _ { return none }
  text
}

fn as_it_is(text: Text) -> Text { text }
