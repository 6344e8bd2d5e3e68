// What an open form holds: what the reader has typed, and the saved entry that it would replace.
import ./characters { Characters, Entry }
import ./draft { EntryDraft, Field, Parts }
import ./places { Layout }

// `seen` is none if saving would add an entry. `clashes` has the fields in which saving would
// replace another tab's change.
pub type FormState { pub typed: EntryDraft, seen: Seen?, pub readonly clashes: List<Field> = [] }

// The saved entry, as the form last read it. `parts_set_aside` has her parts as they were when she
// left its layout, if she has. They belong to this reading, and go when the entry is read again.
data Seen { entry: Entry, parts_set_aside: Parts? = none }

pub fn FormState.adding(glyph: Str) -> FormState {
  FormState { typed: EntryDraft { glyph }, seen: none }
}

pub fn FormState.changing(entry: Entry) -> FormState {
  FormState { typed: EntryDraft.of(entry), seen: Seen { entry } }
}

pub fn FormState.seen_entry(self) -> Entry? { @seen?.entry }

// Layouts share the fields for parts, so what she types for another mustn't stay in the saved one.
pub fn FormState.choose_layout(edit self, layout: Layout) {
  if edit @seen is some(seen) {
    saved_layout = seen.entry.shape.layout
    if @typed.layout == saved_layout { seen.parts_set_aside = @typed.parts }
    if layout == saved_layout {
      parts = seen.parts_set_aside else EntryDraft.of(seen.entry).parts
      for at in 0..layout.slots.size { @typed.parts[at] = parts[at] }
    }
  }

  @typed.layout = layout
}

// Reads the entry again and takes in what another tab has done to it, so that she can try again.
pub fn FormState.catch_up(edit self, set: Characters) {
  seen = @seen_entry() else return
  before = EntryDraft.of(seen)
  if set.entry(seen.glyph) is some(entry) {
    now = EntryDraft.of(entry)
    @typed = @typed.caught_up(before, now)
    @clashes = @typed.clashes(before, now, @clashes)
    @seen = Seen { entry }
  } else {
    @typed = @typed.after_deletion(before)
    @seen = none
  }
}
