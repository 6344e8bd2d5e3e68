// What becomes of a draft when another tab has saved its entry since the form last read it.
part of draft

// What two tabs can change to different things. A tick or a pair can only be changed in one way.
pub type Field = meaning | readings | layout_and_parts | part(at: Int) | variant_of | note

// The entry has gone from `before` to `now` while she typed. What she left alone follows it.
pub fn EntryDraft.caught_up(self, before: EntryDraft, now: EntryDraft) -> EntryDraft {
  // Another tab's change to a pair is never undone, and any other pair is as she has it.
  claim every partner: Text {
    is_changed_elsewhere = now.partners.has(partner) != before.partners.has(partner)
    result.partners.has(partner)
      == if is_changed_elsewhere { now.partners.has(partner) } else { @partners.has(partner) }
  }

  claim is_merged(result.meaning, @meaning, before.meaning, now.meaning)
  claim is_merged(result.readings, @readings, before.readings, now.readings)
  claim is_merged(result.note, @note, before.note, now.note)
  claim is_merged(result.variant_of, @variant_of, before.variant_of, now.variant_of)
  claim result.is_only_a_part
    == if @is_only_a_part == before.is_only_a_part { now.is_only_a_part } else { @is_only_a_part }

  // Each part is a field of its own, unless either of them has changed the layout.
  claim if @layout == before.layout and now.layout == before.layout {
    result.layout == @layout
      and (every at in 0..@layout.slots.size {
        is_merged(result.parts[at], @parts[at], before.parts[at], now.parts[at])
      })
  } else if same_layout_and_parts(self, before) {
    same_layout_and_parts(result, now)
  } else {
    same_layout_and_parts(result, self)
  }

  (layout, parts) = newer_layout_and_parts(self, before, now)
  EntryDraft {
    glyph: @glyph,
    meaning: newer(@meaning, before.meaning, now.meaning),
    readings: newer(@readings, before.readings, now.readings),
    note: newer(@note, before.note, now.note),
    layout,
    parts,
    variant_of: newer(@variant_of, before.variant_of, now.variant_of),
    is_only_a_part: if @is_only_a_part == before.is_only_a_part {
      now.is_only_a_part
    } else {
      @is_only_a_part
    },
    partners: newer_partners(@partners, before.partners, now.partners),
  }
}

// The entry was deleted while she typed. Saving brings it back, but not the pairs that went with
// it.
pub fn EntryDraft.after_deletion(self, before: EntryDraft) -> EntryDraft {
  @caught_up(before, EntryDraft { ..before, partners: Set() })
}

// The fields in which saving this draft, which has caught up, would replace another tab's change.
// `earlier` has those from the last time that it caught up, which may still stand.
pub fn EntryDraft.clashes(
  self,
  before: EntryDraft,
  now: EntryDraft,
  earlier: [Field],
) -> List<Field> {
  claim every (field, mine, was, saved) in [
    (Field.meaning, @meaning, before.meaning, now.meaning),
    (Field.readings, @readings, before.readings, now.readings),
    (Field.variant_of, @variant_of, before.variant_of, now.variant_of),
    (Field.note, @note, before.note, now.note),
  ] {
    result.has(field) == replaces_a_change(mine, was, saved, earlier.has(field))
  }

  claim if @layout == before.layout
      and now.layout == before.layout
      and not earlier.has(:layout_and_parts) {
    not result.has(:layout_and_parts)
      and (every at in 0..@layout.slots.size {
        result.has(:part(at))
          == replaces_a_change(@parts[at], before.parts[at], now.parts[at], earlier.has(:part(at)))
      })
  } else {
    not result.any(field => field is :part(_))
      and result.has(:layout_and_parts)
        == (not same_layout_and_parts(self, now)
          and (not same_layout_and_parts(now, before) or earlier.has(:layout_and_parts)))
  }

  // So each has something to show.
  claim every field in result {
    if field is :part(at) { 0 <= at < now.layout.slots.size }
  }

  // Once they've clashed as one field, they're shown as one for as long as that stands.
  is_one_field = are_layout_and_parts_one_field(self, before, now) or earlier.has(:layout_and_parts)
  layout_and_parts: List<Field> = if is_one_field {
    [:layout_and_parts]
  } else {
    List.filled_by(@layout.slots.size, at => Field.part(at))
  }

  fields = [Field.meaning, :readings] + layout_and_parts + [Field.variant_of, :note]
  fields.filter(field => {
    @differs_from(now, field) and (now.differs_from(before, field) or earlier.has(field))
  })
}

// The field's name and what's in it, as in "Note: Seen in chapter 3."
pub fn EntryDraft.describe(self, field: Field) -> Text {
  (label, contents): (Text, Text) = match field {
    :meaning => ("Meaning", @meaning)
    :readings => ("Readings", @readings)
    :layout_and_parts if @layout == :whole => ("Layout and parts", @layout.label)
    :layout_and_parts =>
      ("Layout and parts", "{@layout.label}, {@parts[..@layout.slots.size].join(" ")}")
    :part(at) => ("The {@layout.slots[at].label} part", @parts[at])
    :variant_of => ("Variant form of", @variant_of)
    :note => ("Note", @note)
  }

  "{label}: {if contents.is_empty() { "(empty)" } else { contents }}"
}

// A part means something only in its layout, so a change of layout in either tab ties them
// together.
fn are_layout_and_parts_one_field(typed: EntryDraft, before: EntryDraft, now: EntryDraft) -> Bool {
  typed.layout != before.layout or now.layout != before.layout
}

fn newer_layout_and_parts(
  typed: EntryDraft,
  before: EntryDraft,
  now: EntryDraft,
) -> (Layout, Parts) {
  if are_layout_and_parts_one_field(typed, before, now) {
    is_hers = typed.differs_from(before, :layout_and_parts)
    return if is_hers { (typed.layout, typed.parts) } else { (now.layout, now.parts) }
  }

  var parts = copy typed.parts
  for at in 0..3 {
    parts[at] = newer(typed.parts[at], before.parts[at], now.parts[at])
  }

  (typed.layout, parts)
}

// Each pair is a choice of its own, so one that she changed doesn't undo another tab's.
fn newer_partners(typed: Set<Text>, before: Set<Text>, now: Set<Text>) -> Set<Text> {
  now.difference(before.difference(typed)).union(typed.difference(before))
}

fn newer(typed: Str, before: Str, now: Str) -> Text {
  if now != before and not differ(typed, before) { now } else { typed }
}

fn EntryDraft.differs_from(self, other: EntryDraft, field: Field) -> Bool {
  match field {
    :meaning => differ(@meaning, other.meaning)
    :readings => differ(@readings, other.readings)
    :layout_and_parts => @layout != other.layout
      or [0, 1, 2].any(at => at < @layout.slots.size and differ(@parts[at], other.parts[at]))
    :part(at) => differ(@parts[at], other.parts[at])
    :variant_of => differ(@variant_of, other.variant_of)
    :note => differ(@note, other.note)
  }
}

fn differ(a: Str, b: Str) -> Bool { unicode.trim(a) != unicode.trim(b) }

// A field has what she typed if she changed it, and otherwise what's saved now. Spaces at either
// end are no change, since they aren't saved.
spec fn is_merged(merged: Str, typed: Str, before: Str, now: Str) -> Bool {
  is_hers = unicode.trim(typed) != unicode.trim(before)
  unicode.trim(merged) == unicode.trim(if is_hers { typed } else { now })
}

// A part that the layout doesn't use counts for nothing.
spec fn same_layout_and_parts(a: EntryDraft, b: EntryDraft) -> Bool {
  a.layout == b.layout
    and (every at in 0..a.layout.slots.size {
      unicode.trim(a.parts[at]) == unicode.trim(b.parts[at])
    })
}

spec fn replaces_a_change(mine: Str, before: Str, now: Str, did_earlier: Bool) -> Bool {
  unicode.trim(mine) != unicode.trim(now)
    and (unicode.trim(now) != unicode.trim(before) or did_earlier)
}
