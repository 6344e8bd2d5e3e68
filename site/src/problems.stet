// What to tell the reader when a change to the set, or a file that she opens, is refused.
import ./atlas { Flaw, max_pieces }
import ./characters { Characters, Refusal }
import ./set_file { BadLine, read_set }

// `message` is a sentence for the reader. A form that `is_out_of_date` has to catch up.
pub data Problem { message: Text, is_out_of_date: Bool = false }

pub fn explain_flaw(flaw: Flaw) -> Problem {
  message: Text = match flaw {
    :unknown_part(glyph, part) => "{glyph} needs {part}, which isn't in the set. Add that first."
    :unknown_variant(glyph, other) =>
      "{glyph} is linked to {other}, which isn't in the set. Add that first."
    :variant_of_itself(glyph) => "{glyph} can't be a variant of itself."
    :inside_itself(glyph) => "{glyph} would be inside itself."
    :too_many_pieces(glyph) => "{glyph} would have more than {max_pieces} pieces."
  }

  Problem { message }
}

pub fn explain_refusal(refusal: Refusal) -> Problem {
  message: Text = match refusal {
    :listed_twice(glyph) => "{glyph} is in the set already."
    :still_used(glyph, by) => "{glyph} can't be deleted while {by} uses it."
    :out_of_date(glyph) =>
      "{glyph} was changed or deleted since you opened it. Look it over, and try again."
    :paired_with_itself(glyph) => "{glyph} can't be paired with itself."
    :unknown_partner(glyph, other) =>
      "{glyph} is paired with {other}, which isn't in the set. Add that first."
    :update_out_of_date => "Another tab has changed what there is to update."
  }

  Problem { message, is_out_of_date: refusal is :out_of_date(_) }
}

pub fn read_set_or_explain(text: Str) -> Characters fails Problem {
  set = read_set(text) catch e {
    match e {
      BadLine(line) => fail Problem {
        message: "Line {line.number} isn't like this one: 林 | beside 木木 | woods",
      }
      Flaw(flaw) => fail explain_flaw(flaw)
      Refusal(refusal) => fail explain_refusal(refusal)
    }
  }

  if set.atlas.shapes.is_empty() {
    fail Problem { message: "That isn't a UTF-8 text with entries in it." }
  }

  set
}
