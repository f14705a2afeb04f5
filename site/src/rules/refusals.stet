// Why a rename may be refused, and what the dialog then says.
import ./analysis { Analysis }
import ./span { Span }

pub type Refusal =
  | not_a_name
  | same_name
  | needs_plain_letter
  | needs_number(sequence: Text)
  | needs_small_letter(at: Span)
  | clashes(other: Int)
  | captures(at: Span)
  | in_definition(at: Span)
  | separates(term: Int, sequence: Int)
  | gains_term
  | silences(promise: Span)
  | misread(Misreading)

// How the renamed text would be read differently. The dialog says the same of them all.
pub type Misreading =
  // A symbol became part of a word, or the reverse, as when ax becomes "an".
  | use_count
  // A use stands for another symbol than it did, or for none.
  | meaning
  // A use that wasn't renamed has another name, since it ran together with the new one.
  | other_name
  // A phrase introduces a symbol that it didn't, or no longer introduces one.
  | symbol_count
  // A renamed symbol isn't read as having its new name.
  | new_name
  // A note builds its symbol from something else.
  | noted_links
  // A proof's value no longer goes together with its theorem's constant.
  | parted

pub fn Refusal.explain(self, before: Analysis, id: Int) -> Text {
  name = before.binding(id).name
  match self {
    :not_a_name =>
      `A name is one letter, perhaps with a number or a prime, like m, x_1, y' or \delta.`
    :same_name => "That's its name already."
    :needs_plain_letter =>
      "{name} is written with subscripts or primes, so it needs a plain letter."
    :needs_number(sequence) => "{name} is a term of the sequence {sequence}, so it can only change its letter, and has to keep its number."
    :needs_small_letter(at) => "On line {before.line_of(at.start)}, {name} is part of an index in small letters, which that name can't join. Write that index with _ or ^ first."
    :clashes(other) => {
      rival = before.binding(other)
      "The {rival.name} of line {before.line_of(rival.at.start)} is in force together with {name}, so one would capture the other."
    }
    :captures(at) => "That would capture the {before.quote(at)} on line {before.line_of(at.start)}, which isn't this symbol."
    :in_definition(at) => "The definition of {name} uses {before.quote(at)} on line {before.line_of(at.start)}, so with that name it would seem to use itself."
    :separates(term, sequence) => {
      whole = before.binding(sequence)
      "{before.binding(term).name} is a starting term of the {whole.name} of line {before.line_of(whole.at.start)}, and can't be renamed apart from it."
    }
    :gains_term => "With that name, a sequence would gain a starting term."
    :silences(promise) => "With that name, the warning about “{before.quote(promise)}” on line {before.line_of(promise.start)} would go away, though nothing was mended."
    :misread(_) => "With that name the text would be read differently. Try another, or put {name} between dollar signs."
  }
}
