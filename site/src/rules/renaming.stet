// Renames one symbol. The new text is read again from scratch, and is only accepted if every
// symbol in it still means what it did.
import ../reading/notation { Name }
import ./analysis { Analysis, Use, analyze }
import ./edits { Edit }
import ./span { Span }

pub type Refusal =
  | not_a_name
  | same_name
  | needs_plain_letter
  | clashes(other: Int)
  | captures(at: Span)
  | misread

// Gives the renamed proof.
pub fn rename(before: Analysis, id: Int, typed: Str) -> Analysis {
  // The text changes at this symbol's own uses, and nowhere else.
  claim if succeeds {
    result.text == edits.apply(before.text, edits_for(before, id, spelling(typed)))
  }

  // Nothing is captured. Each use means what it did, and the other symbols keep their names.
  claim if succeeds {
    result == analyze(result.text) and result.uses.size == before.uses.size
  }

  claim if succeeds {
    every i in 0..before.uses.size {
      result.uses[i].meaning == before.uses[i].meaning
        and (before.uses[i].meaning == id
          or result.uses[i].mention.name == before.uses[i].mention.name)
    }
  }

  claim if succeeds {
    notation.read_name(spelling(typed))?.full == result.binding(id).name
  }

  written = spelling(typed)
  name = notation.read_name(written) else fail Refusal.not_a_name
  if name.size != written.size { fail Refusal.not_a_name }
  check_name(before, id, name)

  after = analyze(edits.apply(before.text, edits_for(before, id, written)))
  if after.uses.size != before.uses.size { fail Refusal.misread }
  for i, was in before.uses {
    now = after.uses[i]
    if now.meaning == id and was.meaning != id { fail Refusal.captures(was.mention.at) }
    if now.meaning != was.meaning { fail Refusal.misread }
    if was.meaning != id and now.mention.name != was.mention.name { fail Refusal.misread }
  }

  if after.binding(id).name != name.full { fail Refusal.misread }
  after
}

const wrapping = ascii_set(" $")

fn spelling(typed: Str) -> Str { typed.trim_chars(wrapping) }

fn check_name(before: Analysis, id: Int, name: Name) {
  symbol = before.binding(id)
  if name.full == symbol.name { fail Refusal.same_name }

  has_suffixes = before.uses_of(id).any(use => {
    use.mention.name != symbol.name or before.text.get(use.mention.at.end) == '_'
  })

  if has_suffixes and name.full != name.stem { fail Refusal.needs_plain_letter }

  // Even if no use is captured today, the next sentence couldn't tell the two apart.
  rival = before.scopes.bindings.find_where(
    it => it.name == name.full and it.scope.overlaps(symbol.scope)
  )
  if rival is some(other) { fail Refusal.clashes(other) }
}

fn edits_for(before: Analysis, id: Int, written: Str) -> List<Edit> {
  spec own = before.uses.filter(use => use.meaning == id)
  claim result.size == own.size
  claim every i in 0..own.size {
    result[i].at == own[i].mention.at or result[i].at == own[i].mention.stem_at
  }

  before.uses_of(id).map(use => {
    // Renaming the sequence a turns a₁ into b₁.
    at = if use.mention.name == before.binding(id).name {
      use.mention.at
    } else {
      use.mention.stem_at
    }

    Edit { at, text: fitted(written, before.text, at) }
  })
}

// A name may need braces or a space to stay one name where it lands, as in 2^{k_1} or \delta x.
fn fitted(written: Str, text: Str, at: Span) -> Text {
  grouped = if written.char_count() > 1 { `{` + written + "}" } else { "{written}" }
  if notation.small_letter(notation.first_char(text[at.start..]) else ' ') is some((sign, _)) {
    return sign + grouped
  }

  if text.get(at.start - 1) is some('_' | '^') { return grouped }
  runs_on = written.starts_with(`\`) and not notation.leading_letters(text[at.end..]).is_empty()
  if runs_on { written + " " } else { written }
}

pub fn Refusal.explain(self, before: Analysis, id: Int) -> Text {
  name = before.binding(id).name
  match self {
    :not_a_name =>
      `A name is one letter, perhaps with a number or a prime, like m, x_1, y' or \delta.`
    :same_name => "That's its name already."
    :needs_plain_letter =>
      "{name} is written with subscripts or primes, so it needs a plain letter."
    :clashes(other) => {
      rival = before.binding(other)
      "The {rival.name} of line {before.line_of(rival.at.start)} is in force together with {name}, so one would capture the other."
    }
    :captures(at) => "That would capture the {before.quote(at)} on line {before.line_of(at.start)}, which isn't this symbol."
    :misread => "With that name the text would be read differently. Try another, or put {name} between dollar signs."
  }
}
