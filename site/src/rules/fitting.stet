// Fits a new name into the text at each use, with the braces and spaces that LaTeX needs there.
import ../reading/latex
import ../reading/notation
import ./analysis { Analysis }
import ./edits { Edit }
import ./scopes { Mention }
import ./span { Span }
import ./targets { Target, changed_uses }

pub fn all_edits(before: Analysis, target: Target, written: Str) -> List<Edit> {
  claim is_permutation(result, edits_for(before, target, written) + stranded_braces(before, target))

  (edits_for(before, target, written) + stranded_braces(before, target)).sorted_by(
    it => it.at.start
  )
}

// An accent only goes if it's part of the symbol's own name, and so does a number or a prime.
spec fn is_just_name(at: Span, mention: Mention, name: Str) -> Bool {
  if name == mention.name { return at == mention.at }
  plain = mention.plain else return at == mention.stem_at
  if name == mention.stem { return at == mention.stem_at }
  at == if name == plain.name { plain.at } else { plain.stem_at }
}

// What shows of a text once it's typeset.
spec fn ink(text: [u8]) -> [u8] { text.filter(byte => byte is not '{' | '}' | ' ') }

spec fn open_braces(text: [u8]) -> Int {
  text.count(byte => byte == '{') - text.count(byte => byte == '}')
}

// The _ or ^ that a small letter such as ₖ stands for.
spec fn implied_sign(text: Str, at: Span) -> Str {
  notation.small_letter(notation.first_char(text[at.start..]) else ' ')?.0 else ""
}

// Whether a span starts under an accent and takes in its brace, as the z}_1 of \bar{z}_1 does.
spec fn closes_accent(at: Span, mention: Mention) -> Bool {
  at.start != mention.at.start and mention.plain?.brace is some(brace) and at.has(brace)
}

// Whether an edit shows as just the new name. Its braces balance as the name's do, but for the one
// that closes an accent which stays.
spec fn writes(change: Edit, written: Str, mention: Mention, text: Str) -> Bool {
  opaque

  ink(change.text.bytes) == implied_sign(text, change.at).bytes + ink(written.bytes)
    and open_braces(change.text.bytes)
      == open_braces(written.bytes) - (if closes_accent(change.at, mention) { 1 } else { 0 })
}

// Whether an edit is just the new name as a small letter, at the height of the one that it
// replaces.
spec fn writes_small(change: Edit, written: Str, text: Str) -> Bool {
  opaque

  notation.small_form(implied_sign(text, change.at), written) is some(small)
    and change.text == "{small}"
}

fn edits_for(before: Analysis, target: Target, written: Str) -> List<Edit> {
  spec own = before.uses.filter(use => use.meaning is some(meant) and target.symbols.has(meant))

  claim result.size == own.size

  // Each replaces just the old name, and writes just the new one.
  claim every i in 0..own.size { is_just_name(result[i].at, own[i].mention, target.name) }

  claim every i in 0..own.size {
    writes(result[i], written, own[i].mention, before.text)
      or writes_small(result[i], written, before.text)
  }

  changed_uses(before, target).map(use => edit_at(use.mention, target.name, written, before.text))
}

fn edit_at(mention: Mention, name: Str, written: Str, text: Str) -> Edit {
  claim is_just_name(result.at, mention, name)
  claim writes(result, written, mention, text) or writes_small(result, written, text)

  at = renamed_part(mention, name)
  if shared_index(text, at) is some(sign) and notation.small_form(sign, written) is some(small) {
    return Edit { at, text: "{small}" }
  }

  Edit { at, text: fitted(under_accent(written, mention, at), text, at) }
}

// The _ or ^ of a small letter that's only part of its index.
pub fn shared_index(text: Str, at: Span) -> Text? {
  claim if result is some(sign) { sign == implied_sign(text, at) }

  (sign, _) = try notation.small_letter(notation.first_char(text[at.start..]) else ' ')
  neighbors = [notation.last_char(text[..at.start]), notation.first_char(text[at.end..])]
  if neighbors.any(char => notation.is_small(char else ' ', sign)) { sign } else { none }
}

// Renaming the sequence a turns a₁ into b₁, and renaming z turns \bar z into \bar w.
fn renamed_part(mention: Mention, name: Str) -> Span {
  match mention.plain {
    _ if name == mention.name => mention.at
    _ if name == mention.stem => mention.stem_at
    some(plain) if name == plain.name => plain.at
    some(plain) => plain.stem_at
    none => mention.stem_at
  }
}

// Whether this brace closes an accent that's part of `name`, and lies outside that name.
spec fn strands(mention: Mention, name: Str, brace: Int) -> Bool {
  mention.plain?.brace == brace
    and if name == mention.name {
      not mention.at.has(brace)
    } else {
      name == mention.stem and not mention.stem_at.has(brace)
    }
}

// When \vec{v_n} loses its accent, the brace after the index has to go too.
fn stranded_braces(before: Analysis, target: Target) -> List<Edit> {
  claim every change in result {
    change.text == ""
      and change.at.end == change.at.start + 1
      and any use in changed_uses(before, target) { use.mention.plain?.brace == change.at.start }
  }

  // A brace goes just where its accent does.
  claim every change in result {
    any use in changed_uses(before, target) { strands(use.mention, target.name, change.at.start) }
  }

  claim every use in changed_uses(before, target) {
    if use.mention.plain?.brace is some(brace) and strands(use.mention, target.name, brace) {
      any change in result { change.at.start == brace }
    }
  }

  name = target.name
  changed_uses(before, target).filter_map(use => {
    brace = try use.mention.plain?.brace
    loses_accent = name == use.mention.name or name == use.mention.stem
    if not loses_accent or renamed_part(use.mention, name).has(brace) { return none }
    Edit { at: Span { start: brace, end: brace + 1 }, text: "" }
  })
}

// A name that lands under an accent keeps the brace of \bar{z}_1, and may need braces after \bar.
fn under_accent(written: Str, mention: Mention, at: Span) -> Text {
  claim ink(result.bytes) == ink(written.bytes)
  claim open_braces(result.bytes)
    == open_braces(written.bytes) - (if closes_accent(at, mention) { 1 } else { 0 })

  if at.start == mention.at.start { return written }
  name = notation.read_name(written) else panic("it was read before")
  match mention.plain?.brace {
    some(brace) if at.has(brace) => written[..name.stem_size] + "}" + written[name.stem_size..]
    none if name.plain is not none or written.starts_with(`\mathcal`) => `{` + written + "}"
    else => written
  }
}

// A name may need braces or a space to stay one name where it lands, as in 2^{k_1} or \delta x.
fn fitted(written: Str, text: Str, at: Span) -> Text {
  claim ink(result.bytes) == implied_sign(text, at).bytes + ink(written.bytes)
  claim open_braces(result.bytes) == open_braces(written.bytes)

  grouped = if written.char_count() > 1 { `{` + written + "}" } else { "{written}" }
  if notation.small_letter(notation.first_char(text[at.start..]) else ' ') is some((sign, _)) {
    return sign + grouped
  }

  if latex.awaits_argument(text[..at.start]) { return grouped }
  runs_on = written.starts_with(`\`) and not notation.leading_letters(text[at.end..]).is_empty()
  runs_back = not latex.last_command(text[..at.start]).is_empty()
    and not notation.leading_letters(written).is_empty()
  (if runs_back { " " } else { "" }) + written + (if runs_on { " " } else { "" })
}
