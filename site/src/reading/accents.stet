// Names under an accent, such as \tilde C, \bar{z}_1 or \vec{v_n}.
import ../rules/span { Span }
import ./latex
import ./notation { Name, leading_letters, read_letter, read_suffix, spaces }

// The combining mark that shows an accent. A wide accent is the same as its narrow one.
table mark_of(command: Str) -> Str? {
  "tilde" or "widetilde" => "\u{303}"
  "hat" or "widehat"     => "\u{302}"
  "bar" or "overline"    => "\u{304}"
  "vec"                  => "\u{20d7}"
  else                   => none
}

// The name under an accent, its letter, and where the accent's brace closes, if it has one.
pub data Plain { name: Text, at: Span, stem: Text, stem_at: Span, brace: Int? }

pub fn Plain.moved(self, distance: Int) -> Plain {
  Plain {
    ..self,
    at: @at.moved(distance),
    stem_at: @stem_at.moved(distance),
    brace: @brace.map(it => it + distance),
  }
}

pub fn read_accented(text: Str) -> Name? {
  // The plain name starts at its letter, past the whole of the accent's command.
  claim if result is some(name) {
    name.plain is some(plain)
      and plain.at.start == plain.stem_at.start
      and plain.at.start > leading_letters(text[1..]).size
      and read_letter(text[plain.at.start..]) is some((letter, size))
      and plain.stem == letter
      and plain.stem_at.end == plain.stem_at.start + size
  }

  command = leading_letters(try text.strip_prefix(`\`))
  mark = try mark_of(command)
  argument = after_spaces(text, 1 + command.size)
  is_braced = text.get(argument) == '{'
  start = if is_braced { after_spaces(text, argument + 1) } else { argument }
  (letter, letter_size) = try read_letter(text[start..])
  stem_at = Span { start, end: start + letter_size }

  // A number or a prime may be inside the braces, or after them.
  (inner, inner_size) = read_suffix(text[stem_at.end..])
  at = Span { start, end: stem_at.end + inner_size }
  var plain = Plain { name: letter + inner, at, stem: letter, stem_at, brace: none }
  var size = at.end, stem_size = stem_at.end
  if is_braced {
    brace = after_spaces(text, after_index(text, at.end))
    if text.get(brace) != '}' { return none }
    plain.brace = brace

    // An index is no part of a name, so that of \vec{v_n} stops short of the brace.
    if text[at.end..brace].is_blank() {
      (outer, outer_size) = read_suffix(text[brace + 1..])
      size = brace + 1 + outer_size
      plain.name += outer
      if inner_size == 0 { stem_size = brace + 1 }
      if outer_size > 0 { plain.at.end = size }
    }
  }

  stem = letter + mark
  Name { full: stem + plain.name[letter.size..], size, stem, stem_size, plain }
}

fn after_spaces(text: Str, from: Int) -> Int { text.bytes.skip(from, spaces) }

// Where the index at `from` ends, such as _n or _{n+1}. It's `from` if there's none.
fn after_index(text: Str, from: Int) -> Int {
  index = text[from..].strip_prefix("_") else return from
  if latex.group(index, '{') is some((_, after)) { return text.size - after.size }
  if read_letter(index) is some((_, size)) { from + 1 + size } else { from }
}
