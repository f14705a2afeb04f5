// A note is a comment that says where a symbol comes in, as "% scoped: chosen z from x, T" does.
import ../rules/scopes { Mention, Role }
import ../rules/span { Span }
import ./notation { leading_letters, spaces }
import ./tokens

// `line` is the one that it's about, and is empty if none follows. `sources` are the names after
// "from". A note that can't be read has no names.
pub type Note {
  pub readonly at: Span,
  pub readonly line: Span,
  pub readonly role: Role = :arbitrary,
  pub readonly names: List<Mention> = [],
  pub readonly sources: List<Mention> = [],
}
  // A name's place is on the line that its note is about.
  claim every name in @names {
    if name.meant_at is some(place) { @line.has(place) }
  }

pub fn Note.set_place(edit self, number: Int, place: Int) {
  require @line.has(place)

  @names[number].meant_at = place
}

pub const marker = "scoped:"
pub const roles = [Role.arbitrary, Role.chosen]

fn after_comment_sign(line: Str) -> Str? { line.trim_start_chars(spaces).strip_prefix("%") }

fn after_marker(line: Str) -> Str? {
  (try after_comment_sign(line)).trim_start_chars(spaces).strip_prefix(marker)
}

pub fn is_note(line: Str) -> Bool { after_marker(line) is not none }

pub fn read_notes(text: Str) -> List<Note> {
  var found = List<Note>(), end = text.size, below = Span { start: text.size, end: text.size }
  for line in reverse text.split('\n').list() {
    at = Span { start: end - line.size, end }
    if after_marker(line) is some(words) {
      unread = Note { at, line: below }
      found.push(read_words(unread, words) else unread)
    } else if not line.is_blank() and after_comment_sign(line) is none {
      below = at
    }

    end = at.start - 1
  }

  found.reversed()
}

const gaps = ascii_set(" \t\r$")

// `words` are all that follow the marker.
fn read_words(note: Note, words: Str) -> Note? {
  (word, rest) = leading_word(words)
  role = try roles.first_where(it => it.name == word)
  (names, after) = try read_names(rest, note.at.end)
  if after.is_empty() { return Note { ..note, role, names } }

  ("from", listed) = leading_word(after) else return none
  (sources, left) = try read_names(listed, note.at.end)
  if left.is_empty() { Note { ..note, role, names, sources } } else { none }
}

fn leading_word(text: Str) -> (Str, Str) {
  rest = text.trim_start_chars(gaps)
  word = leading_letters(rest)
  (word, rest[word.size..])
}

// The list that `text` starts with, and what follows it. `end` is where `text` ends in the proof.
fn read_names(text: Str, end: Int) -> (List<Mention>, Str)? {
  claim if result is some((found, _)) {
    not found.is_empty() and every name in found { name.meant_at is none }
  }

  var names = List<Mention>(), rest = text
  loop {
    rest = rest.trim_start_chars(gaps)
    name = try notation.read_name(rest)
    names.push(tokens.name_token(name, end - rest.size).mention())

    // The "zfrom" of a slip isn't a name and a word.
    if not leading_letters(rest[name.size..]).is_empty() { return none }
    rest = rest[name.size..].trim_start_chars(gaps)
    rest = rest.strip_prefix(",") else return (names, rest)
  }
}

// The text with its notes blanked out, so that it reads as it would without those lines. Each
// becomes the next line's indentation, unless that line is blank or a title, since a blank would
// end a paragraph.
pub fn without_notes(text: Str) -> Text {
  if not text.contains(marker) { return text }
  var kept = "", follows_note = false
  for number, line in text.split('\n').list() {
    is_joined = follows_note and not line.is_blank() and not line.starts_with("#")
    if number > 0 {
      kept += if is_joined { " " } else { "\n" }
    }

    follows_note = is_note(line)
    kept += if follows_note { " ".repeat(line.size) } else { "{line}" }
  }

  kept
}
