// Outside dollar signs, a few letters may be a word ("a", "by") or symbols ("a", "ax + by").
import ./latex
import ./notation { first_char, leading_letters, word_set }

// What comes just before the letters.
pub type Before = other | sign | factor

const short_words = word_set("""
  am an as at be by cf de do eg eq go he ie if ih in is it me my nd no of ok on or pf rd so st th
  to up us vs we all and any are but can for get had has how iff its let may nor not now odd one
  our out put say see set the two use via was
  """)

// Words that can't follow the article "a".
const words_after_symbols = word_set("""
  and or be is are was has does can cannot must may will would such so that then to in of on at as
  by for from with without we which where if independent itself also both between but a an the nor
  """)

// Nouns and adjectives that end as the verb of "a divides b" does.
const false_verb_endings: List<Text> = ["ss", "us", "is", "series"]

pub fn is_relation(char: Char) -> Bool { "=<>≤≥≠∈∉⊂⊆⊊⊃⊇≡≈∼≅∣∤→↦⇒⇔".contains("{char}") }

pub fn is_operator(char: Char) -> Bool { "+-−*/^_·×±∪∩\u{2216}∘!⁰¹²³⁴⁵⁶⁷⁸⁹⁻".contains("{char}") }

pub fn are_symbols(letters: Str, before: Before, after: Str) -> Bool {
  if letters is "a" | "A" | "I" { return before == :factor or not is_article(before, after) }
  if letters.size == 1 { return true }
  if letters.size > 3 { return false }

  next = first_char(after.trim_start()) else '.'
  if short_words.has(letters.lower_ascii()) {
    if letters.size == 3 or letters is "st" | "nd" | "rd" | "th" { return false }
    ends_term = next is '.' | ',' | ')' or is_relation(next) or is_operator(next)
    return before == :factor or next is '+' | '^' | '_' | '²' or (before == :sign and ends_term)
  }

  letters.size == 2 or before != :other or is_relation(next) or next is '+' | '^' | '_' | '²'
}

fn is_article(before: Before, after: Str) -> Bool {
  rest = after_gap(after) else return false
  next = first_char(rest) else return false
  if next is '\n' | '|' | ':' | ',' or is_relation(next) or is_operator(next) { return false }
  if rest.strip_prefix(`\`) is some(command) {
    return not notation.sign_commands.has(leading_letters(command))
  }

  word = leading_letters(rest)
  is_verb = word.size > 3
    and word[0] is 'a'..='z'
    and word.ends_with("s")
    and not false_verb_endings.any(ending => word.ends_with(ending))
  before == :other and not is_verb and not words_after_symbols.has(word)
}

const spaces = ascii_set(" ")

// What follows the space after a word, if there's one. Any layout there is part of that space.
fn after_gap(text: Str) -> Str? {
  rest = text.trim_start()
  gap = text[..text.size - rest.size]
  if gap.contains(latex.filler) {
    return if gap.contains("\n\n") { none } else { rest }
  }

  if text.get(0) is some(' ' | '\n') { text[1..].trim_start_chars(spaces) } else { none }
}
