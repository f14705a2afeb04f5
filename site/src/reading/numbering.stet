// The numbers of cases, theorems and lists: 2, 2a, 1.3, B, III, IIb, (v) and so on. This says how
// they're spelled, and which tokens make one up.
import ./notation { leading_letters, word_set }
import ./sentences { Run, Sentence }
import ./tokens { Token }

pub const numbered_words = word_set("case subcase theorem lemma proposition corollary claim step")

// The words that lead up to a reference, as in "by Lemma 2" or "this ends case 1a".
pub const reference_leads = word_set("""
  of in by to from for with as and or see use using apply applying ends completes concludes finishes
  closes settles proves establishes
  """)

// This tells the "case" of "as in case 2a" from that of "in this case 2a is even". `text` starts
// with that word.
fn is_reference(before: Token?, text: Str) -> Bool {
  word = if before is some(token) and token.kind == :word { token.text[..] } else { "" }
  if text[0] is 'A'..='Z' { return word is not "the" | "this" | "our" }
  word.is_empty() or reference_leads.has(word)
}

const roman_ones: List<Text> = ["", "I", "II", "III", "IV", "V", "VI", "VII", "VIII", "IX"]

// Whether this is a Roman numeral below 40, all in capitals or all in small letters.
fn is_roman(text: Str) -> Bool {
  capitals = text.upper_ascii()
  not text.is_empty()
    and (text == capitals or text == text.lower_ascii())
    and ["", "X", "XX", "XXX"].any(tens => {
      capitals.strip_prefix(tens) is some(ones) and roman_ones.any(it => it == ones)
    })
}

// A numeral may have a part, as IIb does. "If" and "In" are only words.
fn is_numeral(text: Str) -> Bool {
  match parts(text)[..] {
    [whole] => is_roman(whole)
    [whole, part] => is_roman(whole) and part is "a" | "b" | "c" | "d" | "e"
    else => false
  }
}

// The digits and letters of a number, outermost first. Those of (2a) are 2 and a.
pub fn parts(number: Str) -> List<Text> {
  var found = List<Text>(), last: Script? = none
  for char in number.chars {
    script = script_of(char)
    if script is not none and script != last { found.push("") }
    if script is not none { found[found.size - 1].push_char(char) }
    last = script
  }

  found
}

type Script = digit | capital | small

table script_of(char: Char) -> Script? {
  '0'..='9'                => :digit
  'A'..='Z'                => :capital
  '(' or ')' or '.' or ' ' => none
  else                     => :small
}

// Whether each part of this is in digits, or is a Roman numeral or one letter.
pub fn is_number(text: Str) -> Bool {
  all = parts(text)
  not all.is_empty()
    and text.bytes.all(byte => byte is '0'..='9' | 'a'..='z' | 'A'..='Z' | '.')
    and all.all(part => part.size == 1 or part[0].is_digit() or is_roman(part))
}

// The size of the marker of a list's item that `text` starts with, such as (a), 1) or •.
pub fn marker_size(text: Str) -> Int? {
  if text.starts_with("•") { return "•".size }
  (marker, some(_)) = text.first_bytes(8).cut(')') else return none
  if is_number(marker.trim_prefix("(")) { marker.size + 1 } else { none }
}

// Whether the capitals at `at` can only be a numeral, after a word such as "Case". A V or an X is
// more likely a symbol, unless the count has got that far.
fn is_sure_numeral(text: Str, at: Int) -> Bool {
  letters = leading_letters(text[at..])
  first = parts(letters).first() else return false
  is_numeral(letters)
    and text[at] is 'A'..='Z'
    and text[at - 1] != '$'
    and (first is not "V" | "X" or text[..at].contains("I{first}"))
}

// Whether this token starts a number, and can't be a symbol, after a word such as "Case".
pub fn starts_sure_number(text: Str, token: Token) -> Bool {
  token.kind is :number | :tag or is_sure_numeral(text, token.at.start)
}

// Whether a case's number may come next. It may after "Case" or "by case", but not after "in this
// case". The tokenizer asks, so that the (v) of "Case (v)" is a tag and not a formula.
pub fn awaits_case_number(before: [Token], text: Str) -> Bool {
  last = before.last() else return false
  last.text is "case" | "subcase"
    and is_reference(before.get(before.size - 2), text[last.at.start..])
}

// Makes one token of the 1.2 of "Case 1.2" or the B of "Lemma B", so that it holds no symbol.
pub fn join_numbers(edit sentence: Sentence, text: Str) {
  for i in reverse 1..sentence.size() {
    if not numbered_words.has(sentence.word(i - 1)) { continue }
    number = possible_number(sentence, i, text) else continue

    // The dash of "Case 1 - n is even" is punctuation. As a minus, it would make a formula of 1 -
    // n.
    if i == 1
        and sentence.text(number.to) is "-" | "–"
        and starts_sure_number(text, sentence.tokens[i]) {
      sentence.tokens[number.to].kind = :punctuation
      sentence.tokens[number.to].text = "—"
    }

    if not stands_apart(sentence, number, text) { continue }
    at = sentence.span_of(number)
    sentence.tokens.remove_range(i + 1, number.to)
    sentence.tokens[i] = Token { kind: :heading_number, text: text[at.start..at.end], at }
  }
}

// The tokens from `from` on that are spelled as a number is. Letters only count in a heading or a
// reference, and so not in "in this case 2a is even".
fn possible_number(sentence: Sentence, from: Int, text: Str) -> Run? {
  // III looks like a word, and so may I and A.
  (noun, first) = (sentence.tokens[from - 1], sentence.tokens[from])
  is_lettered =
    first.kind == :word and (first.text == "a" or is_numeral(text[first.at.start..first.at.end]))
  if first.kind is not :number | :name and not is_lettered { return none }

  end = sentence.seek(from + 1, i => {
    sentence.kind(i) != :number and not (sentence.kind(i) == :name and sentence.is_glued(i))
  })

  // This is the (a) of "Case 1(a)".
  has_part = noun.text is "case" | "subcase"
    and starts_sure_number(text, first)
    and sentence.text(end) == "("
    and sentence.is_glued(end)
    and marker_size(text[sentence.tokens[end].at.start..]) is not none
  number = Run { from, to: if has_part { sentence.after(end) } else { end } }
  has_letter = is_lettered or not sentence.names_in(number).is_empty()
  if has_letter and not is_reference(sentence.tokens.get(from - 2), text[noun.at.start..]) {
    return none
  }

  number
}

// Whether what follows leaves these tokens to be a number. Those of "Case n odd" and "Case 2 < n"
// begin the case's condition.
fn stands_apart(sentence: Sentence, number: Run, text: Str) -> Bool {
  (noun, first) = (sentence.tokens[number.from - 1], sentence.tokens[number.from])
  is_capitalized = [noun.at, first.at].all(it => text[it.start] is 'A'..='Z')
  opens_sentence = number.from == 1
  match sentence.kind(number.to) {
    :stop | :punctuation => first.kind == :number or is_capitalized or opens_sentence
    :word => first.kind == :number or (is_capitalized and not opens_sentence)
    :opener | :tag | :heading_number => not sentence.is_glued(number.to)
    :name => opens_sentence and is_sure_numeral(text, first.at.start)
    else => false
  }
}

// The number at `i` in a proof's heading, and the position after it. It's empty if there's none.
// Nothing there can be a formula, so this also takes a number that `join_numbers` has left in
// pieces, as it does those of "(of Theorem 1.2)" and "Theorems 1 and 2".
pub fn cited_number(sentence: Sentence, i: Int) -> (Text, Int) {
  if sentence.kind(i) is :tag | :heading_number { return (sentence.text(i), i + 1) }
  if sentence.kind(i) is not :name | :number { return ("", i) }
  end = sentence.seek(i + 1, at => sentence.kind(at) != :number)
  (sentence.tokens[i..end].map(token => token.text).join("."), end)
}

// Whether an ending that gives `cited` is about this number. "Case 1 2 divides n" is read as having
// the number "1 2", which goes by its last word too.
pub fn is_cited_as(number: Str, cited: Str) -> Bool { " {number}".ends_with(" {cited}") }

expect parts("(12a)") == ["12", "a"] and parts("IIb.3") == ["II", "b", "3"]
expect is_roman("xiv") and not is_roman("Iv") and not is_roman("IIII")
