// The ways that cases and lists are numbered: 2, 2a, 1.3, B, III, IIb, (v) and so on.
import ./notation { leading_letters }

const roman_ones: List<Text> = ["", "I", "II", "III", "IV", "V", "VI", "VII", "VIII", "IX"]

// Whether this is a Roman numeral below 40, all in capitals or all in small letters.
fn is_roman(text: Str) -> Bool {
  capitals = text.upper_ascii()
  not text.is_empty()
    and (text == capitals or text == text.lower_ascii())
    and ["", "X", "XX", "XXX"].any(tens => {
      capitals.strip_prefix(tens) is some(ones) and roman_ones.any(it => it == ones)
    })
}

// A numeral may have a part, as IIb does. "If" and "In" are only words.
pub fn is_numeral(text: Str) -> Bool {
  match parts(text)[..] {
    [whole] => is_roman(whole)
    [whole, part] => is_roman(whole) and part is "a" | "b" | "c" | "d" | "e"
    else => false
  }
}

// The digits and letters of a number, outermost first. Those of (2a) are 2 and a.
pub fn parts(number: Str) -> List<Text> {
  var found = List<Text>(), last: Script? = none
  for char in number.chars {
    script = script_of(char)
    if script is not none and script != last { found.push("") }
    if script is not none { found[found.size - 1].push_char(char) }
    last = script
  }

  found
}

type Script = digit | capital | small

table script_of(char: Char) -> Script? {
  '0'..='9'                => :digit
  'A'..='Z'                => :capital
  '(' or ')' or '.' or ' ' => none
  else                     => :small
}

// Whether each part of this is in digits, or is a Roman numeral or one letter.
pub fn is_number(text: Str) -> Bool {
  all = parts(text)
  not all.is_empty()
    and text.bytes.all(byte => byte is '0'..='9' | 'a'..='z' | 'A'..='Z' | '.')
    and all.all(part => part.size == 1 or part[0].is_digit() or is_roman(part))
}

// The size of the marker of a list's item that `text` starts with, such as (a), 1) or •.
pub fn marker_size(text: Str) -> Int? {
  if text.starts_with("•") { return "•".size }
  (marker, some(_)) = text.first_bytes(8).cut(')') else return none
  if is_number(marker.trim_prefix("(")) { marker.size + 1 } else { none }
}

// Whether the capitals at `at` can only be a numeral, after a word such as "Case". A V or an X is
// more likely a symbol, unless the count has got that far.
pub fn is_sure_numeral(text: Str, at: Int) -> Bool {
  letters = leading_letters(text[at..])
  first = parts(letters).first() else return false
  is_numeral(letters)
    and text[at] is 'A'..='Z'
    and text[at - 1] != '$'
    and (first is not "V" | "X" or text[..at].contains("I{first}"))
}

expect parts("(12a)") == ["12", "a"] and parts("IIb.3") == ["II", "b", "3"]
expect is_roman("xiv") and not is_roman("Iv") and not is_roman("IIII")
