// The headings of theorems, proofs and cases, and where one begins and ends. numbering.stet reads
// their numbers.
import ./cues { Opening }
import ./notation { word_set }
import ./numbering
import ./sentences { Run, Sentence }
import ./tokens { Token }

pub const theorem_words = word_set("theorem lemma proposition corollary")

// Cases of one series follow each other, and a case of another series nests inside. Some have the
// parts of their number, such as the 2 and a of "Case 2a".
pub type Series = numbered(List<Text>) | lettered(List<Text>) | subcase | induction | direction

// Whether a case ends an open one. Case 2a ends Case 1 and Case 1a, but is a part of Case 2. One
// with no number is a main case.
pub fn Series.ends(self, open: Series) -> Bool {
  (:numbered(own), :numbered(other)) | (:lettered(own), :lettered(other)) =
    (self, open) else return self == open
  if own.is_empty() { return other.size <= 1 }
  own.size <= max(other.size, 1) or own[..other.size] != other[..]
}

// `title` has the tokens of a name such as "Case 2", and `number` is its 2.
pub data Heading {
  opening: Opening,
  title: Run,
  number: Text = "",
  is_inductive_step: Bool = false,
}

pub fn read_heading(sentence: Sentence) -> Heading? {
  if worded_case(sentence) is some(title) {
    return Heading { opening: :case(:numbered([])), title }
  }

  first = sentence.word(0)
  if first == "proof" {
    return Heading { opening: :argument, title: Run { from: 0, to: 1 } }
  }

  if first is "base" | "inductive" | "induction" and sentence.word(1) is "case" | "step" {
    title = Run { from: 0, to: 2 }
    return Heading { opening: :case(:induction), title, is_inductive_step: first != "base" }
  }

  if sentence.says(0, "( ⇒ )") or sentence.says(0, "( ⇐ )") {
    return Heading { opening: :case(:direction), title: Run { from: 0, to: 3 } }
  }

  numbered_heading(sentence)
}

// A heading that may have a number. "Lemma 2 gives a bound" and "Case 2 is alike" aren't headings.
fn numbered_heading(sentence: Sentence) -> Heading? {
  number = sentence.heading_number(1)
  to = if number.is_empty() { 1 } else { 2 }
  stands_alone =
    sentence.kind(to) is :stop | :opener | :tag | :heading_number or sentence.text(to) is ":" | "—"
  heads_case = number.is_empty() or sentence.kind(to) != :word
  opening: Opening = match sentence.word(0) {
    "claim" if stands_alone => :inner_claim
    "case" if heads_case => :case(series_of(number))
    "subcase" if heads_case => :case(:subcase)
    word if stands_alone and theorem_words.has(word) => :theorem
    else => return none
  }

  Heading { opening, title: Run { from: 0, to }, number }
}

// Reads "Second case:", "In the first case," and "Now consider the case where".
fn worded_case(sentence: Sentence) -> Run? {
  from = sentence.seek(0, i => sentence.word(i) is not "now" | "next" | "in" | "consider" | "the")
  is_ordinal = sentence.word(from) is "first" | "second" | "third" | "other" | "remaining" | "last"
  if is_ordinal and sentence.word(from + 1) == "case" and sentence.kind(from + 2) != :word {
    return Run { from, to: from + 2 }
  }

  is_considered =
    sentence.says(from - 2, "consider the case") or sentence.says(from - 2, "in the case")
  if is_considered { Run { from, to: from + 1 } } else { none }
}

fn series_of(number: Str) -> Series {
  parts = numbering.parts(number)
  if number.is_empty() or number[0].is_digit() { :numbered(parts) } else { :lettered(parts) }
}

// The title as the page shows it.
pub fn Heading.shown(self, sentence: Sentence) -> Text {
  words = sentence.tokens[@title.from..@title.to].map(token => token.text)
  if @opening == :case(:direction) { return words.join("") }
  title = words.join(" ")
  title[..1].upper_ascii() + title[1..]
}

// Whether `next` begins a sentence, as the last word of "Proof: Suppose", "Case 2 Then" or
// "Inductive step: Case" does. A ∎ is a sentence by itself.
pub fn starts_afresh(text: Str, before: [Token], next: Token) -> Bool {
  last = before.last() else return false
  if last.text == "qed" or next.text == "qed" { return true }
  if before.size == 2 and before[0].text == "proof" and last.text == ":" { return true }
  if next.kind != :word or text[next.at.start] is not 'A'..='Z' { return false }
  if next.text is "case" | "subcase" and last.text is ":" | ";" { return true }
  numbering.numbered_words.has(before[0].text)
    and before.get(1) is some(number)
    and numbering.starts_sure_number(text, number)
    and before[2..].all(it => it.kind is :number | :name)
}

// No heading needs more bytes than this to be told from other words.
const heading_size = 60

// Whether a heading starts `text`, which follows a list's marker. This reads just a few words. They
// stop at the next marker, so no marker among them has a heading after it.
pub fn starts_with_heading(text: Str) -> Bool {
  line = text.first_bytes(heading_size).cut('\n').0.cut_text("•").0
  words = line.first_bytes((line.find(')') else line.size) + 1)
  first = sentences.split(words, tokens.tokenize(words, has_no_heading)).first() else return false
  read_heading(first) is not none
}

fn has_no_heading(_: Str) -> Bool { false }
