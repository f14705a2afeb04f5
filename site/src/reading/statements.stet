// Which earlier statement a heading such as "Proof of Theorem 1" names.
import ./clauses
import ./grammar
import ./headings
import ./numbering
import ./sentences { Sentence }

// A theorem, a lemma or a claim, which is known by where it starts. `kind` is such a word.
pub data Statement { start: Int, kind: Text, number: Text, labels: List<Text> = [] }

// The statement that each proof names, by where that proof starts.
pub fn read_named(all: [Sentence]) -> Map<Int, Statement> {
  var named = Map<Int, Statement>(), stated = List<Statement>(), is_stating = false
  for sentence in all {
    start = sentence.span.start
    match sentence.heading?.opening {
      some(:theorem | :inner_claim) => {
        stated.push(Statement { start, kind: sentence.word(0), number: sentence.heading_number(1) })
        is_stating = true
      }
      some(:argument) => {
        references = references_in(sentence)
        latest = stated.find_last_where(statement => references.any(it => it.names(statement)))
        if latest is some(at) { named[start] = stated[at] }
        is_stating = false
      }
      else => {}
    }

    if is_stating { stated[stated.size - 1].labels += sentence.labels }
  }

  named
}

type Reference = numbered(kind: Text, number: Text) | labeled(label: Text)

fn Reference.names(self, statement: Statement) -> Bool {
  match self {
    :numbered(kind, number) => kind == statement.kind and number == statement.number
    :labeled(label) => statement.labels.has(label)
  }
}

// The first reference of a proof's heading, and any that are listed with it. The Lemma 2 of "Proof,
// using Lemma 2" or of "Proof of Lemma 2 is alike" isn't what's being proved.
fn references_in(sentence: Sentence) -> List<Reference> {
  first = sentence.seek(1, i => {
    sentence.text(i) is ":" | "—"
      or kind_at(sentence, i) is not none
      or (sentence.kind(i) == :standard and sentence.word(i - 1) == "of")
  })

  var found = List<Reference>(), kind = "", end = first, next = first
  loop {
    if kind_at(sentence, next) is some(word) { (kind, next) = (word, next + 1) }
    (number, after) = numbering.cited_number(sentence, next)
    if sentence.kind(next) == :standard {
      found.push(:labeled(sentence.text(next)))
      end = next + 1
    } else if not number.is_empty() {
      found.push(:numbered(kind, number))
      end = after
    } else {
      break
    }

    next = clauses.after_separator(sentence, end)
    if next == end { break }
  }

  lead = if sentence.word(first - 1) == "the" { first - 2 } else { first - 1 }
  is_object =
    sentence.word(lead) is "of" | "in" and sentence.seek(0, i => sentence.word(i) == "of") < first
  is_whole_title = sentence.seek(1, i => sentence.kind(i) != :opener) == first
    and sentence.kind(end) is :closer | :stop
  is_subject = grammar.is_verb(sentence, end) or grammar.is_plural(sentence.word(end))
  if (is_object or is_whole_title) and not is_subject { found } else { [] }
}

// The "theorem" of "Theorem" or "Theorems".
fn kind_at(sentence: Sentence, i: Int) -> Text? {
  word = if sentence.word(i) == "corollaries" {
    "corollary"
  } else {
    sentence.word(i).trim_suffix("s")
  }

  if headings.theorem_words.has(word) or word == "claim" { word } else { none }
}
