// Groups tokens into sentences, and has the small questions that every phrase asks of one.
import ../rules/scopes { Mention }
import ../rules/span { Span }
import ./calculus { Integral }
import ./headings { Heading }
import ./latex
import ./numbering
import ./tokens { Kind, Token }

// The span includes the closing period, and the tokens don't. `labels` has each \label from its
// start to that of the next sentence.
pub data Sentence {
  tokens: List<Token>,
  span: Span,
  heading: Heading? = none,
  integrals: List<Integral> = [],
  labels: List<Text> = [],
}

// Some of a sentence's tokens, by position. It stops just before `to`.
pub data Run { from: Int, to: Int }

pub fn Run.has(self, i: Int) -> Bool { @from <= i < @to }

// What's between the brackets that a run starts and ends with.
pub fn Run.inside(self) -> Run { Run { from: @from + 1, to: @to - 1 } }

pub fn read_sentences(text: Str) -> List<Sentence> {
  var found = split(text, tokens.tokenize(text, headings.starts_with_heading))
  for edit sentence in found {
    sentence.heading = headings.read_heading(sentence)
    sentence.mark_differentials()
  }

  for (label, at) in latex.statement_labels(text) {
    count = found.partition_point(it => it.span.start <= at)
    if count > 0 { found[count - 1].labels.push(label) }
  }

  found
}

// Sentences with just their tokens and their spans.
pub fn split(text: Str, all: [Token]) -> List<Sentence> {
  var found = List<Sentence>(), current = List<Token>()
  closing = Token { kind: :stop, text: "", at: Span { start: text.size, end: text.size } }
  for token in with_implied_stops(text, all) + [closing] {
    if token.kind != :stop {
      current.push(token)
    } else if current.last() is some(last) {
      end = if token.text == "." { token.at.end } else { last.at.end }
      span = Span { start: current[0].at.start, end }
      var sentence = Sentence { tokens: replace(edit current, []), span }
      numbering.join_numbers(edit sentence, text)
      sentence.drop_holds()
      found.push(sentence)
    }
  }

  found
}

// Adds the stops that a writer may leave out around a heading or an ending.
fn with_implied_stops(text: Str, all: [Token]) -> List<Token> {
  var found = List<Token>(), start = 0
  for token in all {
    if token.kind != :stop and headings.starts_afresh(text, found[start..], token) {
      found.push(Token { kind: :stop, text: "", at: Span { ..token.at, end: token.at.start } })
      start = found.size
    }

    found.push(token)
    if token.kind == :stop { start = found.size }
  }

  found
}

// The d of ∫ f(x) dx or of dy/dx isn't a symbol, even where some d is in force.
fn Sentence.mark_differentials(edit self) {
  derivatives = calculus.read_derivatives(self)
  @integrals = calculus.read_integrals(self, derivatives)
  for d in derivatives + @integrals.flat_map(it => it.differentials) { @tokens[d].kind = :standard }
}

// "n > 0 holds" says just what "n > 0" does. The word stays if it keeps two formulas apart.
fn Sentence.drop_holds(edit self) {
  for i in reverse 1..@size() {
    if @word(i) is "holds" | "hold"
        and @kind(i - 1) is not :word | :punctuation | :tag | :heading_number
        and @kind(i + 1) is :word | :punctuation | :tag | :heading_number | :closer | :stop {
      _ = @tokens.remove(i)
    }
  }
}

// These take any position, and find only stops beyond the sentence's ends.
pub fn Sentence.kind(self, i: Int) -> Kind { @tokens.get(i)?.kind else :stop }

pub fn Sentence.text(self, i: Int) -> Str {
  if 0 <= i < @tokens.size { @tokens[i].text } else { "" }
}

pub fn Sentence.word(self, i: Int) -> Str {
  if @kind(i) == :word { @text(i) } else { "" }
}

pub fn Sentence.stem(self, i: Int) -> Str {
  if @kind(i) == :name { @tokens[i].stem } else { "" }
}

pub fn Sentence.size(self) -> Int { @tokens.size }

// Whether a token follows the one before it with no space between them.
pub fn Sentence.is_glued(self, i: Int) -> Bool {
  1 <= i < @tokens.size and @tokens[i - 1].at.end == @tokens[i].at.start
}

// The number at `i`, if a word such as "Case" stands before it. It's empty if there's none.
pub fn Sentence.heading_number(self, i: Int) -> Str {
  if @kind(i) is :tag | :heading_number { @text(i) } else { "" }
}

pub fn Sentence.is_plus_or_minus(self, i: Int) -> Bool { @text(i) is "+" | "-" | "−" | "±" }

// Whether the tokens from `i` on are the words of `phrase`.
pub fn Sentence.says(self, i: Int, phrase: Str) -> Bool {
  if not phrase.starts_with(@text(i)) { return false }
  var at = i
  for word in phrase.words() {
    if @text(at) != word { return false }
    at += 1
  }

  true
}

// The first position from `from` on that passes the test, or else the sentence's size.
pub fn Sentence.seek(self, from: Int, is_wanted: fn(Int) -> Bool) -> Int {
  for i in from..@size() {
    if is_wanted(i) { return i }
  }

  @size()
}

pub fn Sentence.has(self, is_wanted: fn(Int) -> Bool) -> Bool { @seek(0, is_wanted) < @size() }

// The position after the token at `i`, or after the whole bracket that it opens.
pub fn Sentence.after(self, i: Int) -> Int {
  var depth = 0
  for at in i..@size() {
    if @kind(at) == :opener { depth += 1 }
    if @kind(at) == :closer { depth -= 1 }
    if depth <= 0 { return at + 1 }
  }

  max(i + 1, @size())
}

// The position after the symbol at `i`, and after its index if it has one.
pub fn Sentence.after_index(self, i: Int) -> Int {
  if @text(i + 1) == "_" { @after(i + 2) } else { i + 1 }
}

// The positions in a run that no bracket of that run encloses.
pub fn Sentence.outside_brackets(self, run: Run) -> List<Int> {
  var found = List<Int>(), i = run.from
  while i < run.to {
    found.push(i)
    i = @after(i)
  }

  found
}

pub fn Sentence.span_of(self, run: Run) -> Span {
  Span { start: @tokens[run.from].at.start, end: @tokens[min(run.to, @size()) - 1].at.end }
}

// The positions of the symbols in a run.
pub fn Sentence.names_in(self, run: Run) -> List<Int> {
  claim every i in run.from..run.to {
    if @kind(i) == :name { result.has(i) }
  }

  claim every i in result { run.has(i) and @kind(i) == :name }

  var found = List<Int>()
  for i in run.from..run.to {
    if @kind(i) == :name { found.push(i) }
  }

  found
}

// The places in a run that name the symbol at `i`, as it is or under an accent.
pub fn Sentence.namesakes_in(self, run: Run, i: Int) -> List<Int> {
  @names_in(run).filter(at => @text(at) == @text(i) or @tokens[at].plain?.name == @text(i))
}

pub fn Sentence.is_named_in(self, run: Run, i: Int) -> Bool { not @namesakes_in(run, i).is_empty() }

pub fn Sentence.mention(self, i: Int) -> Mention { @tokens[i].mention() }
