// What the page has to say about a proof. It only ever objects, and has no way to approve.
import ../reading/assumptions
import ../reading/clauses
import ./analysis { Analysis }
import ./constants
import ./scopes { Binding, Mention }
import ./span { Span }

pub table Problem | title: Str {
  unknown         | "Never introduced"
  early           | "Used too early"
  expired         | "No longer in force"
  dependent       | "Not independent"
  hidden          | "Name reused"
  unread          | "Not a symbol"
  stray_ending    | "Nothing to end"
}

// The same mistake may be made in several places.
pub data Warning { problem: Problem, message: Text, places: List<Span> }

// The warnings, in the order of their first places.
pub fn find_warnings(analysis: Analysis) -> List<Warning> {
  all = stray_symbols(analysis)
    + stray_citations(analysis)
    + false_independence(analysis)
    + reused_names(analysis)
    + stray_endings(analysis)
    + long_names(analysis)
  var merged = Map<Text, Warning>()
  for warning in all.sorted_by(it => it.places[0].start) {
    merged.get_or_insert(warning.message, Warning {
      ..warning,
      places: [],
    }).places += warning.places
  }

  merged.values()
}

pub const caveat =
  "The page follows names, not reasoning. Whether the argument holds is for you to judge."

// The page's whole verdict. Even with no warnings, it comes with the caveat.
pub fn verdict(count: Size) -> (Text, Text) {
  claim result.0 == "No warnings" or result.0 == "1 warning" or result.0 == "{count} warnings"
  claim result.1 == caveat

  headline = match count {
    0 => "No warnings"
    1 => "1 warning"
    else => "{count} warnings"
  }

  (headline, caveat)
}

fn stray_symbols(analysis: Analysis) -> List<Warning> {
  analysis.uses.filter(use => use.meaning is none).filter_map(use => {
    mention = as_intended(analysis, use.mention)
    if out_of_scope(analysis, mention, mention.name) is some(warning) { return warning }
    if is_conventional(analysis, mention) { return none }
    message = "{mention.name} is never introduced. Try “Let {mention.name} be …”."
    Warning { problem: :unknown, message, places: [mention.at] }
  })
}

// An accented letter is taken for the plain one, unless either is in force or this theorem has it.
fn as_intended(analysis: Analysis, mention: Mention) -> Mention {
  plain = mention.plain else return mention
  theorem = analysis.scopes.theorem_at(mention.at.start)
  is_own = [mention.stem, plain.name, plain.stem].any(
    name => analysis.scopes.newest(name, mention.at.start) is not none
  ) or analysis.scopes.bindings.any(it => theorem.has(it.at.start) and it.answers_to(mention))
  if is_own { mention } else { mention.without_accent() }
}

// Nobody introduces π, e, the O of O(n) or the R of x ∈ R.
fn is_conventional(analysis: Analysis, mention: Mention) -> Bool {
  sentence = analysis.sentences.first_where(it => it.span.has(mention.at.start)) else return false
  i = sentence.seek(0, at => sentence.tokens[at].at == mention.at)
  match mention.name {
    "π" | "e" => true
    "O" | "o" => sentence.text(i + 1) == "("
    "N" | "Z" | "Q" | "R" => sentence.text(i - 1) is "∈" | "in" | "→" or sentence.text(i + 1) == "→"
    else => false
  }
}

fn stray_citations(analysis: Analysis) -> List<Warning> {
  analysis.sentences.flat_map(assumptions.read_citations).filter_map(citation => {
    mention = citation.mention
    if analysis.scopes.meaning(mention) is not none { return none }
    is_quoted = mention.name.starts_with("“")
    subject = if is_quoted { "“{analysis.quote(mention.at)}”" } else { mention.name }
    if out_of_scope(analysis, mention, subject) is some(warning) {
      return if is_quoted and was_derived(analysis, mention) { none } else { warning }
    }

    if not citation.is_sure { return none }
    Warning { problem: :unknown, message: "{subject} is never stated.", places: [mention.at] }
  })
}

// What one case assumes, another may work out for itself.
fn was_derived(analysis: Analysis, mention: Mention) -> Bool {
  analysis.sentences.any(sentence => {
    if sentence.span.end > mention.at.start or not assumptions.asserts(sentence, mention.name) {
      return false
    }

    around = analysis.scopes.blocks_at(sentence.span.start)
    around.all(block => block.span.has(mention.at.start)) and around.last()?.kind != some(:theorem)
  })
}

// Explains a mention by the likeliest thing of its name in the same theorem, if there's one.
fn out_of_scope(analysis: Analysis, mention: Mention, subject: Str) -> Warning? {
  offset = mention.at.start
  theorem = analysis.scopes.theorem_at(offset)
  namesakes =
    analysis.scopes.bindings.filter(it => it.answers_to(mention) and theorem.has(it.at.start))
  binding = try namesakes.min_by(it => (it.role == :bound, (it.at.start - offset).abs()))
  verb = if binding.role == :assumed { "assumed" } else { "introduced" }
  line = analysis.line_of(binding.at.start)
  if offset < binding.scope.start {
    message = "{subject} is used before it's {verb}, on line {line}."
    return Warning { problem: :early, message, places: [mention.at] }
  }

  message = if binding.role == :bound {
    "{subject} is only a dummy on line {line}, and means nothing outside its own phrase."
  } else {
    "{subject} was {verb} in {home_of(analysis, binding)}, which ended on line {analysis.last_line_of(binding.scope)}."
  }

  Warning { problem: :expired, message, places: [mention.at] }
}

fn home_of(analysis: Analysis, binding: Binding) -> Text {
  block = analysis.scopes.blocks.last_where(it => it.span.has(binding.at.start))
    else panic("only a block can end a lasting scope")
  is_numbered = block.title.contains(" ")
    and not block.title.ends_with("case")
    and not block.title.ends_with("step")
  name = if is_numbered { block.title } else { "the {block.title.lower_ascii()}" }
  if binding.scope.end < block.span.end { "the statement of {name}" } else { name }
}

fn false_independence(analysis: Analysis) -> List<Warning> {
  constants.find_conflicts(analysis).map(conflict => {
    names = conflict.chain.map(id => analysis.binding(id).name)
    (value, origin) = (names[0], names[names.size - 1])
    promise = match conflict.limit {
      :independent_of => "is called independent of {origin}"
      :only_on if conflict.names.is_empty() => "is called an absolute constant"
      :only_on => "is said to depend only on {conflict.names.join(", ")}"
    }

    message = "{value} {promise}, but it was built from {origin}: {names.join(" ← ")}."
    Warning { problem: :dependent, message, places: [conflict.at] }
  })
}

fn reused_names(analysis: Analysis) -> List<Warning> {
  var found = List<Warning>()
  for id, binding in analysis.scopes.bindings {
    if binding.role == :assumed { continue }
    older = analysis.scopes.bindings[..id].last_where(
      it => it.name == binding.name and it.scope.has(binding.at.start)
    ) else continue
    if older.role == :bound and binding.role == :bound { continue }
    message = "This new {binding.name} hides the {older.name} of line {analysis.line_of(older.at.start)}, which is still in force."
    found.push(Warning { problem: :hidden, message, places: [binding.at] })
  }

  found
}

fn stray_endings(analysis: Analysis) -> List<Warning> {
  message = "No such case or supposition is open here."
  analysis.stray_endings.map(at => Warning { problem: :stray_ending, message, places: [at] })
}

// Nothing would be tracked after "let total = n", so it's better to say so.
fn long_names(analysis: Analysis) -> List<Warning> {
  var found = List<Warning>()
  for sentence in analysis.sentences {
    for command in 0..sentence.size() {
      if not clauses.is_command(sentence, command) { continue }
      i = clauses.after_command(sentence, command)
      is_named = sentence.text(i + 1) is "=" | "be"
      if is_named and sentence.word(i) is not "" | "us" | "it" | "this" | "them" | "there" {
        token = sentence.tokens[i]
        message = "“{analysis.quote(token.at)}” is read as a word, and isn't tracked. A symbol is one letter."
        found.push(Warning { problem: :unread, message, places: [token.at] })
      }
    }
  }

  found
}
