// What the page has to say about a proof. It only ever objects, and has no way to approve.
import ../reading/assumptions { Citation }
import ../reading/clauses
import ../reading/notes { Note }
import ./analysis { Analysis, Use }
import ./constants { Conflict }
import ./links
import ./placing
import ./scopes { Binding, Block, Mention }
import ./span { Span }

pub table Problem | title: Str {
  unknown         | "Never introduced"
  early           | "Used too early"
  expired         | "No longer in force"
  dependent       | "Not independent"
  hidden          | "Name reused"
  unread          | "Not a symbol"
  stray_ending    | "Nothing to end"
  idle_note       | "Note does nothing"
}

// The same mistake may be made in several places.
pub data Warning { problem: Problem, message: Text, places: List<Span> }

// Whether a warning says that something isn't in force.
spec fn Warning.is_about_scope(self) -> Bool { @problem is :unknown | :early | :expired }

spec fn tells(warnings: [Warning], problem: Problem, message: Str, at: Span) -> Bool {
  any warning in warnings {
    warning.problem == problem and warning.message == message and warning.places.has(at)
  }
}

spec fn warns_of_scope(warnings: [Warning], at: Span) -> Bool {
  any warning in warnings { warning.is_about_scope() and warning.places.has(at) }
}

spec fn shows_chain(message: Str, analysis: Analysis, conflict: Conflict) -> Bool {
  opaque

  names = conflict.chain.map(id => analysis.binding(id).name)
  message.ends_with(": {names.join(" ← ")}.")
}

spec fn warns_of_conflict(warnings: [Warning], analysis: Analysis, conflict: Conflict) -> Bool {
  any warning in warnings {
    warning.problem == :dependent
      and shows_chain(warning.message, analysis, conflict)
      and warning.places.has(conflict.obligation.at)
  }
}

// Whether something of a mention's name is introduced anywhere in its passage.
spec fn has_namesake(analysis: Analysis, mention: Mention) -> Bool {
  any binding in analysis.scopes.bindings {
    binding.answers_to(mention)
      and analysis.scopes.passage_at(mention.place()).has(binding.at.start)
  }
}

// A use with no meaning is only let off if it's a letter such as π, which its passage never
// introduces.
spec fn is_stray_use(analysis: Analysis, use: Use) -> Bool {
  opaque

  use.meaning is none
    and (has_namesake(analysis, use.mention)
      or not (is_conventional(analysis, use.mention)
        or is_conventional(analysis, use.mention.without_accent())))
}

// Words after "since" may cite nothing at all, so they only count if the passage assumes them,
// and hasn't also worked them out.
spec fn is_stray_citation(analysis: Analysis, citation: Citation) -> Bool {
  opaque

  analysis.scopes.meaning(citation.mention) is none
    and (citation.is_sure or has_namesake(analysis, citation.mention))
    and not (citation.mention.name.starts_with("“")
      and has_namesake(analysis, citation.mention)
      and was_derived(analysis, citation.mention))
}

spec fn lacks_meaning(analysis: Analysis, at: Span) -> Bool {
  opaque

  (any use in analysis.uses { use.mention.at == at and use.meaning is none })
    or any citation in all_citations(analysis) {
      citation.mention.at == at and analysis.scopes.meaning(citation.mention) is none
    }
}

spec fn has_conflict(analysis: Analysis, at: Span) -> Bool {
  opaque

  any conflict in constants.find_conflicts(analysis) { conflict.obligation.at == at }
}

spec fn warns_of_note(warnings: [Warning], at: Span) -> Bool {
  any warning in warnings { warning.problem == :idle_note and warning.places.has(at) }
}

// Whether a name introduces a lasting symbol at a place on its line, or has a "from" for one that's
// no older than that place.
spec fn takes_effect(analysis: Analysis, note: Note, name: Mention) -> Bool {
  opaque

  name.meant_at is some(place)
    and note.line.has(place)
    and analysis.scopes.meaning(name) is some(id)
    and analysis.binding(id).role != :bound
    and ((analysis.binding(id).note == name.at and analysis.binding(id).at.start == place)
      or (analysis.binding(id).at.start >= place and not note.sources.is_empty()))
}

// Whether a "from" that has a meaning at this name's place isn't in the graph.
spec fn is_unlinked(analysis: Analysis, name: Mention, source: Mention) -> Bool {
  opaque

  links.from_link(name, source, analysis.scopes) is some(link)
    and not analysis.graph.mentions(link.symbol, link.origin)
}

// Whether each part of a note either takes effect or is warned of.
spec fn accounts_for(warnings: [Warning], analysis: Analysis, note: Note) -> Bool {
  (not note.names.is_empty() or warns_of_note(warnings, note.at)) and every name in note.names {
    (takes_effect(analysis, note, name) or warns_of_note(warnings, name.at))
      and every source in note.sources {
        if is_unlinked(analysis, name, source) { warns_of_note(warnings, source.at) }
      }
  }
}

// The warnings, in the order of their first places.
pub fn find_warnings(analysis: Analysis) -> List<Warning> {
  // The writer is told of each symbol or assumption that isn't in force, and each broken promise.
  claim every use in analysis.uses {
    if is_stray_use(analysis, use) { warns_of_scope(result, use.mention.at) }
  }

  claim every citation in all_citations(analysis) {
    if is_stray_citation(analysis, citation) { warns_of_scope(result, citation.mention.at) }
  }

  claim every conflict in constants.find_conflicts(analysis) {
    warns_of_conflict(result, analysis, conflict)
  }

  // No note fails in silence.
  claim every note in analysis.notes { accounts_for(result, analysis, note) }

  // Nothing that's in force is said not to be, and no promise that's kept is called broken.
  claim every warning in result {
    every place in warning.places {
      if warning.is_about_scope() { lacks_meaning(analysis, place) }
    }
  }

  claim every warning in result {
    every place in warning.places {
      if warning.problem == :dependent { has_conflict(analysis, place) }
    }
  }

  all = stray_symbols(analysis)
    + stray_citations(analysis)
    + false_independence(analysis)
    + idle_notes(analysis)
    + other_slips(analysis)

  // Sorting and merging lose nothing.
  spec given = all
  prove every warning in false_independence(analysis) { given.has(warning) }
  found = merge(all.sorted_by(it => it.places[0].start))
  prove covers(found, given)

  found
}

// Whether `kept` says all that `given` does, at the same places.
spec fn covers(kept: [Warning], given: [Warning]) -> Bool {
  every warning in given {
    every place in warning.places { tells(kept, warning.problem, warning.message, place) }
  }
}

// Makes one warning of all that say the same thing.
fn merge(all: [Warning]) -> List<Warning> {
  claim covers(result, all)
  claim covers(all, result)

  var merged = Map<(Problem, Text), Warning>()
  for at, warning in all {
    invariant every done in all[..at] {
      every place in done.places {
        merged.get((done.problem, done.message)) is some(kept) and kept.places.has(place)
      }
    }

    invariant every said, kept in merged {
      said == (kept.problem, kept.message)
        and every place in kept.places { tells(all, kept.problem, kept.message, place) }
    }

    edit kept =
      merged.get_or_insert((warning.problem, warning.message), Warning { ..warning, places: [] })
    kept.places += warning.places
  }

  merged.values()
}

pub const caveat =
  "The page follows names, not reasoning. Whether the argument holds is for you to judge."

// The page's whole verdict. Even with no warnings, it comes with the caveat.
pub fn verdict(count: Size) -> (Text, Text) {
  claim result.0 == "No warnings" or result.0 == "1 warning" or result.0 == "{count} warnings"
  claim result.1 == caveat

  headline = match count {
    0 => "No warnings"
    1 => "1 warning"
    else => "{count} warnings"
  }

  (headline, caveat)
}

fn stray_symbols(analysis: Analysis) -> List<Warning> {
  claim every use in analysis.uses {
    if is_stray_use(analysis, use) { warns_of_scope(result, use.mention.at) }
  }

  claim every warning in result {
    warning.is_about_scope() and every place in warning.places { lacks_meaning(analysis, place) }
  }

  analysis.uses.filter_map(use => check_use(analysis, use))
}

fn check_use(analysis: Analysis, use: Use) -> Warning? {
  claim if is_stray_use(analysis, use) { result is not none }
  claim if result is some(warning) {
    use.meaning is none and warning.is_about_scope() and warning.places == [use.mention.at]
  }

  if use.meaning is not none { return none }
  mention = as_intended(analysis, use.mention)
  if out_of_scope(analysis, mention, mention.name) is some(warning) { return warning }
  if is_conventional(analysis, mention) { return none }
  message = "{mention.name} is never introduced. Try “Let {mention.name} be …”."
  Warning { problem: :unknown, message, places: [mention.at] }
}

// An accented letter is taken for the plain one, unless either is in force or its passage has it.
pub fn as_intended(analysis: Analysis, mention: Mention) -> Mention {
  plain = mention.plain else return mention
  passage = analysis.scopes.passage_at(mention.place())
  is_own = [mention.stem, plain.name, plain.stem].any(
    name => analysis.scopes.newest(name, mention.place()) is not none
  ) or analysis.scopes.bindings.any(it => passage.has(it.at.start) and it.answers_to(mention))
  if is_own { mention } else { mention.without_accent() }
}

// Nobody introduces π, e, the O of O(n) or the R of x ∈ R. But a note has to name a symbol.
fn is_conventional(analysis: Analysis, mention: Mention) -> Bool {
  claim if result {
    mention.name is "π" | "e" | "O" | "o" | "N" | "Z" | "Q" | "R" and mention.meant_at is none
  }

  if mention.meant_at is not none { return false }
  sentence = analysis.sentences.first_where(it => it.span.has(mention.at.start)) else return false
  i = sentence.seek(0, at => sentence.tokens[at].at == mention.at)
  match mention.name {
    "π" | "e" => true
    "O" | "o" => sentence.text(i + 1) == "("
    "N" | "Z" | "Q" | "R" => sentence.text(i - 1) is "∈" | "in" | "→" or sentence.text(i + 1) == "→"
    else => false
  }
}

fn all_citations(analysis: Analysis) -> List<Citation> {
  claim every sentence in analysis.sentences {
    every citation in assumptions.read_citations(sentence) { result.has(citation) }
  }

  analysis.sentences.flat_map(assumptions.read_citations)
}

fn stray_citations(analysis: Analysis) -> List<Warning> {
  claim every citation in all_citations(analysis) {
    if is_stray_citation(analysis, citation) { warns_of_scope(result, citation.mention.at) }
  }

  claim every warning in result {
    warning.is_about_scope() and every place in warning.places { lacks_meaning(analysis, place) }
  }

  all_citations(analysis).filter_map(citation => check_citation(analysis, citation))
}

fn check_citation(analysis: Analysis, citation: Citation) -> Warning? {
  claim (result is not none) == is_stray_citation(analysis, citation)
  claim if result is some(warning) {
    analysis.scopes.meaning(citation.mention) is none
      and warning.is_about_scope()
      and warning.places == [citation.mention.at]
  }

  mention = citation.mention
  if analysis.scopes.meaning(mention) is not none { return none }
  is_quoted = mention.name.starts_with("“")
  subject = if is_quoted { "“{analysis.quote(mention.at)}”" } else { mention.name }
  if out_of_scope(analysis, mention, subject) is some(warning) {
    return if is_quoted and was_derived(analysis, mention) { none } else { warning }
  }

  if not citation.is_sure { return none }
  Warning { problem: :unknown, message: "{subject} is never stated.", places: [mention.at] }
}

// What one case assumes, another may work out for itself.
fn was_derived(analysis: Analysis, mention: Mention) -> Bool {
  analysis.sentences.any(sentence => {
    if sentence.span.end > mention.at.start
        or not assumptions.states_outright(sentence, mention.name) {
      return false
    }

    around = analysis.scopes.blocks_at(sentence.span.start)
    around.all(block => block.span.has(mention.at.start)) and around.last()?.kind != some(:theorem)
  })
}

// Explains a mention by the likeliest thing of its name in the same passage, if there's one.
fn out_of_scope(analysis: Analysis, mention: Mention, subject: Str) -> Warning? {
  claim (result is not none) == has_namesake(analysis, mention)
  claim if result is some(warning) { warning.is_about_scope() and warning.places == [mention.at] }

  offset = mention.place()
  passage = analysis.scopes.passage_at(offset)
  namesakes =
    analysis.scopes.bindings.filter(it => it.answers_to(mention) and passage.has(it.at.start))
  binding = try namesakes.min_by(it => (it.role == :bound, (it.at.start - offset).abs()))
  verb = if binding.role == :assumed { "assumed" } else { "introduced" }
  line = analysis.line_of(binding.at.start)
  if offset < binding.scope.start {
    message = "{subject} is used before it's {verb}, on line {line}."
    return Warning { problem: :early, message, places: [mention.at] }
  }

  message = if binding.role == :bound {
    "{subject} is only a dummy on line {line}, and means nothing outside its own phrase."
  } else {
    "{subject} was {verb} in {home_of(analysis, binding)}, which ended on line {analysis.last_line_of(binding.scope)}."
  }

  Warning { problem: :expired, message, places: [mention.at] }
}

fn home_of(analysis: Analysis, binding: Binding) -> Text {
  block = analysis.scopes.blocks.last_where(it => it.span.has(binding.at.start))
    else panic("only a block can end a lasting scope")
  name = name_of(block)
  if binding.scope.end < block.span.end { "the statement of {name}" } else { name }
}

fn name_of(block: Block) -> Text {
  if block.number.is_empty() { "the {block.title.lower_ascii()}" } else { block.title }
}

fn false_independence(analysis: Analysis) -> List<Warning> {
  claim every conflict in constants.find_conflicts(analysis) {
    warns_of_conflict(result, analysis, conflict)
  }

  claim every warning in result {
    warning.problem == :dependent
      and every place in warning.places { has_conflict(analysis, place) }
  }

  constants.find_conflicts(analysis).map(it => Warning {
    problem: :dependent,
    message: describe(analysis, it),
    places: [it.obligation.at],
  })
}

fn describe(analysis: Analysis, conflict: Conflict) -> Text {
  claim shows_chain(result, analysis, conflict)

  names = conflict.chain.map(id => analysis.binding(id).name)
  (value, origin) = (names[0], names[names.size - 1])
  obligation = conflict.obligation
  listed = obligation.names.join(", ")
  (called, promised) = match obligation.limit {
    :independent_of => ("is called independent of {origin}", "is independent of {origin}")
    :only_on if listed.is_empty() => ("is called an absolute constant", "is an absolute constant")
    :only_on => ("is said to depend only on {listed}", "depends only on {listed}")
  }

  said = if obligation.theorem is some(theorem) {
    maker = name_of(theorem)
    "{maker[..1].upper_ascii()}{maker[1..]} promised that {value} {promised}"
  } else {
    "{value} {called}"
  }

  "{said}, but it was built from {origin}: {names.join(" ← ")}."
}

fn idle_notes(analysis: Analysis) -> List<Warning> {
  claim every note in analysis.notes { accounts_for(result, analysis, note) }
  claim every warning in result { warning.problem == :idle_note }

  analysis.notes.flat_map(note => check_note(analysis, note))
}

fn check_note(analysis: Analysis, note: Note) -> List<Warning> {
  claim accounts_for(result, analysis, note)
  claim every warning in result { warning.problem == :idle_note }

  if note.names.is_empty() {
    message = "The note on line {analysis.line_of(note.at.start)} does nothing, since it can't be read. Try “% scoped: arbitrary G, X” or “% scoped: chosen z from x”."
    return [Warning { problem: :idle_note, message, places: [note.at] }]
  }

  idle_names(analysis, note) + note.names.flat_map(name => idle_sources(analysis, note, name))
}

fn idle_names(analysis: Analysis, note: Note) -> List<Warning> {
  claim every name in note.names {
    takes_effect(analysis, note, name) or warns_of_note(result, name.at)
  }

  claim every warning in result { warning.problem == :idle_note }

  note.names.filter_map(name => check_name(analysis, note, name))
}

fn idle_sources(analysis: Analysis, note: Note, name: Mention) -> List<Warning> {
  claim every source in note.sources {
    if is_unlinked(analysis, name, source) { warns_of_note(result, source.at) }
  }

  claim every warning in result { warning.problem == :idle_note }

  note.sources.filter_map(source => check_source(analysis, name, source))
}

fn check_source(analysis: Analysis, name: Mention, source: Mention) -> Warning? {
  claim if is_unlinked(analysis, name, source) { result is not none }
  claim if result is some(warning) {
    warning.problem == :idle_note and warning.places == [source.at]
  }

  link = try links.from_link(name, source, analysis.scopes)
  is_loop = analysis.graph.chain(link.origin, link.symbol) is not none
  if analysis.graph.mentions(link.symbol, link.origin) and not is_loop { return none }
  message =
    "The note does nothing with “from {source.name}”, since {name.name} would depend on itself."
  Warning { problem: :idle_note, message, places: [source.at] }
}

fn check_name(analysis: Analysis, note: Note, name: Mention) -> Warning? {
  claim if note.names.has(name) { (result is none) == takes_effect(analysis, note, name) }
  claim if result is some(warning) {
    warning.problem == :idle_note and warning.places == [name.at]
  }

  line = analysis.line_of(note.line.start)
  reason = match placing.effect_of(name, analysis.scopes) {
    :introduced(_) => return none
    :repeated(_) if not note.sources.is_empty() => return none
    :repeated(_) => "{name.name} is introduced on line {line} already"
    :older(id) => "line {line} already means the {name.name} of line {analysis.line_of(analysis.binding(id).at.start)}"
    :unnamed if note.line.start == note.line.end => "no line follows it"
    :unnamed => "line {line} doesn't name {name.name}"
  }

  message = "The note does nothing for {name.name}, since {reason}."
  Warning { problem: :idle_note, message, places: [name.at] }
}

fn other_slips(analysis: Analysis) -> List<Warning> {
  claim every warning in result { warning.problem is :hidden | :stray_ending | :unread }

  reused_names(analysis) + stray_endings(analysis) + long_names(analysis)
}

fn reused_names(analysis: Analysis) -> List<Warning> {
  claim every warning in result { warning.problem == :hidden }

  var found = List<Warning>()
  for id, binding in analysis.scopes.bindings {
    if binding.role == :assumed { continue }
    older = analysis.scopes.bindings[..id].last_where(
      it => it.name == binding.name and it.scope.has(binding.at.start)
    ) else continue
    if older.role == :bound and binding.role == :bound { continue }
    message = "This new {binding.name} hides the {older.name} of line {analysis.line_of(older.at.start)}, which is still in force."
    found.push(Warning { problem: :hidden, message, places: [binding.at] })
  }

  found
}

fn stray_endings(analysis: Analysis) -> List<Warning> {
  message = "No such case or supposition is open here."
  analysis.stray_endings.map(at => Warning { problem: :stray_ending, message, places: [at] })
}

// Nothing would be tracked after "let total = n", so it's better to say so.
fn long_names(analysis: Analysis) -> List<Warning> {
  claim every warning in result { warning.problem == :unread }

  var found = List<Warning>()
  for sentence in analysis.sentences {
    for command in 0..sentence.size() {
      if not clauses.is_command(sentence, command) { continue }
      i = clauses.after_command(sentence, command)
      is_named = sentence.text(i + 1) is "=" | "be"
      if is_named and sentence.word(i) is not "" | "us" | "it" | "this" | "them" | "there" {
        token = sentence.tokens[i]
        message = "“{analysis.quote(token.at)}” is read as a word, and isn't tracked. A symbol is one letter."
        found.push(Warning { problem: :unread, message, places: [token.at] })
      }
    }
  }

  found
}
