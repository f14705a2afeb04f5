// The phrases that make an assumption, and those that cite one.
import ../rules/scopes { Binding, Block, Mention }
import ../rules/span { Span, forever }
import ./clauses { clause_around }
import ./cues
import ./notation { word_set }
import ./sentences { Run, Sentence }

const induction_hypothesis = "The induction hypothesis"

const preamble = word_set("""
  , : — that now also first next further instead conversely inductively for toward towards by way of
  to on a the sake contradiction contrary induction without loss generality wlog
  """)

// `around` has the blocks that the sentence is in. `follows_heading` is true just after "Case 1."
pub fn read_assumptions(
  sentence: Sentence,
  around: [Block],
  follows_heading: Bool,
) -> List<Binding> {
  var statements = List<Run>()
  if case_condition(sentence, follows_heading) is some(run) { statements.push(run) }
  for i in 0..sentence.size() {
    if not cues.is_supposing(sentence, i) { continue }
    var from = sentence.seek(i + 1, at => not is_preamble(sentence, at))
    while sentence.word(from - 1) is "a" | "the" | "for" { from -= 1 }
    statements.push(Run { ..clause_around(sentence, i), from })
  }

  statements.filter_map(run => assumption(sentence, run, around))
}

fn is_preamble(sentence: Sentence, i: Int) -> Bool {
  sentence.kind(i) is :tag | :heading_number
    or (sentence.kind(i) != :name and preamble.has(sentence.text(i)))
}

// The "n is even" of "Case 1: n is even", "Case 1 (n is even)" or "Case 1. n is even."
fn case_condition(sentence: Sentence, follows_heading: Bool) -> Run? {
  heading = sentence.heading else {
    return if follows_heading and sentence.kind(0) != :word {
      clause_around(sentence, 0)
    } else {
      none
    }
  }

  if heading.opening is not :case(_) { return none }

  from = sentence.seek(heading.title.to, i => {
    sentence.kind(i) is not :punctuation | :tag | :heading_number
      and sentence.word(i) is not "where" | "when" | "that"
  })

  if sentence.text(from) == "(" and sentence.kind(sentence.after(from)) is :stop | :punctuation {
    return Run { from: from + 1, to: sentence.after(from) - 1 }
  }

  is_instruction = clauses.is_command(sentence, from)
    or cues.is_supposing(sentence, from)
    or sentence.word(from) is "we" | "this" | "clear" | "trivial"
  if is_instruction { none } else { Run { ..clause_around(sentence, from), from } }
}

pub fn is_bare_case_heading(sentence: Sentence) -> Bool {
  sentence.heading is some(heading)
    and heading.opening is :case(_)
    and heading.title.to == sentence.size()
}

fn assumption(sentence: Sentence, tagged: Run, around: [Block]) -> Binding? {
  run = Run { ..tagged, to: tagged.to - (if sentence.kind(tagged.to - 1) == :tag { 1 } else { 0 }) }
  if run.from >= run.to { return none }

  var aliases = parts(sentence, run).map(part => wording(sentence, part))
  for i in [0, run.from - 2, run.from - 1, run.to] {
    if sentence.kind(i) == :tag { aliases.push(sentence.text(i)) }
  }

  case = around.last_where(block => block.kind == :case)
  aliases.push("The assumption of {case?.title else ""}")
  if (case?.is_inductive_step else false)
      or sentence.has(i => sentence.word(i).starts_with("induct")) {
    aliases.push(induction_hypothesis)
  }

  at = sentence.span_of(run)
  scope = Span { start: sentence.span_of(clause_around(sentence, run.from)).start, end: forever }
  Binding { name: wording(sentence, run), role: :assumed, at, phrase: at, scope, aliases }
}

// The statements that "and" joins.
fn parts(sentence: Sentence, run: Run) -> List<Run> {
  var found = List<Run>(), from = run.from
  while from < run.to {
    to = min(run.to, sentence.seek(from, i => sentence.word(i) == "and"))
    if from < to { found.push(Run { from, to }) }
    from = to + 1
  }

  found
}

// The quotation marks keep the assumption of "suppose P" apart from the symbol P.
fn wording(sentence: Sentence, run: Run) -> Text {
  "“{sentence.tokens[run.from..run.to].map(token => token.text).join(" ")}”"
}

// "By (H1)" surely cites an assumption. "Since n is even" or "by (3)" may cite something derived.
pub data Citation { mention: Mention, is_sure: Bool }

const reason_endings = word_set(", ; we it gives implies since because as by assumption hypothesis")

pub fn read_citations(sentence: Sentence) -> List<Citation> {
  var found = List<Citation>()
  for i in 0..sentence.size() {
    if named_citation(sentence, i) is some(citation) {
      found.push(citation)
    } else if sentence.word(i) is "since" | "because" | "as" | "assumption" | "hypothesis"
        | "assumed" {
      from = if sentence.word(i + 1) == "that" or sentence.text(i + 1) == "," {
        i + 2
      } else {
        i + 1
      }

      var to = from
      while to < sentence.size() and not reason_endings.has(sentence.text(to)) {
        to = sentence.after(to)
      }

      for part in parts(sentence, Run { from, to }) {
        found.push(Citation {
          mention: Mention(wording(sentence, part), sentence.span_of(part)),
          is_sure: false,
        })
      }
    }
  }

  found
}

fn named_citation(sentence: Sentence, i: Int) -> Citation? {
  (name, size, is_sure) = if i > 0 and sentence.kind(i) == :tag {
    ("{sentence.text(i)}", 1, sentence.text(i).starts_with("(H"))
  } else if sentence.word(i) is "induction" | "inductive"
      and sentence.word(i + 1) is "hypothesis" | "assumption" {
    ("{induction_hypothesis}", 2, false)
  } else if sentence.word(i) == "ih" {
    ("{induction_hypothesis}", 1, false)
  } else if sentence.word(i) is "assumption" | "hypothesis"
      and sentence.word(i + 2) == "case"
      and not sentence.heading_number(i + 3).is_empty() {
    ("The assumption of Case {sentence.text(i + 3)}", 4, true)
  } else {
    return none
  }

  Citation { mention: Mention(name, sentence.span_of(Run { from: i, to: i + size })), is_sure }
}

// Whether a sentence states these words outright, as "Thus x > 0" does and "if x > 0" doesn't.
pub fn states_outright(sentence: Sentence, words: Str) -> Bool {
  phrase = words.trim_prefix("“").trim_suffix("”")
  sentence.has(
    i => sentence.says(i, phrase) and sentence.word(i - 1) is not "since" | "because" | "as"
  )
    and not sentence.has(
      i => sentence.word(i) is "or" | "if" | "whether" | "show" | "prove" | "claim"
    )
}
