// Where the clauses and formulas of a sentence begin and end.
import ./cues
import ./notation { word_set }
import ./sentences { Run, Sentence }

pub const commands =
  word_set("let fix take choose pick select find set put define write consider given")

const command_leads = word_set("""
  and now then so we can may must us also first next finally thus hence therefore again instead
  """)

// "Set" introduces a symbol in "now set C = 2", but not in "the set C is closed".
pub fn is_command(sentence: Sentence, i: Int) -> Bool {
  if sentence.says(i, "denote by") { return true }
  commands.has(sentence.word(i))
    and (sentence.word(i) is "let" | "choose" | "pick"
      or sentence.kind(i - 1) != :word
      or command_leads.has(sentence.word(i - 1))
      or (is_manner(sentence, i - 1) and after_definition(sentence, i) is not none))
}

// The position after the words of the command at `i`, where its list starts.
pub fn after_command(sentence: Sentence, i: Int) -> Int {
  if sentence.says(i, "denote by") { i + 2 } else { after_definition(sentence, i) else (i + 1) }
}

// The position after "define a sequence by" or "define the function recursively by".
fn after_definition(sentence: Sentence, i: Int) -> Int? {
  if sentence.word(i) != "define" { return none }
  article = after_manner(sentence, i + 1)
  link = after_manner(sentence, article + 2)
  is_definition = sentence.word(article) is "a" | "the"
    and sentence.word(article + 1) is "sequence" | "function"
    and sentence.word(link) == "by"
  if not is_definition { return none }

  from = if sentence.text(link + 1) is ":" | "setting" | "putting" { link + 2 } else { link + 1 }

  // "By the rule x₀ = 1" names what's defined, but "by doubling k" and "by x ↦ 2x" don't.
  formula = sentence.seek(from, at => sentence.kind(at) != :word)
  relation = sentence.seek(formula, at => sentence.kind(at) == :relation)
  if sentence.text(relation) == "↦" { return none }
  if formula == from or relation < formula_end(sentence, formula) { from } else { none }
}

fn is_manner(sentence: Sentence, i: Int) -> Bool {
  sentence.word(i) is "recursively" | "inductively"
}

fn after_manner(sentence: Sentence, from: Int) -> Int {
  sentence.seek(from, i => sentence.text(i) != "," and not is_manner(sentence, i))
}

const connectives = word_set("then hence thus therefore since because whence")

const new_thoughts = word_set("we note notice observe recall apply use conclude so")

fn starts_clause(sentence: Sentence, i: Int) -> Bool {
  match sentence.text(i) {
    ";" => true
    "then" => not is_inside_condition(sentence, i)
    "so" => sentence.word(i + 1) is not "that" | "large" | "small" | "close"
      and not is_degree(sentence, i)
    "and" => new_thoughts.has(sentence.word(i + 1)) or joins_choices(sentence, i)
    else =>
      connectives.has(sentence.word(i)) or is_command(sentence, i) or cues.is_supposing(sentence, i)
  }
}

const degrees = word_set("big great tiny fine high low long short near far thin")

// This is the "so" of "choose C so big that C > n".
fn is_degree(sentence: Sentence, i: Int) -> Bool {
  degrees.has(sentence.word(i + 1)) and sentence.word(i + 2) == "that"
}

// This is the "then" of "choose δ such that if x < δ then f(x) < ε".
fn is_inside_condition(sentence: Sentence, i: Int) -> Bool {
  condition = sentence.seek(0, at => sentence.says(at, "such that") or sentence.says(at, "so that"))
  sentence.seek(condition, at => sentence.word(at) == "if") < i
}

// This is the "and" of "m = 2j for some j and n = 2k for some k".
fn joins_choices(sentence: Sentence, i: Int) -> Bool {
  is_choice_before = sentence.seek(0, at => sentence.says(at, "for some")) < i
  next_choice = sentence.seek(i, at => sentence.says(at, "for some"))
  is_choice_before
    and next_choice < sentence.size()
    and sentence.seek(i + 1, at => sentence.kind(at) == :word) == next_choice
}

pub fn clause_around(sentence: Sentence, i: Int) -> Run {
  var from = i
  while from > 0 and not starts_clause(sentence, from) { from -= 1 }
  var to = sentence.seek(i + 1, at => starts_clause(sentence, at))
  while to > i + 1 and sentence.text(to - 1) is "," | "and" { to -= 1 }
  Run { from, to }
}

// Where the formula that starts at `from` ends, at a word, a comma or the bracket around it.
pub fn formula_end(sentence: Sentence, from: Int) -> Int {
  var i = from
  while sentence.kind(i) is not :word | :punctuation | :closer | :tag | :heading_number | :stop {
    i = sentence.after(i)
  }

  i
}

// Where the formula that ends just before `to` starts.
pub fn formula_start(sentence: Sentence, to: Int) -> Int {
  var depth = 0
  for i in reverse 0..to {
    match sentence.kind(i) {
      :closer => depth += 1
      :opener if depth > 0 => depth -= 1
      :opener | :word | :punctuation | :tag | :heading_number if depth == 0 => return i + 1
      else => {}
    }
  }

  0
}

// Whether only a space parts two formulas here, as in ∀x > 0 x² > 0. "Log x" is just one.
pub fn starts_second_formula(sentence: Sentence, i: Int) -> Bool {
  is_ended = sentence.kind(i - 1) is :name | :number | :closer
    or (sentence.kind(i - 1) == :standard and sentence.text(i - 1).char_count() == 1)
  is_ended
    and sentence.kind(i) is :name | :number | :opener | :standard
    and not sentence.is_glued(i)
}

// The position after the separator at `i`, which is ",", "and" or ", and". It's `i` if there's
// none.
pub fn after_separator(sentence: Sentence, i: Int) -> Int {
  next = if sentence.text(i) == "," { i + 1 } else { i }
  if sentence.word(next) is "and" | "or" | "nor" { next + 1 } else { next }
}
