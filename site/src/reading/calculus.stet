// Where each integral ends, what its dummies are, and which d's are differentials and so aren't
// symbols.
import ./clauses
import ./drafts { Draft, dummy }
import ./grammar
import ./lists
import ./notation
import ./sentences { Run, Sentence }

// `body` is all that follows the limits, to the end of the last differential. Each of those is
// known by the position of its d.
pub data Integral { sign: Int, body: Run, differentials: List<Int> }

pub fn is_integral(sentence: Sentence, i: Int) -> Bool {
  sentence.kind(i) == :standard
    and sentence.text(i) is "∫" | "∬" | "∭" | "∮" | "iint" | "iiint" | "oint"
}

// The positions of both d's of each derivative, such as \frac{dy}{dx} or d²y/dx².
pub fn read_derivatives(sentence: Sentence) -> List<Int> {
  var found = List<Int>()
  for i in 0..sentence.size() {
    (top, bottom) = fraction_at(sentence, i) else continue
    (first, second) = (unbracketed(sentence, top), unbracketed(sentence, bottom))
    if sentence.text(first.from) == "d"
        and is_before_letter(sentence, second.from)
        and after_scripts(sentence, second.from + 2) == second.to {
      found += [first.from, second.from]
    }
  }

  found
}

// The top and the bottom of the \frac or the / at `i`.
fn fraction_at(sentence: Sentence, i: Int) -> (Run, Run)? {
  if sentence.text(i) is "frac" | "dfrac" | "tfrac" {
    middle = sentence.after(i + 1)
    return (Run { from: i + 1, to: middle }, Run { from: middle, to: sentence.after(middle) })
  }

  if sentence.text(i) != "/" { return none }

  // Each side is a product that's written with no spaces, though a bracket ends the bottom.
  from = try sentence.outside_brackets(Run { from: clauses.formula_start(sentence, i), to: i })
    .last_where(at => not continues_product(sentence, at))
  var to = sentence.after(i + 1)
  while continues_product(sentence, to) and sentence.text(to) != "(" { to = sentence.after(to) }
  (Run { from, to: i }, Run { from: i + 1, to })
}

fn continues_product(sentence: Sentence, i: Int) -> Bool {
  sentence.is_glued(i)
    and (sentence.kind(i - 1) is :name | :number | :closer or is_script(sentence, i - 1))
    and (sentence.kind(i) is :name | :number | :opener or is_script(sentence, i))
}

fn is_script(sentence: Sentence, i: Int) -> Bool { after_scripts(sentence, i) > i }

fn unbracketed(sentence: Sentence, run: Run) -> Run {
  is_whole = sentence.text(run.from) is `{` | "(" and sentence.after(run.from) == run.to
  if is_whole { run.inside() } else { run }
}

// The integrals that have a differential, in order. It's none of those in `derivatives`.
pub fn read_integrals(sentence: Sentence, derivatives: [Int]) -> List<Integral> {
  // An inner integral has the first differential of a run, and leaves the next to the outer one.
  var found = List<Integral>(), taken = Set.of(derivatives)
  for sign in reverse 0..sentence.size() {
    if not is_integral(sentence, sign) { continue }
    from = after_scripts(sentence, sign + 1)
    d = first_differential(sentence, from, taken) else continue
    taken.add(d)
    body = Run { from, to: end_of_part(sentence, from, d) }
    found.push(Integral { sign, body, differentials: [d] })
  }

  for edit integral in found {
    var next = next_in_run(sentence, integral.differentials[0])
    while is_before_letter(sentence, next) and not taken.has(next) {
      taken.add(next)
      integral.differentials.push(next)
      integral.body.to = max(integral.body.to, differential_end(sentence, next))
      next = next_in_run(sentence, next)
    }
  }

  found.reversed()
}

// The t of ∫ f(t) dt is a dummy, and so is the x of dμ(x). The μ of ∫ f dμ is only one if no μ is
// in force.
pub fn read_variables(sentence: Sentence, i: Int) -> List<Draft> {
  integral = sentence.integrals.first_where(it => it.sign == i) else return []

  // The limits are outside a dummy's reach, unless they give its range, as |x| < 1 does.
  has_range = sentence.seek(i, at => sentence.kind(at) == :relation) < integral.body.from
  run = if has_range { Run { ..integral.body, from: i } } else { integral.body }
  integral.differentials.flat_map(d => {
    variables = arguments(sentence, d)
    if not variables.is_empty() {
      return variables.map(at => dummy(sentence, at, run, :always))
    }

    is_mentioned = sentence.namesakes_in(integral.body, d + 1)
      .any(at => not sentence.integrals.any(it => it.differentials.has(at - 1)))
    [dummy(sentence, d + 1, run, if is_mentioned { :always } else { :unless_in_force })]
  })
}

// The x and y of dμ(x, y), if `d` is at its d.
fn arguments(sentence: Sentence, d: Int) -> List<Int> {
  open = sentence.after_index(d + 1)
  if sentence.text(open) != "(" { return [] }
  (symbols, end) = lists.plain_list(sentence, open + 1)
  if sentence.text(end) == ")" { symbols } else { [] }
}

fn differential_end(sentence: Sentence, d: Int) -> Int {
  end = sentence.after_index(d + 1)
  if arguments(sentence, d).is_empty() { end } else { sentence.after(end) }
}

// Where the dy of "dx dy" or "dx ∧ dy" would stand.
fn next_in_run(sentence: Sentence, d: Int) -> Int {
  sentence.seek(differential_end(sentence, d), at => sentence.text(at) is not "…" | "wedge" | "∧")
}

// The position after any subscripts and superscripts at `from`.
fn after_scripts(sentence: Sentence, from: Int) -> Int {
  var at = from
  while notation.first_char(sentence.text(at)) is some(char) {
    if char is '_' | '^' {
      at = sentence.after(at + 1)
    } else if notation.is_small(char, "_") or notation.is_small(char, "^") {
      at += 1
    } else {
      break
    }
  }

  at
}

// The d of \mathrm{d}x counts too.
fn is_before_letter(sentence: Sentence, i: Int) -> Bool {
  sentence.text(i) == "d" and sentence.kind(i + 1) == :name
}

// The differential that ends the integrand at `from`. It's in the first term that could have one,
// where a dx in the open goes before that of \frac{dx}{x}, μ(dx) or "d x".
fn first_differential(sentence: Sentence, from: Int, taken: Set<Int>) -> Int? {
  var doubtful: Int? = none, depth = 0, at = from
  while at < sentence.size() and not (depth == 0 and ends_integrand(sentence, at)) {
    if depth == 0 and sentence.is_plus_or_minus(at) and doubtful is not none { break }
    if sentence.kind(at) == :opener { depth += 1 }
    if sentence.kind(at) == :closer { depth -= 1 }

    // The dM of "t + dM" is a term, since a differential follows what it multiplies.
    is_term = at > from + 1 and sentence.is_plus_or_minus(at - 1)
    if is_before_letter(sentence, at) and not is_term and not taken.has(at) {
      if depth == 0 and sentence.is_glued(at + 1) { return at }
      doubtful = doubtful else at
    }

    at = after_scripts(sentence, at + 1)
  }

  doubtful
}

// A lone word may be a function such as "dist", or a product such as "st".
fn ends_integrand(sentence: Sentence, i: Int) -> Bool {
  match sentence.kind(i) {
    :closer | :punctuation => true
    :relation => sentence.text(i) != "∣"
    :word => sentence.kind(i + 1) == :word
      or grammar.is_verb(sentence, i)
      or lists.barriers.has(sentence.word(i))
    else => false
  }
}

// Where the differential at `d` ends, or else the brackets or the fraction that it's in.
fn end_of_part(sentence: Sentence, from: Int, d: Int) -> Int {
  start = sentence.outside_brackets(Run { from, to: d + 1 }).last() else d
  if start == d { return differential_end(sentence, d) }
  end = sentence.after(start)
  if sentence.text(start) == `{` and sentence.text(end) == `{` { sentence.after(end) } else { end }
}
