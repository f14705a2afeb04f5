// What a phrase says about each symbol that it lists: its role, and what it's built from.
import ../rules/scopes { Recursion, Role }
import ./clauses
import ./drafts { Condition, Draft }
import ./independence
import ./lists { Item }
import ./sentences { Run, Sentence }
import ./notation

// A phrase that introduces a list. `context` is any more of the sentence that constrains a choice.
pub data Phrase { run: Run, listing: lists.Listing, context: Run }

fn is_equation(sentence: Sentence, item: Item) -> Bool {
  sentence.text(item.head.to) == "=" and not only_lists_dependence(sentence, item)
}

// "δ = δ(ε, n)" says what δ depends on, and doesn't give its value.
fn only_lists_dependence(sentence: Sentence, item: Item) -> Bool {
  again = lists.head_at(sentence, item.head.to + 1)
  item.head.to == item.head.from + 1
    and sentence.text(again.from) == sentence.text(item.head.from)
    and sentence.text(again.from + 1) == "("
    and sentence.tokens[again.from..again.to].all(token => token.kind != :operator)
    and sentence.kind(again.to) is :relation | :word | :punctuation | :stop
}

pub fn role_of(sentence: Sentence, phrase: Phrase, item: Item) -> Role {
  words = sentence.tokens[item.own.from..item.described_by.to].map(token => token.text)
  verb = sentence.word(phrase.run.from)
  if is_equation(sentence, item)
      or verb is "define" | "set" | "put"
      or sentence.word(item.described_by.from + 1) == "the"
      or words.any(word => word is "denote" | "denotes" | "defined") {
    return :defined
  }

  is_choice = verb is not "let" | "fix" | "consider" | "given"
    or sentence.word(phrase.listing.condition.from) is "such" | "so"
    or words.any(word => word is "constant" | "enough")
  if is_choice and not words.any(word => word is "any" | "arbitrary") {
    :chosen
  } else {
    :arbitrary
  }
}

// The symbol of a command or a "where". A choice that's left free is arbitrary, though it's still
// built from all that a choice is.
pub fn draft_as_worded(
  sentence: Sentence,
  phrase: Phrase,
  item: Item,
  role: Role,
  condition: Condition,
) -> Draft {
  var made = draft(sentence, phrase, item, role, condition)
  if role != :chosen { return made }

  is_untied = sentence.names_in(phrase.listing.condition)
    .all(i => made.binding.answers_to(sentence.mention(i)))
  if says_arbitrarily(sentence, phrase, item) or (is_untied and restricts(sentence, phrase, item)) {
    made.binding.role = :arbitrary
  }

  made
}

// Beside the verb or at the end of the condition, the word is about the whole list.
fn says_arbitrarily(sentence: Sentence, phrase: Phrase, item: Item) -> Bool {
  (verb, condition) = (phrase.run.from, phrase.listing.condition)
  sentence.has(i => {
    sentence.word(i) == "arbitrarily"
      and (item.own.from <= i < item.described_by.to
        or i == verb - 1
        or (i == verb + 1 and sentence.kind(i + 1) != :word)
        or (condition.has(i) and i == condition.to - 1))
  })
}

// Whether the words are "fix n such that" or "let n be an integer such that".
fn restricts(sentence: Sentence, phrase: Phrase, item: Item) -> Bool {
  (verb, condition) = (sentence.word(phrase.run.from), phrase.listing.condition)
  is_one_of_a_kind = sentence.has(i => {
    item.described_by.has(i)
      and sentence.word(i) is "a" | "an"
      and (i == item.described_by.from or sentence.word(i - 1) == "be")
  })

  (verb == "fix" or (verb == "let" and is_one_of_a_kind))
    and sentence.says(condition.from, "such that")
}

pub fn draft(
  sentence: Sentence,
  phrase: Phrase,
  item: Item,
  role: Role,
  condition: Condition,
) -> Draft {
  symbol = item.head.from
  is_assignment = is_equation(sentence, item) and item.head.to == symbol + 1
  var made = Draft(sentence, symbol, role, phrase.run, condition)
  made.is_declared = sentence.word(phrase.run.from) != "consider"
  made.binding.is_family = is_family(sentence, item)
  disclaimed = independence.disclaimed(sentence)
  used = ingredients(sentence, phrase, item, role).filter(i => not disclaimed.has(i))
  made.binding.ingredients = used
    .filter(i => sentence.text(i) != sentence.text(symbol) or (is_assignment and i != symbol))
    .map(i => sentence.mention(i))

  // "Let x₁, …, xₙ be" introduces the whole sequence x, at its first term.
  earlier = phrase.listing.items.map(it => it.head.from).filter(i => i < symbol)
  if earlier.any(i => lists.dotted_terms(sentence, i) is some(terms) and terms.has(symbol)) {
    made.condition = :unless_in_force
  } else if lists.dotted_terms(sentence, symbol) is some(terms) {
    listed = sentence.names_in(terms).map(i => sentence.mention(i))
    made.binding.name = made.mention.stem
    made.binding.is_family = true
    made.binding.aliases = listed.filter(it => it.stem == made.mention.stem).map(it => it.name)
    made.binding.ingredients += listed.filter(it => it.stem != made.mention.stem)
  }

  terms = used.filter(i => is_term_of(sentence, i, made.binding.name))
  if is_recursion(sentence, terms) {
    made.binding.recursion = Recursion {
      sentence: sentence.span,
      terms: terms.map(i => sentence.mention(i)),
    }
  }

  // In "set n = n + 1", the second n is still the old one. A sequence may refer to itself.
  if is_assignment {
    formula = Run { from: symbol, to: clauses.formula_end(sentence, symbol) }
    made.binding.scope.start = sentence.span_of(formula).end
  }

  made
}

pub fn is_term_of(sentence: Sentence, i: Int, sequence: Str) -> Bool {
  lists.is_term(sentence, i)
    and (sentence.stem(i) == sequence
      or (sentence.tokens[i].plain is some(plain) and plain.stem == sequence))
}

// Whether a sequence's terms are tied to each other, by an equation or by a step as from k to
// k + 1. "Let (xₖ) be a sequence with xₖ → x₀" does neither.
fn is_recursion(sentence: Sentence, terms: [Int]) -> Bool {
  indexed = terms.filter(i => sentence.text(i + 1) == "_").map(i => lists.head_at(sentence, i))
  indexed.any(head => {
    value = Run { from: head.to, to: clauses.formula_end(sentence, head.to) }
    is_step = sentence.tokens[head.from..head.to].any(token => token.text is "+" | "-" | "−")
      or sentence.text(head.to) is "₊" | "₋"
    (is_step and indexed.size > 1)
      or (sentence.text(head.to) == "=" and terms.any(i => value.has(i)))
  })
}

fn is_family(sentence: Sentence, item: Item) -> Bool {
  item.head.to > item.head.from + 1
    or sentence.tokens[item.own.from..item.described_by.to].any(token => {
      token.text.trim_suffix("s") is "→" | "function" | "differentiable" | "polynomial" | "sequence"
    })
}

fn ingredients(sentence: Sentence, phrase: Phrase, item: Item, role: Role) -> List<Int> {
  if is_equation(sentence, item) {
    remark = sentence.seek(item.head.to, i => starts_remark(sentence, i))
    link = phrase.listing.condition.from
    gives_start = sentence.word(link) == "where"
      and notation.is_term_of(sentence.text(link + 1), sentence.text(item.head.from))
    cases = if gives_start or constrains(sentence, link) {
      sentence.names_in(phrase.listing.condition)
    } else {
      []
    }

    return sentence.names_in(Run { ..item.own, to: min(remark, item.own.to) }) + cases
  }

  var constraints = sentence.names_in(phrase.listing.condition)
  if role == :arbitrary {
    // "Let m and n be integers with m < n" builds neither from the other.
    listed = phrase.listing.items.map(it => sentence.text(it.head.from))
    constraints.retain(i => not listed.has(sentence.text(i)))
  } else {
    constraints += sentence.names_in(phrase.context)
  }

  // The symbols that one chain introduces aren't built from each other, or from their own list.
  others = phrase.listing.items.map(it => it.head.from).filter(i => i != item.head.from)
  sentence.names_in(Run { ..item.own, to: min(item.own.to, item.described_by.from) })
      .filter(i => not others.has(i) and not item.beside.has(i))
    + sentence.names_in(item.described_by)
    + constraints
}

// Whether the condition at `link` helps to settle an equation's value. That of "set C = 2 so that
// C < n" only follows from it, but that of "C = the least number so that C > n" doesn't.
fn constrains(sentence: Sentence, link: Int) -> Bool {
  sentence.word(link) is "for" | "with" | "such" | "st" | "satisfying"
    or (sentence.word(link) == "so" and sentence.kind(link - 1) == :word)
}

// In "set C = 2M, which bounds f(n)", what follows the formula is no part of the definition. But
// the "which" of "the largest prime which divides n" is.
pub fn starts_remark(sentence: Sentence, i: Int) -> Bool {
  (sentence.word(i) == "which" and sentence.kind(i - 1) != :word)
    or (sentence.text(i) == "," and sentence.word(i + 1) is "a" | "an" | "as")
}
