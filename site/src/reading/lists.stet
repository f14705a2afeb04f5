// Reads the list of symbols after a word such as "let", as in "an integer n and reals x, y > 0".
import ./chains { Chain, Side }
import ./clauses
import ./grammar
import ./notation { word_set }
import ./sentences { Run, Sentence }

// `head` is a symbol with any arguments or index, and `own` has the words on both sides of it too.
// In "x, y ∈ A", x has nothing of its own to say, so it's `described_by` the "∈ A" of y. In
// "0 < x, y < 1", each is `beside` the other.
pub data Item { head: Run, own: Run, described_by: Run, beside: List<Int> = [] }

// The condition is the "such that …" that the items share.
pub data Listing { items: List<Item>, condition: Run }

// None of these can stand between a word such as "choose" and the symbol that it introduces.
pub const barriers = word_set("""
  of in on upon to at by as for from with without over into between than that which where when if
  be is are was has have us we it this these there such and or case cases holds gives
  """)

pub const plurals = word_set("""
  integers reals numbers primes constants points elements sets functions vectors vertices sequences
  """)

const item_openers = word_set("a an some any another positive real distinct")

const determiners = word_set("all both the its their any some")

const adjectives = word_set("positive negative nonzero real distinct coprime odd even fixed large")

// One symbol of a list, or all those of a chain of inequalities. Its words begin at `start`, and
// those that describe it at `rest`.
type Entry { heads: List<Run>, start: Int, rest: Int, chain: Chain? = none }

// What's known of a symbol where a chain names it. One that has `ended` did so with its case.
pub type Standing = in_force | ended | new

// `standing` tells that of the symbol at a position.
pub fn read_list(sentence: Sentence, run: Run, standing: fn(Int) -> Standing) -> Listing {
  first = read_entry(sentence, run, find_symbol(sentence, run.from, run.to), standing)
    else return Listing { items: [], condition: run }
  var entries: List<Entry> = [first], heads = first.heads, i = first.rest, is_wordy = false
  while i < run.to and not starts_condition(sentence, i) {
    if next_entry(sentence, Run { ..run, from: i }, heads, is_wordy, standing) is some(entry) {
      heads += entry.heads
      (i, is_wordy) = (entry.rest, false)
      entries.push(entry)
    } else {
      is_wordy = is_wordy or sentence.word(i) is not "" | "in"
      i = sentence.after(i)
    }
  }

  end = min(i, run.to)
  Listing { items: describe(sentence, entries, end), condition: Run { from: end, to: run.to } }
}

// The entry after the separator that `run` starts with, if there's one of each.
fn next_entry(
  sentence: Sentence,
  run: Run,
  heads: [Run],
  is_wordy: Bool,
  standing: fn(Int) -> Standing,
) -> Entry? {
  from = clauses.after_separator(sentence, run.from)
  opener = sentence.word(from)
  if from == run.from
      or not (opener.is_empty() or item_openers.has(opener) or plurals.has(opener)) {
    return none
  }

  symbol = next_symbol(sentence, Run { ..run, from }, heads, is_wordy)

  // The x of "f(x) = 1, 0 < x < 1" isn't new.
  named = heads.flat_map(head => sentence.names_in(head))
  read_entry(
    sentence,
    run,
    symbol,
    i => if named.any(at => sentence.text(at) == sentence.text(i)) {
      :in_force
    } else {
      standing(i)
    },
    is_listed: not is_wordy or follows_bare_item(sentence, run.from),
  )
}

// Whether the separator at `i` is like the comma of "f be a function and m, n ≥ N be integers".
fn follows_bare_item(sentence: Sentence, i: Int) -> Bool {
  sentence.text(clauses.formula_start(sentence, i) - 1) is "," | "and"
}

// The chain that `run` starts with, if that introduces anything, or else just `symbol`.
// `is_listed` says that it shares its description with what's before it, which explains a plural.
fn read_entry(
  sentence: Sentence,
  run: Run,
  symbol: Int?,
  standing: fn(Int) -> Standing,
  is_listed: Bool = false,
) -> Entry? {
  formula = symbol else after_description(sentence, clauses.after_separator(sentence, run.from))
  chain = chains.read_chain(
    sentence,
    formula,
    (before, list) => not parts_entries(sentence, before, list, i => standing(i) == :in_force),
  )
  rest = chain.run.to
  is_plural =
    sentence.word(rest) == "be" and is_plural_phrase(sentence, Run { ..run, from: rest + 1 })

  // The k of "choose k < m < n" may be a bound, though the x₁ of x₁ < … < xₙ isn't.
  is_sequence = is_term(sentence, formula) and dotted_terms(sentence, formula) is not none
  ended_uses = chain.listed_after_symbol()
    .filter(i => not is_plural and standing(i) == :ended and standing(formula) != :in_force)
  chained = chain.candidates(is_plural and not is_listed and not chain.has_list()).filter(i => {
    run.has(i) and match standing(i) {
      :in_force => false
      :ended => (i > formula or is_plural or is_sequence) and not ended_uses.has(i)
      :new => true
    }
  })

  if chained.any(i => symbol != i) {
    heads = chained.map(i => head_at(sentence, i))
    return Entry { heads, start: run.from, rest, chain }
  }

  head = head_at(sentence, try symbol)
  if not ended_uses.is_empty() { return Entry { heads: [head], start: run.from, rest, chain } }
  Entry { heads: [head], start: run.from, rest: head.to }
}

// "Choose C > m, D > n" brings in the symbols that it would with a list, but doesn't build C from
// n.
fn parts_entries(
  sentence: Sentence,
  before: Chain,
  list: Side,
  is_in_force: fn(Int) -> Bool,
) -> Bool {
  not before.candidates().is_empty()
    and (sentence.names_in(before.run) + list.symbols).all(
      i => is_in_force(i) == (i == list.run.from)
    )
}

// Passes over words such as "a small real number", to where a formula may start.
pub fn after_description(sentence: Sentence, from: Int) -> Int {
  sentence.seek(from, i => sentence.kind(i) != :word or barriers.has(sentence.word(i)))
}

// Whether `run` starts as "the real roots of f" does, and not as "one of the roots" or "a root".
pub fn is_plural_phrase(sentence: Sentence, run: Run) -> Bool {
  for i in sentence.seek(run.from, at => not determiners.has(sentence.word(at)))..run.to {
    word = sentence.word(i)
    if sentence.text(i) is "," | "and" and adjectives.has(sentence.word(i + 1)) { continue }
    is_over = sentence.kind(i) == :punctuation or barriers.has(word) or determiners.has(word)
    if is_over or word is "a" | "an" { return false }
    if grammar.is_plural(word) { return true }
  }

  false
}

// Each entry reaches as far as the next, and the last as far as `end`.
fn describe(sentence: Sentence, entries: [Entry], end: Int) -> List<Item> {
  var items = List<Item>(), to = end
  for entry in reverse entries {
    rest = Run { from: entry.rest, to }
    is_bare = entry.chain is none and (rest.from >= rest.to or sentence.says(rest.from, ", …"))
    described_by = if is_bare { items.last()?.described_by else rest } else { rest }
    for head in reverse entry.heads {
      side = entry.chain?.sides.first_where(it => it.run.has(head.from))?.run else head
      beside = sentence.names_in(side).filter(i => not head.has(i))
      items.push(Item { head, own: Run { from: entry.start, to }, described_by, beside })
    }

    to = entry.start
  }

  items.reversed()
}

fn starts_condition(sentence: Sentence, i: Int) -> Bool {
  sentence.word(i) is "such" | "so" | "st" | "with" | "satisfying" | "where" | "for"
}

// Passes over a description such as "a finite ε-net", to the symbol that follows it.
pub fn find_symbol(sentence: Sentence, from: Int, to: Int) -> Int? {
  for i in from..to {
    next = sentence.word(i + 1)
    match sentence.kind(i) {
      :name => if not next.starts_with("-") and not plurals.has(next) {
        if counted_noun(sentence, i) is some(noun) {
          return if sentence.kind(noun + 1) == :name { noun + 1 } else { none }
        }

        return if is_operand(sentence, i) { none } else { i }
      }
      :word => if barriers.has(sentence.word(i)) { return none }
      :opener => if sentence.kind(i + 1) != :name { return none }
      :punctuation => if i == from or next.is_empty() { return none }
      else => return none
    }
  }

  none
}

// The "edges" of "there are k such edges" or "choose k edges", if k is at `i`.
fn counted_noun(sentence: Sentence, i: Int) -> Int? {
  if sentence.word(i - 1) is not "are" | "exist" | "choose" | "pick" | "take" | "select" | "fix" {
    return none
  }

  noun = sentence.seek(
    i + 1,
    at => sentence.word(at) != "such" and not adjectives.has(sentence.word(at)),
  )
  if grammar.is_plural(sentence.word(noun)) and not grammar.is_verb(sentence, noun) {
    noun
  } else {
    none
  }
}

// "Take n + 1 of them" and "let n → ∞" don't introduce n.
fn is_operand(sentence: Sentence, i: Int) -> Bool {
  match sentence.kind(i + 1) {
    :operator => sentence.text(i + 1) != "_"
    :name => sentence.is_glued(i + 1)
    else => sentence.text(i + 1) is "→" | "tend"
  }
}

// The next symbol of the list, just after a separator. After some words, as in "x between a and b",
// a symbol only counts if it plainly starts an item.
fn next_symbol(sentence: Sentence, run: Run, heads: [Run], is_wordy: Bool) -> Int? {
  symbol = try find_symbol(sentence, run.from, run.to)
  if heads.any(it => sentence.text(it.from) == sentence.text(symbol)) { return none }
  if sentence.kind(run.from) == :word { return symbol }

  follower = sentence.text(head_at(sentence, symbol).to)
  is_item = if is_wordy {
    follower is "be" | "a" | "an" | "the" | "=" | "∈" | "⊂" | "⊆" | ">" | "≥" | ":"
      or (follower == "arbitrarily" and follows_description(sentence, symbol))
      or starts_second_list(sentence, symbol)
  } else {
    follower is not "is" | "has" | "divides"
  }

  if is_item { symbol } else { none }
}

fn starts_second_list(sentence: Sentence, symbol: Int) -> Bool {
  follows_description(sentence, symbol) and sentence.word(plain_list(sentence, symbol).1) == "be"
}

// This tells the m of "x be real and m, n be odd" from the b of "d be the gcd of a and b, and p
// be".
fn follows_description(sentence: Sentence, symbol: Int) -> Bool {
  var before = symbol - 1
  while sentence.text(before) is "," | "and" | "or" | "nor" { before -= 1 }
  sentence.kind(before) is :word | :number and sentence.word(before - 1) is not "of" | "between"
}

pub fn head_at(sentence: Sentence, symbol: Int) -> Run {
  var to = sentence.after_index(symbol)
  if sentence.text(to) == "(" and sentence.is_glued(to) { to = sentence.after(to) }
  Run { from: symbol, to: min(to, sentence.size()) }
}

// The positions of the symbols in a list such as "m, n and k", and the position after it.
pub fn plain_list(sentence: Sentence, from: Int) -> (List<Int>, Int) {
  var symbols = List<Int>(), end = from, next = from
  while sentence.kind(next) == :name and not is_operand(sentence, next) {
    symbols.push(next)
    end = head_at(sentence, next).to
    next = clauses.after_separator(sentence, end)
  }

  (symbols, end)
}

// The terms of "x₁, x₂, …, xₙ" or "x₁ < … < xₙ", if they start at `symbol`.
pub fn dotted_terms(sentence: Sentence, symbol: Int) -> Run? {
  var to = head_at(sentence, symbol).to, has_dots = false
  while sentence.text(to) == "," or chains.is_inequality(sentence, to) {
    if sentence.text(to + 1) == "…" {
      (to, has_dots) = (to + 2, true)
    } else if sentence.stem(to + 1) == sentence.stem(symbol) and is_term(sentence, symbol) {
      to = head_at(sentence, to + 1).to
    } else {
      break
    }
  }

  if has_dots { Run { from: symbol, to } } else { none }
}

// Whether the symbol at `i` has a number or an index.
pub fn is_term(sentence: Sentence, i: Int) -> Bool {
  sentence.text(i + 1) == "_" or notation.is_term_of(sentence.text(i), sentence.stem(i))
}
