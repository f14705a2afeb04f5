// Reads the list of symbols after a word such as "let", as in "an integer n and reals x, y > 0".
import ./clauses
import ./notation { word_set }
import ./sentences { Run, Sentence }

// `head` is a symbol with any arguments or index, and `own` has the words on both sides of it too.
// In "x, y ∈ A", x has nothing of its own to say, so it's `described_by` the "∈ A" of y.
pub data Item { head: Run, own: Run, described_by: Run }

// The condition is the "such that …" that the items share.
pub data Listing { items: List<Item>, condition: Run }

// None of these can stand between a word such as "choose" and the symbol that it introduces.
const barriers = word_set("""
  of in on to at by as for from with without over into between than that which where when if be is
  are was has have us we it this these there such and or case cases holds gives
  """)

const plurals = word_set("""
  integers reals numbers primes constants points elements sets functions vectors vertices sequences
  """)

const item_openers = word_set("a an some any another positive real distinct")

pub fn read_list(sentence: Sentence, run: Run) -> Listing {
  first = find_symbol(sentence, run.from, run.to) else return Listing { items: [], condition: run }
  var heads: List<Run> = [head_at(sentence, first)], starts: List<Int> = [run.from]
  var i = heads[0].to, is_wordy = false
  while i < run.to and not starts_condition(sentence, i) {
    if next_symbol(sentence, i, run.to, is_wordy) is some(symbol)
        and not heads.any(it => sentence.text(it.from) == sentence.text(symbol)) {
      head = head_at(sentence, symbol)
      starts.push(i)
      heads.push(head)
      (i, is_wordy) = (head.to, false)
    } else {
      is_wordy = is_wordy or sentence.word(i) is not "" | "in"
      i = sentence.after(i)
    }
  }

  end = min(i, run.to)
  Listing {
    items: describe(sentence, heads, starts + [end]),
    condition: Run { from: end, to: run.to },
  }
}

// Item number `i` lies between `edges[i]` and `edges[i + 1]`.
fn describe(sentence: Sentence, heads: [Run], edges: [Int]) -> List<Item> {
  var items = List<Item>()
  for i, head in reverse heads {
    rest = Run { from: head.to, to: edges[i + 1] }
    is_bare = rest.from >= rest.to or sentence.says(rest.from, ", …")
    described_by = if is_bare { items.last()?.described_by else rest } else { rest }
    items.push(Item { head, own: Run { from: edges[i], to: rest.to }, described_by })
  }

  items.reversed()
}

fn starts_condition(sentence: Sentence, i: Int) -> Bool {
  sentence.word(i) is "such" | "so" | "st" | "with" | "satisfying" | "where" | "for"
}

// Passes over a description such as "a finite ε-net", to the symbol that follows it.
pub fn find_symbol(sentence: Sentence, from: Int, to: Int) -> Int? {
  for i in from..to {
    next = sentence.word(i + 1)
    match sentence.kind(i) {
      :name => if not next.starts_with("-") and not plurals.has(next) {
        return if is_operand(sentence, i) { none } else { i }
      }
      :word => if barriers.has(sentence.word(i)) { return none }
      :opener => if sentence.kind(i + 1) != :name { return none }
      :punctuation => if i == from or next.is_empty() { return none }
      else => return none
    }
  }

  none
}

// "Take n + 1 of them" and "let n → ∞" don't introduce n.
fn is_operand(sentence: Sentence, i: Int) -> Bool {
  match sentence.kind(i + 1) {
    :operator => sentence.text(i + 1) != "_"
    :name => sentence.is_glued(i + 1)
    else => sentence.text(i + 1) is "→" | "tend"
  }
}

// The next symbol of the list, if a separator and one stand at `i`. After some words, as in
// "x between a and b", a symbol only counts if it plainly starts an item.
fn next_symbol(sentence: Sentence, i: Int, to: Int, is_wordy: Bool) -> Int? {
  from = clauses.after_separator(sentence, i)
  if from == i { return none }
  symbol = try find_symbol(sentence, from, to)
  follower = sentence.text(head_at(sentence, symbol).to)
  is_item = if sentence.kind(from) == :word {
    item_openers.has(sentence.word(from)) or plurals.has(sentence.word(from))
  } else if is_wordy {
    follower is "be" | "a" | "an" | "the" | "=" | "∈" | "⊂" | "⊆" | ">" | "≥" | ":"
  } else {
    follower is not "is" | "has" | "divides"
  }

  if is_item { symbol } else { none }
}

pub fn head_at(sentence: Sentence, symbol: Int) -> Run {
  var to = symbol + 1
  if sentence.text(to) == "_" { to = sentence.after(to + 1) }
  if sentence.text(to) == "(" and sentence.is_glued(to) { to = sentence.after(to) }
  Run { from: symbol, to: min(to, sentence.size()) }
}

// The positions of the symbols in a list such as "m, n and k", and the position after it.
pub fn plain_list(sentence: Sentence, from: Int) -> (List<Int>, Int) {
  var symbols = List<Int>(), end = from, next = from
  while sentence.kind(next) == :name and not is_operand(sentence, next) {
    symbols.push(next)
    end = head_at(sentence, next).to
    next = clauses.after_separator(sentence, end)
  }

  (symbols, end)
}

// The terms of "x₁, x₂, …, xₙ", if they start at `symbol`.
pub fn dotted_terms(sentence: Sentence, symbol: Int) -> Run? {
  var to = head_at(sentence, symbol).to, has_dots = false
  while sentence.text(to) == "," {
    if sentence.text(to + 1) == "…" {
      (to, has_dots) = (to + 2, true)
    } else if sentence.stem(to + 1) == sentence.stem(symbol) and is_term(sentence, symbol) {
      to = head_at(sentence, to + 1).to
    } else {
      break
    }
  }

  if has_dots { Run { from: symbol, to } } else { none }
}

// Whether the symbol at `i` has a number or an index.
pub fn is_term(sentence: Sentence, i: Int) -> Bool {
  sentence.text(i + 1) == "_" or notation.is_term_of(sentence.text(i), sentence.stem(i))
}
