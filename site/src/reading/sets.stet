// The dummies of a set in braces, whose bar has to be told from those of an absolute value.
import ./drafts { Draft, dummy }
import ./sentences { Run, Sentence }

// Reads {x ∈ A : x > 0} and {2x : x ∈ A}.
pub fn read_set(sentence: Sentence, i: Int) -> List<Draft> {
  run = Run { from: i, to: sentence.after(i) }
  if sentence.kind(i - 1) is :standard | :closer and sentence.is_glued(i) { return [] }
  if sentence.text(i - 1) is "_" | "^" { return [] }
  bar = such_that(sentence, run) else return []

  // The y of {2y : |y| < 1} is the set's own, but the x of {2y : y < |x|} isn't.
  members = Run { from: i, to: bar }
  conditioned = sentence.names_in(Run { ..run, from: bar }).filter(at => {
    at == bar + 1
      or sentence.text(at - 1) is ":" | ","
      or (sentence.text(at - 1) is "|" | "∣" and sentence.is_named_in(members, at))
  })

  is_conjugate = sentence.tokens[i + 1].plain is some(plain)
    and conditioned.any(at => sentence.text(at) == plain.name)
  has_range = sentence.kind(i + 2) == :relation and (sentence.text(i + 2) != "∣" or bar == i + 2)
  if sentence.kind(i + 1) == :name and ((bar == i + 2 and not is_conjugate) or has_range) {
    return [dummy(sentence, i + 1, run, :always)]
  }

  conditioned.map(at => dummy(sentence, at, run, :unless_in_force))
}

// The colon or the bar that starts the condition of the set in these braces, if it's one.
fn such_that(sentence: Sentence, braces: Run) -> Int? {
  var from = braces.from + 1
  for to in sentence.outside_brackets(Run { ..braces, from }) {
    is_break = sentence.kind(to) is :relation | :punctuation or sentence.word(to) == "and"
    if to < braces.to - 1 and (not is_break or sentence.text(to) == "∣") { continue }
    if unpaired_bar(sentence, braces, Run { from, to }) is some(bar) { return bar }
    if sentence.text(to) == ":" { return to }
    from = to + 1
  }

  none
}

// The bar on one side of a relation that's no part of an absolute value.
fn unpaired_bar(sentence: Sentence, braces: Run, side: Run) -> Int? {
  for sign in ["∣", "|"] {
    bars = sentence.outside_brackets(side).filter(at => sentence.text(at) == sign)
    last = bars.last() else continue
    leads_to_symbol = sentence.kind(last + 1) == :name
    if bars.size % 2 == 0 {
      // The second sign of {d ∣ d ∣ n} is "divides".
      if sign == "∣" and (leads_to_symbol or sentence.kind(last + 1) == :number) { return bars[0] }
      continue
    }

    // It's the last bar of {t|x| | x ∈ A}, and the first of {x | 2|x| < 1}.
    starts_condition = leads_to_symbol
      and (sentence.text(last + 2) == "∈" or sentence.text(last - 1) == sign)
      and last + 2 == side.to
      and sentence.is_named_in(Run { ..side, to: last }, last + 1)
    members_return = sentence.names_in(Run { ..braces, to: bars[0] })
      .any(at => sentence.is_named_in(Run { ..braces, from: bars[0] }, at))
    return if members_return and not starts_condition { bars[0] } else { last }
  }

  none
}
