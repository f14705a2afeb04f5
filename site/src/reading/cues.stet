// The phrases that open and close the parts of a proof, apart from their headings.
import ./grammar
import ./headings { Series }
import ./notation { word_set }
import ./sentences { Run, Sentence }

pub type Opening =
  | theorem
  | inner_claim
  | argument
  | case(Series)
  | supposition
  | contrary_supposition

// How an ending names its case, as "Case 2" and "the inductive step" do.
pub data Named { number: Text = "", series: Series? = none }

pub type Closing = case(Named) | supposition | contradiction | inner_claim | argument | tombstone

// What a sentence opens, outermost first. The plain "suppose" of "Case 1: suppose …" only gives
// that case's condition.
pub fn openings(sentence: Sentence) -> List<Opening> {
  match (sentence.heading?.opening, supposition(sentence)) {
    (some(headed), some(:contrary_supposition)) => [headed, :contrary_supposition]
    (some(opening), _) | (none, some(opening)) => [opening]
    (none, none) => []
  }
}

fn supposition(sentence: Sentence) -> Opening? {
  if not sentence.has(i => is_supposing(sentence, i)) { return none }
  is_contrary = sentence.has(i => {
    is_aim(sentence, i)
      or sentence.word(i) == "contrary"
      or (is_supposing(sentence, i) and sentence.word(i + 1) is "not" | "otherwise")
  })

  is_harmless = sentence.has(i => sentence.word(i) is "wlog" | "generality" or permits(sentence, i))
  if is_contrary { :contrary_supposition } else if is_harmless { none } else { :supposition }
}

// Whether `i` is at the "may" of "we may as well assume" or of "assume, as we may, that".
fn permits(sentence: Sentence, i: Int) -> Bool {
  if sentence.word(i) is not "may" | "can" { return false }
  verb = sentence.seek(
    i,
    at => is_supposing(sentence, at) or sentence.kind(at) is not :word | :punctuation,
  )
  is_supposing(sentence, verb) or (sentence.says(i - 2, "as we") and sentence.kind(i + 1) != :word)
}

pub fn is_supposing(sentence: Sentence, i: Int) -> Bool {
  sentence.word(i) is "suppose" | "assume" and sentence.word(i - 1) is not "not" | "cannot"
}

// In "for a contradiction", the contradiction is still to come.
fn is_aim(sentence: Sentence, i: Int) -> Bool {
  before = if sentence.word(i - 1) == "a" { i - 2 } else { i - 1 }
  sentence.word(i) == "contradiction"
    and (sentence.word(before) is "for" | "toward" | "towards" | "by" | "of" | "seeking"
      or sentence.word(before) is "seek" | "want" | "need"
      or sentence.word(before - 1) is "to" | "will" | "shall")
}

const ending_verbs = word_set("ends completes concludes finishes closes settles proves establishes")

const ending_objects = word_set("""
  the this our of in both all first second third last base inductive induction step case cases
  subcase direction proof claim lemma theorem proposition corollary supposition assumption
  """)

// What a sentence ends, and the offset at which it does. In "this is absurd, so x > 0", x > 0 is
// already outside.
pub fn closing(sentence: Sentence) -> (Closing, Int)? {
  (found, after) = try closing_words(sentence)
  sequel = sentence.seek(after, i => {
    sentence.text(i) is ";" | "so" | "hence" | "thus" | "therefore" | "whence"
      or (sentence.text(i) == "," and sentence.word(i + 1) is "and" | "but")
      or (i == after and sentence.word(i) is "and" | "but")
  })

  (found, sentence.tokens.get(sequel)?.at.start else sentence.span.end)
}

// What a sentence ends, and the position after the words that say so.
fn closing_words(sentence: Sentence) -> (Closing, Int)? {
  for i in 0..sentence.size() {
    is_ending =
      sentence.word(i - 1) is "this" | "that" | "which" and ending_verbs.has(sentence.word(i))
    if (is_ending or (i == 0 and sentence.word(i) == "end"))
        and ended(sentence, i + 1) is some(found) {
      return proof_ended_too(sentence, found.1) else found
    }
  }

  size = sentence.size()
  is_done = sentence.word(size - 1) is "done" | "complete" | "finished" | "settled" | "proved"
  if is_done and size <= 5 and sentence.word(size - 2) == "is" { return ended(sentence, 0) }
  if sentence.word(0) == "qed" { return (:tombstone, size) }

  refutation = sentence.seek(0, i => {
    sentence.word(i) is "contradicts" | "contradicting" | "absurd"
      or sentence.says(i - 2, "which is impossible")
      or (sentence.word(i) == "contradiction" and not is_aim(sentence, i))
  })

  if refutation < size { (:contradiction, refutation + 1) } else { none }
}

// Reads the "and completes the proof" that may follow "this ends the case".
fn proof_ended_too(sentence: Sentence, from: Int) -> (Closing, Int)? {
  (found, after) = try ended_too(sentence, from)
  if found is :argument | :inner_claim { (found, after) } else { none }
}

// What an "and" at `from` goes on to end.
fn ended_too(sentence: Sentence, from: Int) -> (Closing, Int)? {
  if not sentence.says(from, "and") and not sentence.says(from, ", and") { return none }
  object = sentence.seek(from, i => {
    sentence.text(i) is not "," | "and" | "so" | "hence" | "thus" | "therefore"
      and not ending_verbs.has(sentence.word(i))
  })

  (found, after) = try ended(sentence, object)
  is_subject = grammar.is_verb(sentence, after) or grammar.is_plural(sentence.word(after))
  if is_subject { none } else { (found, after) }
}

// What "this ends …" ends, and the position after that. "The proof of Case 1" is a case, and not
// the proof.
fn ended(sentence: Sentence, from: Int) -> (Closing, Int)? {
  stop = sentence.seek(from, at => not ending_objects.has(sentence.word(at)))
  to = after_described_case(sentence, stop) else stop
  after = if sentence.heading_number(to).is_empty() { to } else { to + 1 }
  var found: Closing? = none
  for i in from..to {
    match sentence.word(i) {
      "induction" => return (:case(Named { series: :induction }), after)
      "base" | "inductive" if sentence.word(i + 1) is "case" | "step" =>
        return (:case(Named { series: :induction }), after)
      "direction" => return (:case(Named { series: :direction }), after)
      "step" if is_counted_step(sentence, i) => return ended_too(sentence, after)
      "case" | "cases" | "subcase" | "step" =>
        return (:case(Named { number: sentence.heading_number(i + 1) }), after)
      "supposition" | "assumption" => found = :supposition
      "claim" => found = :inner_claim
      "proof" | "lemma" | "theorem" | "proposition" | "corollary" => found = :argument
      else => {}
    }
  }

  (try found, after)
}

// "Step 1" and "the first step" are no cases, though a bare "the step" may be the inductive one.
fn is_counted_step(sentence: Sentence, i: Int) -> Bool {
  sentence.word(i - 2) is "the" | "our"
    or sentence.word(i - 1) is "first" | "second" | "third" | "last"
    or sentence.kind(i + 1) is :tag | :heading_number | :number | :name | :standard
    or sentence.word(i + 1) is "one" | "two" | "three" | "four" | "five"
}

// The position after "the even case" or "the final step", if `i` is just after its "the". But "the
// proof in the general case" is still the proof.
fn after_described_case(sentence: Sentence, i: Int) -> Int? {
  noun = sentence.seek(i + 1, at => not sentence.word(at).starts_with("-"))
  is_described = sentence.word(i - 1) == "the"
    and sentence.word(i - 2) != "in"
    and sentence.kind(noun - 1) is :word | :standard
    and sentence.word(noun) is "case" | "step"
  if is_described { noun + 1 } else { none }
}

const concluding_words = word_set("""
  , we it can may have now then so thus hence therefore finally that
  conclude deduce infer follows see find get obtain shown proved seen
  """)

// "In either case, …" is already outside the last case, even after "we conclude that".
pub fn sums_up_cases(sentence: Sentence) -> Bool {
  lead_end = sentence.seek(0, i => not concluding_words.has(sentence.text(i)))
  sentence.has(i => {
    noun = if sentence.word(i + 2) is "three" | "four" | "five" | "these" { i + 3 } else { i + 2 }
    (i <= 2 or i == lead_end)
      and sentence.word(i) == "in"
      and sentence.word(i + 1) is "either" | "both" | "each" | "every" | "all"
      and sentence.word(noun) is "case" | "cases"
  })
}

// "Conversely, …" and "Suppose instead …" drop the supposition before them.
pub fn turns_around(sentence: Sentence) -> Bool {
  sentence.word(0) == "conversely"
    or sentence.has(
      i => is_supposing(sentence, i) and sentence.word(i + 1) is "instead" | "conversely"
    )
}
