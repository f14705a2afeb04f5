// The little English grammar that phrases need. It goes by the look of a word, so it can be wrong.
import ./notation { word_set }
import ./sentences { Sentence }

const irregular_plurals = word_set("radii foci moduli maxima minima")
const false_plurals = word_set("always perhaps times whereas")

pub fn is_plural(word: Str) -> Bool {
  irregular_plurals.has(word)
    or (word.size > 3
      and word.ends_with("s")
      and not ["ss", "us", "is"].any(ending => word.ends_with(ending))
      and not false_plurals.has(word))
}

// A word stops at its apostrophe, so "isn't" is "isn".
const singular_verbs = word_set("""
  is isn was wasn has hasn does doesn depends remains stays becomes satisfies equals exceeds divides
  lies belongs contains tends converges grows varies vanishes exists
  """)

const other_verbs = word_set("""
  are aren were weren have haven had do don did didn depend remain stay become satisfy exceed lie
  belong contain tend converge grow vary vanish exist can cannot could may might must need shall
  should will won would
  """)

// Whether a verb starts at `i`. That of "D only depends on n" has two words.
pub fn is_verb(sentence: Sentence, i: Int) -> Bool {
  is_singular_verb(sentence, i)
    or other_verbs.has(sentence.word(i))
    or (sentence.word(i) is "only" | "neither" | "never" | "also"
      and sentence.word(i + 1) is "depends" | "depend")
}

pub fn is_singular_verb(sentence: Sentence, i: Int) -> Bool { singular_verbs.has(sentence.word(i)) }
