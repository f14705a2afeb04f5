// The little English grammar that phrases need. It goes by the look of a word, so it can be wrong.
import ./notation { word_set }
import ./sentences { Sentence }

const irregular_plurals = word_set("radii foci moduli maxima minima")
const false_plurals = word_set("always perhaps times whereas")

pub fn is_plural(word: Str) -> Bool {
  irregular_plurals.has(word)
    or (word.size > 3
      and word.ends_with("s")
      and not ["ss", "us", "is"].any(ending => word.ends_with(ending))
      and not false_plurals.has(word))
}

// A word stops at its apostrophe, so "isn't" is "isn".
const singular_verbs = word_set("""
  is isn was wasn has hasn does doesn depends remains stays becomes satisfies equals exceeds divides
  lies belongs contains tends converges grows varies vanishes exists
  """)

const other_verbs = word_set("""
  are aren were weren have haven had do don did didn depend remain stay become satisfy exceed lie
  belong contain tend converge grow vary vanish exist can cannot could may might must need shall
  should will won would
  """)

// Whether any verb starts at `i`, which shows that a new statement has begun. That of "D only
// depends on n" has two words.
pub fn is_verb(sentence: Sentence, i: Int) -> Bool {
  is_singular_verb(sentence, i)
    or other_verbs.has(sentence.word(i))
    or (sentence.word(i) is "only" | "neither" | "never" | "also"
      and sentence.word(i + 1) is "depends" | "depend")
}

pub fn is_singular_verb(sentence: Sentence, i: Int) -> Bool { singular_verbs.has(sentence.word(i)) }

// Fewer verbs than those above can be a promise's own, as in "C is independent" and "C does not
// depend". A promise with none only describes its subject, as in "choose C > M independent of n".
const promising_verbs = word_set("is are does doesn do don depends")

pub fn is_promising_verb(sentence: Sentence, i: Int) -> Bool {
  promising_verbs.has(sentence.word(i))
}

// These start a promise about several values, as in "C and D are" or "C and D depend". A verb such
// as "can" or "had" is no sign of that, since it's the same for one.
const plural_promising_verbs = word_set("are do don depend")

pub fn is_plural_promising_verb(sentence: Sentence, i: Int) -> Bool {
  plural_promising_verbs.has(sentence.word(i))
}

// The words that deny what follows them, of which some are verbs too.
const negations = word_set("not doesn don isn cannot never neither nor")

pub fn is_negation(sentence: Sentence, i: Int) -> Bool { negations.has(sentence.word(i)) }
