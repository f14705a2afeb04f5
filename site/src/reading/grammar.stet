// The little English grammar that phrases need. It goes by the look of a word, so it can be wrong.
import ./notation { word_set }

const irregular_plurals = word_set("radii foci moduli maxima minima")
const false_plurals = word_set("always perhaps times whereas")

pub fn is_plural(word: Str) -> Bool {
  irregular_plurals.has(word)
    or (word.size > 3
      and word.ends_with("s")
      and not ["ss", "us", "is"].any(ending => word.ends_with(ending))
      and not false_plurals.has(word))
}
