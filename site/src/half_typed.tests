// Texts that stop making sense, as a proof does while it's being typed.

pub type Keys = List<u8> where it.size <= 200

const vocabulary = """
  Let|Choose|Set|Write|Suppose|If|Case|Case 1|Theorem.|Claim:|Proof.|∎|This ends the case|Conversely|
  a contradiction|for all|for some|there is|where|such that|with|and|since|is|be|a|the|that|so|as|
  independent of|depends only on|depends on|absolute constant|induction hypothesis|has|(H)|x|y|x_|f(|ε|
  aₙ|1|=|∈|→|↦|∑_|∫|dx|(|)|\{|}|,|:|;|.|...|$|\n|#|\\bar|\\hat\{x|\\vec\{y_x}|\\bar\{y}|x_0|<|
  x_\{k+1}|\\label\{|\\item[|]|\\paragraph\{|\\\\
  """.split_text("|")
  .map(word => if word == "\n" { "\n\n" } else { "{word.trim()}" })

pub fn any_words(keys: [u8], is_spaced: Bool = true) -> Text { picked(vocabulary, keys, is_spaced) }

// These come together too seldom among the other words.
const fragments: List<List<Text>> = [
  `$ \int \max \sum \frac _ ^ { } \{ ( ) [ | ∣ d d dx x y / + , : < ² \mathbf and`.words()
    .list()
    .map(it => "{it}"),
  "Case|Proof|of|Theorem|Claim|1|III|I|a|(v)|(|)|1)|•|-|:|.|.|∎|\n|and|This completes|Step|\\begin\{proof}|[|]|\\label\{k}|\\ref\{k}|%|Fix x".split_text(
    "|"
  ).map(it => "{it}"),
  "There are|Choose|Let|absolute|constants|be|x|y|x > y|1|<|,|and|(|)|...|a|for|independent of x|.".split_text(
    "|"
  ).map(it => "{it}"),
]

// A formula, a heading or a list, by `kind`. It follows the introduction of d.
pub fn any_fragment(keys: [u8], kind: u8, is_spaced: Bool) -> Text {
  "Fix d. " + picked(fragments[kind % fragments.size], keys.first_items(40), is_spaced)
}

fn picked(words: [Text], keys: [u8], is_spaced: Bool) -> Text {
  keys.map(pick => words[pick % words.size]).join(if is_spaced { " " } else { "" })
}
