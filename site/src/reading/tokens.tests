fn names(text: Str) -> Text {
  tokenize(text, headings.starts_with_heading)
    .filter(token => token.kind == :name)
    .map(token => token.text)
    .join(" ")
}

fn stops(text: Str) -> Int {
  tokenize(text, headings.starts_with_heading).count(token => token.kind == :stop)
}

test "in a formula, every letter is a symbol" {
  expect names(`Then $2ab \le \epsilon_0 + \sin x$ holds.`) == "a b ε₀ x"
  expect names(`\(f \colon \mathbb{R} \to Y\) and \[ a_{n+1} \]`) == "f Y a n"
  expect names(`$$x \text{ is the gcd of } yz$$ as before`) == "x y z"
  expect names(`\begin{align*} wxyz \end{align*} then`) == "w x y z"
}

test "in prose, the article is told from the symbol" {
  expect names("Let a be a real number, and A a set.") == "a A"
  expect names("A prime p divides a, so a exceeds a continuous bound.") == "p a a"
  expect names("I claim that I is a (possibly empty) interval.") == "I"
  expect names("Neither a nor b exceeds a , so stop.") == "a b a"
  expect names("Take a $k$-cycle with a > 0.") == "k a"
}

test "in prose, short words are told from products" {
  expect names("So ax + by = 1, and ab is an integer by (H1).") == "a x b y a b"
  expect names("Then n² is > 0, 2an = abc, and the 2nd one is odd.") == "n a n a b c"
  expect names("The nth term of aₙ lies in an ε-net.") == "n a n ε"
}

test "names, abbreviations and asides hold no symbols" {
  expect names("By Hölder's inequality, i.e. Lemma 2, it doesn't. Q.E.D.") == ""
  expect names("It is one-to-one and well-defined.") == ""
  expect names("# On n\n% is k needed?\nFix m.") == "m"
}

test "a sentence ends at a period, a blank line or a line that starts another" {
  expect stops("Let x = 0.5, i.e. one half") == 0
  expect stops("Let x_1, ..., x_n be\nCauchy") == 0
  expect stops("Let x > 0\nLet y > 0\n\nso $$x = y.$$") == 3
}

test "an unclosed dollar sign spoils only its own paragraph" {
  expect names("So $x\n\nwhich ends it.") == "x"
}

const fragments: List<Text> = [
  "$",
  `\`,
  `\text{`,
  `\begin{`,
  `\mathcal{`,
  `\bar{`,
  `\hat `,
  `\label{`,
  `\item[`,
  `\paragraph{`,
  `\kern`,
  "]",
  "}",
  "(",
  ")",
  "a",
  "th",
  "ö",
  "ε",
  "_",
  "1",
  "'",
  ".",
  "-",
  " ",
  "\n",
  "#",
  "ₙ",
  "😀",
  "’",
]

test "tokens are in order and inside the text, whatever is typed" (picks: List<u8>, noise: Text) {
  text = picks.map(pick => fragments[pick % fragments.size]).join("") + noise
  var end = 0
  for token in tokenize(text, headings.starts_with_heading) {
    expect end <= token.at.start and text.slice(token.at.start, token.at.end) is not none
    end = token.at.end
  }
}
