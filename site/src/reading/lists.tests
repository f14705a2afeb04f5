import ./sentences

// The symbols listed after the sentence's first word, each with what describes it.
fn listed(text: Str) -> List<Text> {
  sentence = sentences.read_sentences(text)[0]
  run = Run { from: 1, to: clauses.clause_around(sentence, 0).to }
  read_list(sentence, run, _ => :new).items.map(item => {
    words = sentence.tokens[item.described_by.from..item.described_by.to].map(it => it.text)
    "{sentence.text(item.head.from)}:{words.join(" ")}"
  })
}

test "symbols share the description that follows them" {
  expect listed("Let x, y ∈ A and z ∈ B") == ["x:∈ A", "y:∈ A", "z:∈ B"]
  expect listed("Let n be an integer and p a prime") == ["n:be an integer", "p:a prime"]
  expect listed("Choose δ > 0 and an integer N such that N > 1/δ") == ["δ:> 0", "N:"]
}

test "symbols inside a description aren't items" {
  expect listed("Choose x between a and b") == ["x:between a and b"]
  expect listed("Set d = gcd(a, b)") == ["d:= gcd ( a , b )"]
  expect listed("Choose a finite ε-net S") == ["S:"]
  expect listed("Choose k points x, y") == ["x:", "y:"]
}

test "a list stops with its clause" {
  expect listed("Fix n, and choose k") == ["n:"]
  expect listed("Set C = 2 and note that D = 3") == ["C:= 2"]
}

test "some commands introduce nothing" {
  text =
    each("Let us bound x", "Take the square root of n", "Let n → ∞", "Take n + 1 of them", "Let")
  expect listed(text).is_empty()
}
