// How mathematics is spelled. LaTeX, ASCII and Unicode spellings all come to one Unicode form, so
// that \epsilon_1 and ε₁ are the same symbol.
import ./accents { Plain }

// Reads a list of words with spaces between them.
pub fn word_set(words: Str) -> Set<Text> { Set.of(words.words().list().map(word => "{word}")) }

// Reads a list such as "alpha α beta β".
pub fn spellings(pairs: Str) -> Map<Text, Text> {
  var found = Map<Text, Text>()
  words = pairs.words().list()
  for pair in words.chunks(2) { found[pair[0]] = pair[1] }
  found
}

pub const letter_commands = spellings("""
  alpha α beta β gamma γ delta δ epsilon ε varepsilon ε zeta ζ eta η theta θ vartheta θ iota ι
  kappa κ lambda λ mu μ nu ν xi ξ pi π rho ρ sigma σ tau τ upsilon υ phi φ varphi φ chi χ psi ψ
  omega ω Gamma Γ Delta Δ Theta Θ Lambda Λ Xi Ξ Pi Π Sigma Σ Phi Φ Psi Ψ Omega Ω ell ℓ eps ε
  varkappa κ varrho ρ varpi ϖ varsigma ς Upsilon Υ
  """)

pub const sign_commands = spellings("""
  le ≤ leq ≤ leqslant ≤ ge ≥ geq ≥ geqslant ≥ lt < gt > ne ≠ neq ≠ in ∈ notin ∉ subset ⊂
  subseteq ⊆ supset ⊃ supseteq ⊇ equiv ≡ approx ≈ sim ∼ cong ≅ mid ∣ nmid ∤ to → rightarrow →
  mapsto ↦ implies ⇒ Rightarrow ⇒ Leftarrow ⇐ iff ⇔ coloneqq = colon : cdot · times × pm ±
  setminus \u{2216} circ ∘ sum ∑ prod ∏ bigcup ⋃ bigcap ⋂ int ∫ sqrt √ infty ∞ emptyset ∅ partial ∂
  forall ∀ exists ∃ dots … ldots … cdots … lfloor ⌊ rfloor ⌋ lceil ⌈ rceil ⌉ langle ⟨ rangle ⟩
  cup ∪ cap ∩
  """)

const subscript_digits = "₀₁₂₃₄₅₆₇₈₉".char_list()
const script_capitals = "𝒜ℬ𝒞𝒟ℰℱ𝒢ℋℐ𝒥𝒦ℒℳ𝒩𝒪𝒫𝒬ℛ𝒮𝒯𝒰𝒱𝒲𝒳𝒴𝒵".char_list()
pub const ascii_letters = ascii_set_where(c => c is 'a'..='z' | 'A'..='Z')
const ascii_digits = ascii_set("0123456789")
pub const spaces = ascii_set(" \t\r")

pub fn first_char(text: Str) -> Char? {
  var rest = text
  rest.next_char()
}

pub fn last_char(text: Str) -> Char? {
  var rest = text
  rest.next_back()
}

pub fn leading_letters(text: Str) -> Str { text[..text.bytes.skip(0, ascii_letters)] }

pub fn leading_digits(text: Str) -> Str { text[..text.bytes.skip(0, ascii_digits)] }

// A symbol's name is a letter, then perhaps a number, then perhaps primes. Its stem is the letter
// with any accent. Sizes are as written.
pub data Name { full: Text, size: Int, stem: Text, stem_size: Int, plain: Plain? = none }

// Reads the name that `text` starts with.
pub fn read_name(text: Str) -> Name? {
  (stem, stem_size) = read_letter(text) else return accents.read_accented(text)
  (suffix, suffix_size) = read_suffix(text[stem_size..])
  Name { full: stem + suffix, size: stem_size + suffix_size, stem, stem_size }
}

// Where the brace of \vec{v_n} closes, which is past the end of its name.
pub fn Name.late_brace(self) -> Int? {
  brace = try @plain?.brace
  if brace >= @size { brace } else { none }
}

// Reads any number and primes, and gives them with their written size.
pub fn read_suffix(text: Str) -> (Text, Int) {
  var (suffix, size) = read_subscript(text)
  while prime_size(text[size..]) is some(prime) {
    suffix += "′"
    size += prime
  }

  (suffix, size)
}

// Whether this is a numbered term of a sequence, as x₀ is of x.
pub fn is_term_of(name: Str, sequence: Str) -> Bool {
  claim result
    == (name.starts_with(sequence)
      and name.size > sequence.size
      and every char in name[sequence.size..].chars { '₀' <= char <= '₉' })

  number = name.strip_prefix(sequence) else return false
  not number.is_empty() and number.char_list().all(char => char is '₀'..='₉')
}

pub fn read_letter(text: Str) -> (Text, Int)? {
  if text.strip_prefix(`\`) is some(rest) {
    command = leading_letters(rest)
    if command == "mathcal" { return read_script_capital(text, rest[command.size..]) }
    return (try letter_commands.get(command), command.size + 1)
  }

  word = leading_letters(text)
  if letter_commands.get(word) is some(spelled) { return (spelled, word.size) }

  letter = try first_char(text)
  size = letter.utf8_size()
  match letter {
    'ϵ' => ("ε", size)
    'ϑ' => ("θ", size)
    'ϰ' => ("κ", size)
    '\u{b5}' => ("μ", size)
    'ϱ' => ("ρ", size)
    'ϕ' => ("φ", size)
    'a'..='z' | 'A'..='Z' | 'α'..='ω' | 'Α'..='Ω' | 'ϖ' | 'ℓ' => ("{letter}", size)
    _ if script_capitals.has(letter) => ("{letter}", size)
    else => none
  }
}

// Reads \mathcal{F} or \mathcal F. `rest` is what follows the command.
fn read_script_capital(text: Str, rest: Str) -> (Text, Int)? {
  argument = rest.trim_start_chars(spaces)
  (capital, size) = match argument.bytes {
    ['{', letter, '}', ..] => (letter, 3)
    [letter, ..] => (letter, 1)
    else => return none
  }

  ("{try script_capitals.get(Int(capital) - 'A')}", text.size - argument.size + size)
}

// Reads the 12 of x₁₂, x12, x_12 or x_{12}, and gives it in small digits, with its written size.
fn read_subscript(text: Str) -> (Text, Int) {
  for (open, close) in [(`_{`, "}"), ("_", ""), ("", "")] {
    rest = text.strip_prefix(open) else continue
    digits = leading_digits(rest)
    if not digits.is_empty() and rest[digits.size..].starts_with(close) {
      small = digits.bytes.map(digit => "{subscript_digits[digit - '0']}").join("")
      return (small, open.size + digits.size + close.size)
    }
  }

  var size = 0
  for char in text.chars {
    if char is not '₀'..='₉' { break }
    size += char.utf8_size()
  }

  (text[..size], size)
}

// The apostrophe of "n's divisors" isn't a prime.
fn prime_size(text: Str) -> Int? {
  mark = try first_char(text)
  if mark is not '\'' | '′' | '’' { return none }
  if leading_letters(text[mark.utf8_size()..]) == "s" { none } else { mark.utf8_size() }
}

const lowered = spellings("ₐ a ₑ e ₕ h ᵢ i ⱼ j ₖ k ₗ l ₘ m ₙ n ₒ o ₚ p ᵣ r ₛ s ₜ t ᵤ u ᵥ v ₓ x")

// A complement ᶜ, an interior ᵒ and a transpose ᵀ aren't symbols.
const raised = spellings("""
  ᵃ a ᵇ b ᵈ d ᵉ e ᶠ f ᵍ g ʰ h ⁱ i ʲ j ᵏ k ˡ l ᵐ m ⁿ n ᵖ p ʳ r ˢ s ᵗ t ᵘ u ᵛ v ʷ w ˣ x ʸ y ᶻ z
  ᴷ K ᴹ M ᴺ N
  """)

const small_letters = (lowered.keys() + raised.keys()).join("").char_list()

// A lowered or raised letter stands for a sign and then that letter, so aₙ is a_n.
pub fn small_letter(char: Char) -> (Text, Text)? {
  claim if result is some((sign, _)) { sign == "_" or sign == "^" }

  if lowered.get("{char}") is some(letter) { return ("_", letter) }
  ("^", try raised.get("{char}"))
}

// The small letter that stands for a sign and then this name, if there's one.
pub fn small_form(sign: Str, name: Str) -> Char? {
  claim if result is some(char) {
    small_letter(char) is some((found, letter)) and found == sign and letter == name
  }

  small_letters.first_where(char => {
    small_letter(char) is some((found, letter)) and found == sign and letter == name
  })
}

// Whether a character is a small letter, digit or sign at the height of this _ or ^.
pub fn is_small(char: Char, sign: Str) -> Bool {
  others = if sign == "_" { "₀₁₂₃₄₅₆₇₈₉₊₋₌₍₎" } else { "⁰¹²³⁴⁵⁶⁷⁸⁹⁺⁻⁼⁽⁾" }
  small_letter(char)?.0 == sign or others.contains("{char}")
}

// The size of the ordinal's ending that stands at `at`, as in 2ⁿᵈ or nᵗʰ.
pub fn ordinal_size(text: Str, at: Int) -> Int? {
  for (digit, ending) in [("1", "ˢᵗ"), ("2", "ⁿᵈ"), ("3", "ʳᵈ"), ("", "ᵗʰ")] {
    if text[..at].ends_with(digit) and text[at..].starts_with(ending) { return ending.size }
  }

  none
}
