// Turns a piece of the source into something to read, with ε ≤ δ in place of $\epsilon \le \delta$.
import ./latex
import ./notation { first_char, leading_letters }

const number_sets = notation.spellings("N ℕ Z ℤ Q ℚ R ℝ C ℂ")
const small_indices = notation.spellings("_n ₙ _m ₘ _k ₖ _i ᵢ _j ⱼ _0 ₀ _1 ₁ _2 ₂ _3 ₃")

pub fn readable(source: Str) -> Text {
  printed = latex.without_layout(source)
  var text = "", rest = printed[..]
  while first_char(rest) is some(char) {
    (shown, size) = if char == '\\' { read_command(rest) } else { ("{char}", char.utf8_size()) }
    if char != '$' { text += shown }
    rest = rest[size..]
  }

  for written, small in small_indices { text = text.replace(written, small) }
  text.words().list().join(" ")
}

// What the command at the start of `source` prints, and its size. An unknown one stays as it is.
fn read_command(source: Str) -> (Text, Int) {
  if notation.read_name(source) is some(name) {
    brace = name.late_brace() else return (name.full, name.size)
    return (name.full + source[name.size..brace], brace + 1)
  }

  command = leading_letters(source[1..])
  if command == "mathbb"
      and latex.read_opaque(source) is some((letter, size))
      and number_sets.get(letter) is some(sign) {
    return (sign, size)
  }

  if notation.sign_commands.get(command) is some(sign) { return (sign, command.size + 1) }
  if command is "left" | "right" { return ("", command.size + 1) }
  match source.get(1) else 0 {
    '(' | ')' | '[' | ']' => ("", 2)
    '{' | '}' => ("", 1)
    else => (`\`, 1)
  }
}

expect readable(`Let $\epsilon_0 \le  \frac{1}{2}$`) == `Let ε₀ ≤ \frac{1}{2}`
expect readable(`\(\left\{ x \in \mathbb{R} \right\}\)`) == `{ x ∈ ℝ }`
expect readable(`$n \in \mathbb N$`) == "n ∈ ℕ"
expect readable(`$\bar{z} \quad \vec{v_n}$`) == "z\u{304} v\u{20d7}ₙ"
