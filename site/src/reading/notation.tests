test "each spelling of a name comes to the same symbol" {
  written = each("ε₁′", "ϵ_1'", `\epsilon_{1}'`, `\varepsilon1'`)
  name = read_name(written + " > 0") else panic("it's a name")
  expect (name.full, name.stem, name.size) == ("ε₁′", "ε", written.size)
}

expect read_name(each(`\mathcal{F}`, `\mathcal F`))?.full == "ℱ"
expect read_name("a_n")?.full == "a"
expect read_name(`a_{2n}`)?.full == "a"
expect read_name("n's divisors")?.full == "n"
expect read_name(each("", "2", `\frac`, `\`, `\mathcal{`, `\mathcal{1}`)) is none

test is_term_of {
  "x₀", "x"        => true
  "x₁₉", "x"       => true
  "x", "x"         => false
  "y₀", "x"        => false
  "x′", "x"        => false
  "x₀′", "x"       => false
  "x\u{303}₀", "x" => false
}
