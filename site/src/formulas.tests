// Which letters of a sum, a maximum, a set, an integral or a derivative are uses of a symbol.
import ./answers { chains, renamed }

test "what a sum or a supremum is taken of is a use" {
  text = `Let $a$ be a sequence. Let $f$ be a function. Set $C = \sum_i a_i + \sup_x f(x)$. Then $C$ is independent of $a$. Also $C$ is independent of $f$.`
  expect chains(text) == ["C ← a.", "C ← f."]
  expect renamed(text, "a", "b") == text.replace("$a$", "$b$").replace("a_i", "b_i")
  expect renamed(text, "f", "g") == text.replace("$f$", "$g$").replace("f(x)", "g(x)")
}
