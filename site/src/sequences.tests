// A sequence, and the terms of it that were introduced by themselves.
import ./answers { messages, renamed }
import ./rules/analysis { analyze }

const doubling = `Fix $n$. Set $x_0 = n$. Define $x_{k+1} = 2x_k$ for $k \ge 0$. Set $C = x_5$. Then $C$ is independent of $n$.`
const built = "C is called independent of n, but it was built from n:"

test "a recursive sequence is built from its starting term" {
  expect messages(doubling) == ["{built} C ← x ← x₀ ← n."]
  expect messages(doubling.replace("x_5", "x_0")) == ["{built} C ← x₀ ← n."]
}

test "a starting term is renamed with its sequence, and never apart from it" {
  text = each(doubling, doubling.replace("x_5", "x_0"))
  expect renamed(text, "x", "y") == text.replace("x_", "y_")
  expect renamed(text, "x₀", each("a", "y_0", "x_1"))
    == "x₀ is a starting term of the x of line 1, and can't be renamed apart from it."
}

test "a starting term may follow the recursion in its sentence" {
  link = each(" and", ", where", ", with", ", and set")
  text = "Fix n. Define x_\{k+1} = 2x_k{link} x_0 = n. Set C = x_5. So C is independent of n."
  expect messages(text) is [message] and message.starts_with(built)
  expect renamed(text, "x", "y") == text.replace("x_", "y_")
}

test "a rename neither gives a sequence a starting term nor takes one away" {
  gains = "With that name, a sequence would gain a starting term."
  expect renamed(`Set b = 1. Define x_{k+1} = 2x_k.`, "b", "x_0") == gains
  expect renamed(`Set y_0 = 1. Define x_{k+1} = 2x_k.`, "x", "y") == gains
  expect renamed(`Set x_0 = 1 and y_0 = 2. Define x_{k+1} = 2x_k.`, "x", "y")
    .ends_with("would capture the other.")
  expect renamed(`Set x_0 = 1. Case 1. Set x_{k+1} = x_k. Case 2. Set x_{k+1} = 2x_k.`, "x", "y")
    .ends_with("can't be renamed apart from it.")
}

test "a sequence starts from no term that's hidden, a dummy, or set in a later sentence" {
  text = each(
    `Set x_0 = 1. Set @_0 = 2. Define @_{k+1} = 2@_k.`,
    `Define @_{k+1} = 2@_k, whenever x_0 > 0 for all x_0.`,
    `Define @_{k+1} = 2@_k. Set x_0 = 1.`,
  )
  expect renamed(text.replace("@", "x"), "x", "y") == text.replace("@", "y")
}

test "the limit of a sequence isn't its starting term" {
  text = "Fix x_0. Let (x_n) be a sequence with x_n → x_0 and x_k > 0 for all k."
  expect renamed(text, "x₀", "p") == text.replace("x_0", "p")
}

test "a sequence that's defined from an accented one isn't recursive" {
  text = `Set $x_0 = 1$ and $\tilde x_k = k$. Set $x_k = 2\tilde x_k$.`
  expect renamed(text, "x₀", "p") == text.replace("x_0", "p")
}

expect renamed("Set x₀ = 1. Define xₖ₊₁ = 2xₖ.", "x", "y") == "Set y₀ = 1. Define yₖ₊₁ = 2yₖ."

test "terms that are listed with dots are one sequence" {
  terms = each("x_1, ..., x_n", "x_1, x_2, ..., x_n", "x_1, x_2, ...", "x_1, ..., x_5")
  text = "Fix n. Let {terms} be reals. Then x_1 < x_3."
  expect messages(text) == []
  expect renamed(text, "x", "y") == text.replace("x_", "y_")
}

test "“define a sequence by” and “define a function by” introduce their symbols" {
  expect messages(
    `Fix $n$. Define a sequence by $x_0 = n$ and $x_{k+1} = 2x_k$. Set $C = x_5$. Then $C$ is independent of $n$.`
  ) == ["{built} C ← x ← x₀ ← n."]
  expect messages(
    `Fix $n$. Define a function by $f(x) = nx$. Set $C = f(1)$. Then $C$ is independent of $n$.`
  ) == ["{built} C ← f ← n."]
}

// All that was read in a text, apart from where it stands.
fn reading(text: Str) -> List<Text> {
  found = analyze(text)
  List.filled_by(found.scopes.bindings.size, id => {
    symbol = found.binding(id)
    origins = found.origins_of(id).map(it => found.binding(it).name).join(" ")
    "{symbol.role.name} {symbol.name}, {symbol.is_family}, {found.uses_of(id).size}, from {origins}"
  }) + messages(text)
}

test "each wording of “define a sequence by” is read just as “define” is" {
  wording = each(
    "Define @ by",
    "Now define @ by setting",
    "Define @ by:",
    "Define @ recursively by",
    "Define @, inductively, by",
    "Define inductively @ by",
    "Recursively define @ by",
    "We inductively define @ by",
  ).replace("@", each("a sequence", "the sequence", "a function", "the function"))
  definition = each(
    `$x_0 = n$ and $x_{k+1} = 2x_k$`,
    `\[ x_0 = 1, \quad x_1 = n, \quad x_k = x_{k-1} + x_{k-2} \text{ for } k \ge 2 \]`,
    `x_{k+1} = 2x_k, where x_0 = n`,
    "x(t) = nt",
    "x_k = n + k, independent of n",
    "x_0 = y",
    "total = n",
  )
  text = "Fix n. @ {definition}. Set C = x_5. Then C is independent of n."
  expect reading(text.replace("@", wording)) == reading(text.replace("@", "Define"))
}

test "a sequence that's defined in words covers up no symbol that has ended" {
  expect messages("Case 1. Choose k. Case 2. Define a sequence by doubling k.")
    == ["k was introduced in Case 1, which ended on line 1."]
}

expect messages("Define a function by x ↦ 2x. Fix x.") == []

// How one of the first three terms is set before the sequence is defined.
type Start = unset | constant | from_n | from_n_in_ended_case

const recursions: List<Text> = [
  `Define $x_{k+1} = 2x_k$ for $k \ge 2$.`,
  `Set x_k = x_{k-1} + x_{k-2}.`,
  `Let $(x_k)$ be defined by $x_{k+1} = x_k^2$.`,
  `Let $x_{k+1}$ be the least prime above $x_k$.`,
  `Choose $x_{k+1} > x_k$.`,
  `Set $x_{k+1} = \overline{x_k}$.`,
  `Put $x_k = \sum_{j < k} x_j$.`,
]

test "dependence and renames agree with a plain model of a sequence" (
  first: (Start, Start, Start),
  recursion: u8?,
  pick: u8,
) {
  starts = [first.0, first.1, first.2, :unset]
  var opening = "Fix n."
  for i, start in starts {
    opening += match start {
      :unset => ""
      :constant => " Set x_{i} = 1."
      :from_n => " Set x_{i} = n."
      :from_n_in_ended_case => " Case 1. Set @_{i} = n. This ends the case."
    }
  }

  definition = if recursion is some(it) { recursions[it % recursions.size] } else { "Set x_k = k." }
  used = pick % starts.size
  ending = "Set C = x_{used}. Then C is independent of n."
  text = "{opening} {definition} {ending}".replace("@", "x")

  is_recursive = recursion is not none
  is_own_term = starts[used] is :constant | :from_n
  uses_n = if is_own_term { starts[used] == :from_n } else { is_recursive and starts.has(:from_n) }
  expect messages(text).map(it => it.starts_with(built)) == if uses_n { [true] } else { [] }

  parts = [(opening, is_recursive), (definition, true), (ending, is_recursive or not is_own_term)]
  expected = parts.map(((part, changes)) => if changes { part.replace("x_", "y_") } else { part })
  expect renamed(text, "x", "y") == expected.join(" ").replace("@", "x")
}
