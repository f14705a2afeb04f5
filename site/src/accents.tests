// A letter under an accent is a symbol of its own, once it's introduced.
import ./answers { messages, renamed }
import ./rules/analysis { analyze }
import ./rules/renaming

const tilde = "\u{303}"
const both = `Fix $n$. Let $C = 3$. Let $\tilde{C} = n$. Then $\tilde C$ is independent of $n$.`

test "an accented letter has its own dependence" {
  expect messages(both)
    == ["C{tilde} is called independent of n, but it was built from n: C{tilde} ← n."]
}

test "the plain letter and the accented one are renamed apart" {
  expect renamed(both, "C", "B") == both.replace("C = 3", "B = 3")
  expect renamed(both, "C{tilde}", "D")
    == `Fix $n$. Let $C = 3$. Let $D = n$. Then $D$ is independent of $n$.`
  expect renamed(both, "C{tilde}", "C").ends_with("would capture the other.")
  expect renamed(both, "C", `\widetilde{C}`).ends_with("would capture the other.")
}

test "a conjugate is a use of the plain letter" {
  text = each(
    `Fix $z$. Then $z\bar{z} \ge 0$.`,
    `Fix $z$. Suppose $\bar z \in \mathbb R$. Consider $\overline{z}$, and $\hat{z}_0$.`,
    `Fix $u, z$. Write $u = z + \bar z$.`,
    `Fix $A$. Set $B = \{\bar z : z \in A\}$.`,
  )
  expect messages(text) == []
  expect renamed(text, "z", "w") == text.replace("z", "w")
}

test "a conjugate can't be captured, and needs its letter" {
  expect renamed(`Fix $u, z$. So $\bar z > 0$.`, "u", `\bar z`).starts_with("That would capture")
  expect renamed(`Fix $z, \bar w$. So $\bar z > 0$.`, "z", "w").starts_with("With that name")
  expect messages(`So $z \bar z > \hat\pi$.`) == ["z is never introduced. Try “Let z be …”."]
}

test "each phrase that names an accented letter introduces it, beside the plain one" {
  text = each(
    `Fix $x$. So $1 < 2@$, where $@ = x$.`,
    `There exist $x$ and $@$ with $x < @$.`,
    `For all $x, @$, we have $x < @$.`,
    `Suppose $x$ and $@$ are solutions.`,
    `Fix $x$. Lemma 1 gives a constant $@$.`,
    `Fix $x$. Define $f(@) = x \cdot@$.`,
  )
  expect renamed(text.replace("@", `\tilde x`), "x{tilde}", "y")
    == text.replace("t@", "t @").replace("@", "y")
}

test "an index may be inside the accent's braces, or after them" {
  text = `Fix $n$. Let $\vec{v_1}, \dots, \vec{v_n}$ be vectors. So $\vec{v}_2 = \vec v_n + \vec{v_{n-1}}$.`
  expect renamed(text, "v\u{20d7}", "w")
    == `Fix $n$. Let $w_1, \dots, w_n$ be vectors. So $w_2 = w_n + w_{n-1}$.`
  expect renamed(`Fix $z_1$. So $\bar{z}_1 = \bar{z_1} = \bar z_1$.`, "z₁", "w_2")
    == `Fix $w_2$. So $\bar{w}_2 = \bar{w_2} = \bar w_2$.`
}

test "a new name is fitted under an accent" {
  expect renamed(`Fix $\xi$. So $\bar\xi > 0$.`, "ξ", "w") == `Fix $w$. So $\bar w > 0$.`
  expect renamed(`Fix $z$. So $\bar z > 0$.`, "z", `\hat w`)
    == `Fix $\hat w$. So $\bar {\hat w} > 0$.`
}

test "an accented symbol is warned about as any other is" {
  expect messages(`Case 1. Pick $\tilde k$. Case 2. So $\tilde k > 0$.`)
    == ["k{tilde} was introduced in Case 1, which ended on line 1."]
  expect messages(`Let $f$ be a function. Fix $\tilde f$. So $\tilde f_1 > 0$.`)
    == ["f{tilde}₁ is never introduced. Try “Let f{tilde}₁ be …”."]
}

const escaped = `Fix $n$. Let $C = 3$. Case 1: $n > 0$. Let $\tilde C = n$. This ends the case. Then $\tilde C > C$.`

test "an accented symbol doesn't turn into the plain one when its case ends" {
  expect messages(escaped) == ["C{tilde} was introduced in Case 1, which ended on line 1."]
  expect renamed(escaped, "C", "B") == escaped.replace("C = 3", "B = 3").replace("> C", "> B")
  expect messages(`Case 1. Let $\bar z = 3$. This ends the case. Fix $z$. Then $z\bar z \ge 0$.`)
    == []
}

test "a numbered use ends with its accented letter, unless it has a plain symbol of its own" {
  ended = `Case 1. Let $\tilde C = 1$. This ends the case.`
  use = `So $@ > 0$.`.replace("@", each(`\tilde C_1`, `\tilde{C}_1`, `\tilde{C_1}`))
  expect messages("Fix $C$. {use}") == []
  expect messages("Fix $C$. {ended} {use}")
    == ["C{tilde}₁ is never introduced. Try “Let C{tilde}₁ be …”."]
  expect messages("{ended} Fix $C$. {use}") == []
  expect messages("Fix $C, C_1$. {ended} {use}") == []
  expect messages("Fix $C, C_1$. {ended.replace(" = 1$", "$ be a sequence")} {use}")
    == ["C{tilde}₁ was introduced in Case 1, which ended on line 1."]
}

test "no rename hands an ended symbol's use to the plain letter" {
  expect renamed(escaped, "C{tilde}", "D")
    == "That would capture the C{tilde} on line 1, which isn't this symbol."
}

test "wherever an accented symbol has ended, it warns as a primed one does" {
  home = each(
    "Case 1. Let $@ = 1$. Case 2.",
    "Suppose $C > 0$. Pick $@$. This is absurd.",
    "Lemma 1. There is a $@$. Proof.",
    "Lemma 1. Proof. Pick $@$. QED.",
    "Lemma 1. Proof. Pick $@$. QED. Lemma 2.",
    "For all $@$, we have $@ > 0$.",
  )
  use = each("So $@ > C$.", "So $@_1 > C$.", "Suppose $@$ is an integer.")
  text = "Let $C$ be a {each("real", "function")}. {home} {use}".replace("@", `\tilde C`)
  primed = text.replace(`\tilde C_1`, "D_1").replace(`\tilde C`, "D'")

  // "Suppose" may bring in a name that only a dummy or another lemma had.
  is_new = use.starts_with("Suppose") and (home.starts_with("For") or home.ends_with("Lemma 2."))
  expect messages(primed).size == if is_new { 0 } else { 1 }
  expect messages(text) == messages(primed).map(it => it.replace("′", "").replace("D", "C{tilde}"))
  expect renamed(text, "C", "B") == text.replace("$C", "$B").replace("> C", "> B")
}

type Accent = plain | tilde | hat | bar | vec
type Step = introduce(Accent, u8) | use(Accent, u8) | next_case
type Steps = List<Step> where it.size <= 20

table spellings(accent: Accent) -> List<Text> {
  :plain => ["x"]
  :tilde => [`\tilde x`, `\tilde{x}`, `\widetilde x`, `\widetilde{ x }`]
  :hat   => [`\hat x`, `\hat {x}`, `\widehat{x}`]
  :bar   => [`\bar x`, `\bar{x}`, `\overline x`, `\overline{x}`]
  :vec   => [`\vec x`, `\vec{x}`]
}

// A plain model. For each step with a letter, it gives the step that introduced what it means.
// The symbol of the step `renamed_away` keeps its uses, but no longer has its accent.
fn referents(steps: [Step], renamed_away: Int? = none) -> List<Int?> {
  var alive = List<(Accent, Int)>(), case_start: Int? = none, found = List<Int?>()

  // Each accent that was introduced, with each step whose symbol was then alive.
  var met = List<(Accent, Int)>()
  for i, step in steps {
    if step is :introduce(accent, _) {
      if renamed_away != i { met += alive.map(it => (accent, it.1)) }
      alive.push((accent, i))
    }

    match step {
      :introduce(accent, _) | :use(accent, _) => {
        var plain = alive.last_where(it => it.0 == :plain)?.1
        if plain is some(origin) and met.has((accent, origin)) { plain = none }
        found.push(alive.last_where(it => it.0 == accent)?.1 else plain)
      }
      :next_case => {
        alive.truncate(case_start else alive.size)
        case_start = alive.size
        found.push(none)
      }
    }
  }

  found
}

// The proof, with y for the symbol that the step `target` introduces.
fn written_out(steps: [Step], target: Int?) -> Text {
  meant = referents(steps)
  sentences = List.filled_by(steps.size, i => {
    (verb, accent, pick) = match steps[i] {
      :introduce(accent, pick) => ("Fix", accent, pick)
      :use(accent, pick) => ("Double", accent, pick)
      :next_case => return "Case 1."
    }

    var spelled = spellings(accent)[pick % spellings(accent).size]
    if target is some(origin) and meant[i] == origin {
      is_own_accent = steps[origin] is :introduce(own, _) and own == accent
      spelled = if is_own_accent { "y" } else { spelled.replace("x", "y") }
    }

    "{verb} ${spelled}$."
  })

  sentences.join(" ")
}

test "meanings and renames agree with a plain model of accents" (steps: Steps, pick: u8) {
  before = analyze(written_out(steps, none))
  expected = referents(steps)
  numbers = List.filled_by(steps.size, i => i)
  introducing = numbers.filter(i => steps[i] is :introduce(_, _))
  expect before.uses.map(use => use.meaning.map(id => introducing[id]))
    == numbers.filter(i => steps[i] != :next_case).map(i => expected[i])
  if introducing.is_empty() { return }

  id = pick % introducing.size
  if referents(steps, renamed_away: introducing[id]) == expected {
    expect renaming.rename(before, id, "y").text == written_out(steps, introducing[id])
  } else {
    expect renaming.rename(before, id, "y") fails :captures(_)
  }
}
