import ../examples
import ./display
import ./sentences { read_sentences }

// Each note of a text, as its role, its names, its sources and the line that it's about.
fn read(text: Str) -> List<Text> {
  read_notes(text).map(note => {
    (names, sources) = (note.names.map(it => it.name), note.sources.map(it => it.name))
    about = text[note.line.start..note.line.end]
    if names.is_empty() {
      "unread"
    } else {
      "{note.role.name} {names.join(" ")} ({sources.join(" ")}) {about}"
    }
  })
}

test "names are written as in a formula, with or without dollar signs" {
  note = each(
    "% scoped: chosen δ, x₁ from f′, 𝒜",
    `% scoped: chosen \delta, x_1 from f', \mathcal{A}`,
    `% scoped: chosen $\delta$, $x_{1}$ from $f', \mathcal A$`,
    " \t%scoped:chosen  delta ,x1 from f’,𝒜 \r",
  )
  expect read("{note}\nGo.") == ["chosen δ x₁ (f′ 𝒜) Go."]
}

test "each name is found where it stands" {
  text = "Fix ε.\n" + `% scoped: arbitrary $\bar{z}_1$, ε from \alpha`
  note = read_notes(text)[0]
  expect (note.names + note.sources).map(it => "{text[it.at.start..it.at.end]}")
    == [`\bar{z}_1`, "ε", `\alpha`]
}

test "a note is about the next line that's neither blank nor a comment" {
  expect read(
    "A\n% scoped: arbitrary G\n \n % a remark\n% scoped: chosen z\nB\nC\n% scoped: chosen k\n"
  ) == ["arbitrary G () B", "chosen z () B", "chosen k () "]
}

test "no other comment is a note" {
  comment =
    each("% arbitrary G", "%% scoped: arbitrary G", "Go. % scoped: arbitrary G", "% not scoped: G")
  expect read("{comment}\nGo.") == []
}

test "a slip spoils the whole note" {
  words = each(
    "",
    "whatever",
    "defined z",
    "chosen",
    "chosen z,",
    "chosen z.",
    "chosen y z",
    "chosen y and z",
    "chosen v_n",
    "chosen total",
    "chosen from x",
    "chosen zfrom x",
    "chosen z from",
    "chosen z from x from y",
  )
  expect read("% scoped: {words}\nGo.") == ["unread"]
}

fn wording(text: Str) -> List<Text> {
  read_sentences(text).map(it => it.tokens.map(token => "{token.kind.name} {token.text}").join(" "))
}

const wrapped = [
  `Take a`,
  "",
  `Then ax`,
  `= 1 and \textbf{this is a`,
  `bold x} \[ y = 1.`,
  `\] So a`,
  `divides a `,
  `y.`,
].join("\n")

test "a note above any line changes no sentence" {
  for text in examples.all + [wrapped] {
    lines = text.split('\n').list().map(line => "{line}")
    for i in 0..lines.size {
      noted = (lines[..i] + [`% scoped: chosen \hat{z`] + lines[i..]).join("\n")
      expect (noted, wording(noted)) == (noted, wording(text))
    }
  }
}

expect display.readable("Let $T$ map\n% scoped: arbitrary V\n$V$ onto") == "Let T map V onto"
