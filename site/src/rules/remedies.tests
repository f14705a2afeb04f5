import ./analysis { analyze }

// What the Chosen button of each warning would make of a text.
fn offers(text: Str) -> List<Text> {
  found = analyze(text)
  warnings.find_warnings(found).filter_map(it => (try remedy_for(found, it)).apply(text, :chosen))
}

test "a note spells its name as the text does, wherever that can be read" {
  (formula, spelling) = each(
    (`$\delta$`, `\delta`),
    ("δ", "δ"),
    (`$x_{12}'$`, `x_{12}'`),
    (`$\mathcal F$`, `\mathcal F`),
    ("2ᵏ", "k"),
    (`$\frac n2$`, "n"),
    (`$\bar{z}$`, "z"),
    (`$\bar{z}_1$`, "z₁"),
    (`$\vec{v_1}$`, "v₁"),
  )
  noted = "Stop.\n% scoped: chosen {spelling}\n  Use {formula}."
  expect offers("Stop.\n  Use {formula}.") == [noted]
  expect warnings.find_warnings(analyze(noted)) == []
}

test "no other warning has a remedy" {
  text = each(
    "Case 1. Pick k. Case 2.\nUse k.",
    "Use k.\nPick k.",
    "Stop for all k.\nUse k.",
    "Use (H1).",
    "% scoped: chosen k\nStop.",
  )
  expect (warnings.find_warnings(analyze(text)).size, offers(text)) == (1, [])
}

test "there's none where the line names the symbol in another theorem first" {
  expect offers("Lemma 1. Fix n. Lemma 2. Use n.") == []
  expect offers("Lemma 1. Stop for all n. Lemma 2. Use n.") == []
  expect offers("Stop for all n. Lemma 2. Use n.").size == 1
}

test "a name after “from” has one just if its line names it in time" {
  text = "% scoped: chosen z from x\nThe limit of x is z."
  expect offers(text) == ["% scoped: chosen x\n{text}"]
  expect offers("% scoped: chosen z from x\nCall z the limit of x.") == []
  expect offers("% scoped: chosen z from x\nCall it z.") == []
  expect offers("% scoped: chosen z, w from x\nThen w < x < z.") == []
}

test "there's none where the accented letter would have ended beside the noted one" {
  expect offers(`Use $x$ for all $x$, $\sum_{\bar x} 1$. Proof. Use $\bar x$.`) == []
}
