import test_tabs { BrowserTab, css, role }
import ../steps { go_to_line, open_with }

with test_tabs

const cases = "Fix n.\nCase 1. Pick k < n. Set m = 2k\nCase 2. Pick k."

// The cursor ends up just after the last k of the first case.
fn on_first_k() -> BrowserTab {
  tab = open_with(cases)
  go_to_line(tab, 2)
  tab
}

test "a rename changes one case's k, and can be undone" {
  tab = on_first_k()
  tab.press("f2")
  expect tab.texts(css(".extent"))
    == ["2 uses will change. One other k isn't this symbol, and stays."]
  tab.type("New name", "j")
  tab.press("enter")
  renamed = "Fix n.\nCase 1. Pick j < n. Set m = 2j\nCase 2. Pick k."
  expect tab.value("Proof") == renamed and tab.is_focused("Proof")
  expect tab.texts(css(".portrait")) == ["j"]

  tab.press("ctrl+z")
  expect tab.value("Proof") == cases
  tab.click("Redo")
  expect tab.value("Proof") == renamed
}

test "a capturing rename is refused, even with Enter" {
  tab = on_first_k()
  tab.click("Rename")
  tab.type("New name", "n")
  expect tab.has_text(css("dialog .alert"), "one would capture the other")
    and tab.is_disabled("Rename it")
  tab.press("enter")
  tab.click("Cancel")
  expect tab.value("Proof") == cases
}

test "a rename that's abandoned changes nothing, and isn't remembered" {
  tab = on_first_k()
  tab.click("Rename")
  tab.type("New name", "j")
  tab.press("escape")
  expect tab.value("Proof") == cases
  tab.click("Rename")
  expect tab.value("New name") == ""
}

test "F2 away from any symbol says what to do" {
  tab = open_with("Nothing yet.")
  tab.press_in("Proof", "f2")
  expect tab.is_visible("Put the cursor on a symbol to rename it.")
    and tab.count(role(:dialog)) == 0
}

test "a sequence is renamed with its starting term, which can't be renamed alone" {
  tab = open_with("Set x_0 = 1. Double x_0\nDefine x_\{k+1} = 2x_k. Double x_5")
  go_to_line(tab, 1)
  tab.press("f2")
  tab.type("New name", "b")
  expect tab.has_text(css("dialog .alert"), "can't be renamed apart")
    and tab.is_disabled("Rename it")
  tab.click("Cancel")

  go_to_line(tab, 2)
  expect tab.texts(css(".symbol-card .facts")).has("depends on x₀")
  tab.press("f2")
  expect tab.texts(css(".extent")) == ["5 uses will change."]
  tab.type("New name", "y")
  tab.press("enter")
  expect tab.value("Proof") == "Set y_0 = 1. Double y_0\nDefine y_\{k+1} = 2y_k. Double y_5"
}

const box = "In the statement and its proof"

// Opens the dialog from the symbol that follows the first `lead`. The text up to there is pasted
// last, which leaves the caret on it.
fn renaming_after(text: Str, lead: Str) -> BrowserTab {
  (start, some(rest)) = text.cut_text(lead) else panic("the text has it")
  tab = open_with(rest)
  tab.press_in("Proof", "ctrl+home")
  tab.paste("Proof", start + lead)
  tab.press("f2")
  tab
}

const bounded = """
  Theorem. There is a C independent of n such that 1/n ≤ C for all n.
  Proof. Fix n. Set C = 2n. Then 1/n ≤ C. ∎
  """

test "a theorem's constant is renamed in its proof too, as one step of undo" {
  tab = renaming_after(bounded, each("There is a ", "Set "))
  expect tab.is_checked(box) and tab.texts(css(".extent")) == ["4 uses will change."]
  tab.type("New name", "K")
  expect tab.has_text(css(".preview"), "There is a K") and tab.has_text(css(".preview"), "Set K")
  tab.press("enter")
  expect tab.value("Proof") == bounded.replace("C", "K")
  expect tab.is_visible("1 warning") and tab.screen().contains("K ← n")

  tab.press("ctrl+z")
  expect tab.value("Proof") == bounded
}

test "with the box unticked, one symbol is renamed, and the box is ticked again next time" {
  tab = renaming_after(bounded, "There is a ")
  tab.type("New name", "K")
  tab.click(box)
  expect tab.texts(css(".extent"))
    == ["2 uses will change. 2 other uses of C aren't this symbol, and stay."]
  expect tab.has_text(css(".preview"), "There is a K")
    and not tab.has_text(css(".preview"), "Set K")
  tab.click("Rename it")
  expect tab.value("Proof") == bounded.replace("a C", "a K").replace("C for", "K for")

  tab.press("ctrl+z")
  tab.press("f2")
  expect tab.value("Proof") == bounded and tab.is_checked(box)
}

test "another theorem's constant stays" {
  lemma = "Lemma. There is a C > 1.\nProof. Set C = 3. ∎"
  tab = renaming_after("Theorem. There is a C > 0.\nProof. Set C = 2. ∎\n{lemma}", "There is a ")
  expect tab.texts(css(".extent"))
    == ["2 uses will change. 2 other uses of C aren't this symbol, and stay."]
  tab.type("New name", "K")
  tab.press("enter")
  expect tab.value("Proof") == "Theorem. There is a K > 0.\nProof. Set K = 2. ∎\n{lemma}"
}

test "a name that's refused for the proof can still be given to the statement alone" {
  tab = renaming_after("Theorem. There is a C > 0.\nProof. Fix K. Set C = 2. ∎", "There is a ")
  tab.type("New name", "K")
  expect tab.has_text(css("dialog .alert"), "The K of line 2") and tab.is_disabled("Rename it")
  tab.click(box)
  expect not tab.is_disabled("Rename it")
}

test "a symbol that goes together with no other gets no box" {
  (text, lead, name) = each(
    ("Theorem. There is a C > 0.\nProof. Let C > 5. ∎", "There is a ", "C"),
    ("Theorem. There is a C > 0.\nProof. Let C > 5. ∎", "Let ", "C"),
    ("Theorem. There is a C > 0.\nProof. This is clear. ∎", "There is a ", "C"),
    (bounded, "independent of ", "n"),
    (bounded, "Fix ", "n"),
  )
  tab = renaming_after(text, lead)
  expect tab.texts(css("dialog h2")) == ["Rename {name}"] and not tab.is_visible(box)
}

test "the box takes in the proof that names the statement, and not the one just after it" {
  text = """
    Theorem 1. There is a @ independent of n such that 1/n ≤ @ for all n.
    Lemma 2. There is an absolute constant C > 1.
    Proof of Theorem 1. Fix n. Set @ = 2n. ∎
    Proof of Lemma 2. Set C = 2. ∎
    """
  tab = renaming_after(text.replace("@", "C"), "There is a ")
  expect tab.is_checked(box)
    and tab.texts(css(".extent"))
      == ["3 uses will change. 2 other uses of C aren't this symbol, and stay."]
  tab.type("New name", "K")
  tab.press("enter")
  expect tab.value("Proof") == text.replace("@", "K")
  expect tab.texts(css(".warnings button")) == [
    "Line 3 Not independent Theorem 1 promised that K is independent of n, but it was built from n: K ← n.",
  ]
}

test "the dialog says why a name from the symbol's own definition is refused" {
  tab = renaming_after("Set C = w + 5.", "Set ")
  tab.type("New name", "w")
  expect tab.has_text(css("dialog .alert"), "The definition of C uses w on line 1")
    and tab.is_disabled("Rename it")
  tab.type("New name", "K")
  tab.press("enter")
  expect tab.value("Proof") == "Set K = w + 5."
}
