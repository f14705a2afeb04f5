// The example that README.md begins with is taken from that file, and tried on the page.
import test_tabs { css, open_tab }

const readme: Str = embed "../../README.md"

// The proof to paste, and that proof after the rename.
fn proofs() -> List<Text> {
  readme.split_text("```text\n")[1..].map(it => "{it.cut_text("\n```").0}")
}

fn quoted_warnings() -> List<Text> {
  readme.lines().filter_map(line => (try line.strip_prefix("> ")).replace("*", ""))
}

test "the example gets just the warnings that are quoted, and is renamed as shown" with test_tabs {
  [pasted, renamed] = proofs()[..] else panic("README.md shows two")
  tab = open_tab("/")
  tab.click("Your proofs")
  tab.click("New proof")
  tab.paste("Proof", pasted)
  expect tab.texts(css(".warnings button")) == quoted_warnings()
  expect tab.texts(css(".flagged")) == ["k", "C"]

  tab.press_in("Proof", "ctrl+home")
  for _ in 0..pasted.cut('C').0.size { tab.press("right") }
  tab.press("f2")
  tab.type("New name", "K")
  tab.press("enter")
  expect tab.value("Proof") == renamed
  tab.press("ctrl+z")
  expect tab.value("Proof") == pasted
}
