import test_tabs { wait }
import ./steps { open_with }

with test_tabs

test "a burst of typing is undone as one step" {
  tab = open_with("Fix n. ")
  wait(2s)
  for key in ["s", "o"] { tab.press(key) }
  tab.click("Undo")
  expect tab.value("Proof") == "Fix n. "
}

test "the keys undo a rename, and redo it" {
  tab = open_with("Fix n")
  tab.press("f2")
  tab.type("New name", "m")
  tab.press("enter")
  tab.press("ctrl+z")
  expect tab.value("Proof") == "Fix n"
  tab.press("ctrl+shift+z")
  expect tab.value("Proof") == "Fix m"
}
