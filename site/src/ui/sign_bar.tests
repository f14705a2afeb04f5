import test_tabs
import ../steps { open_with }

test "a sign replaces the selection, and typing goes on after it" with test_tabs {
  tab = open_with("Let ε = 1")
  for key in ["left", "left", "shift+left"] { tab.press(key) }
  tab.click("Insert ≤")
  tab.press("2")
  expect tab.value("Proof") == "Let ε ≤2 1"
}
