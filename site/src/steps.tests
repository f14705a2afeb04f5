// Steps that several of the page's tests share.
import test_tabs { BrowserTab, open_tab }

pub fn open_with(text: Str) -> BrowserTab {
  tab = open_tab("/")
  tab.type("Proof", "")
  tab.paste("Proof", text)
  tab
}

// Walks the caret to the end of a line with the keys, as a person would.
pub fn go_to_line(tab: BrowserTab, line: Int) {
  tab.press_in("Proof", "ctrl+home")
  for _ in 1..line { tab.press("down") }
  tab.press("end")
}
