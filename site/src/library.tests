import test_tabs { BrowserTab, css, open_tab, role }
import ./steps { open_with }

with test_tabs

fn pick_from_menu(tab: BrowserTab, item: Str) {
  tab.click("Your proofs")
  tab.click(css("[role=menu] button", text: item))
}

test "each proof keeps its own text, through a reload" {
  tab = open_with("# First\nFix n.")
  pick_from_menu(tab, "New proof")
  expect tab.value("Proof") == "" and tab.is_disabled("Undo")
  tab.type("Proof", "Fix m.")
  tab.reload()
  expect tab.value("Proof") == "Fix m."
  pick_from_menu(tab, "First")
  expect tab.value("Proof") == "# First\nFix n."
}

test "an example never replaces your work, and opening it twice makes one copy" {
  tab = open_with("# Mine")
  for _ in 0..2 {
    pick_from_menu(tab, "Examples")
    tab.click(role(:menuitem, "The limit of a sum"))
  }

  tab.click("Your proofs")
  expect tab.texts(role(:menuitemradio)) == ["Mine", "The limit of a sum"]
}

test "deleting asks first, and the last proof leaves a blank one" {
  tab = open_with("# Mine")
  pick_from_menu(tab, "Delete this proof")
  tab.click("Cancel")
  expect tab.value("Proof") == "# Mine"
  pick_from_menu(tab, "Delete this proof")
  tab.click("Delete")
  tab.reload()
  expect tab.value("Proof") == ""
}

test "deleting a proof keeps the others" {
  tab = open_with("# First")
  for title in ["# Second", "# Third"] {
    pick_from_menu(tab, "New proof")
    tab.type("Proof", title)
  }

  pick_from_menu(tab, "Second")
  pick_from_menu(tab, "Delete this proof")
  tab.click("Delete")
  tab.reload()
  expect tab.value("Proof") == "# Third"
  tab.click("Your proofs")
  expect tab.texts(role(:menuitemradio)) == ["First", "Third"]
}

test "a file can be opened, and downloaded again" {
  tab = open_tab("/")
  tab.add_file("draft.tex", "text/plain", "% Draft\r\nHalve k.\r\n".bytes)
  tab.type("Open a file", "draft.tex")
  expect tab.texts(css(".warnings .place")) == ["Line 2"]
  tab.click("Download")
  expect tab.downloads().map(it => (it.name, it.text())) == [("Draft.txt", "% Draft\nHalve k.\n")]
}

test "a change in another tab closes a rename that it has made stale" {
  first = open_with("Fix n")
  first.press("f2")
  first.type("New name", "m")
  second = open_tab("/")
  second.type("Proof", "Fix k, n")
  expect first.count(role(:dialog)) == 0
  expect first.value("Proof") == "Fix k, n" and first.is_disabled("Undo")
}

test "two tabs can write different proofs at once" {
  (first, second) = (open_with("# One"), open_tab("/"))
  pick_from_menu(second, "New proof")
  second.type("Proof", "# Two")
  first.type("Proof", "# Uno")
  second.click("Your proofs")
  expect second.texts(role(:menuitemradio)) == ["Uno", "Two"]
}

test "work that couldn't be saved isn't left without asking" {
  tab = open_tab("/")
  tab.set_storage_full(true)
  tab.type("Proof", "Fix n.")
  pick_from_menu(tab, "New proof")
  tab.click("Cancel")
  expect tab.value("Proof") == "Fix n."
}

test "saving goes on once there's room again, and keeps what another tab saved meanwhile" {
  (first, second) = (open_with("# One"), open_tab("/"))
  pick_from_menu(second, "New proof")
  second.type("Proof", "# Two")
  first.set_storage_full(true)
  first.type("Proof", "# Un")
  first.set_storage_full(false)
  other = each("Two", "Dos")
  if other != "Two" { second.type("Proof", "# {other}") }
  expect first.value("Proof") == "# Un"

  first.type("Proof", "# Uno")
  expect first.value("Proof") == "# Uno" and not first.is_disabled("Undo")
  first.reload()
  first.click("Your proofs")
  expect first.texts(role(:menuitemradio)) == ["Uno", other]
}

type Errand = write_other | delete_other | add_another | write_same

test "whatever another tab does after a failed save, neither tab's work is lost" {
  set_time_limit(120s)
  (errand, expected): (Errand, Str) = each(
    (Errand.write_other, "Uno Dos"),
    (Errand.delete_other, "Uno"),
    (Errand.add_another, "Uno Two Dos"),
    (Errand.write_same, "Dos Two"),
  )
  (first, second) = (open_with("# One"), open_tab("/"))
  pick_from_menu(second, "New proof")
  second.type("Proof", "# Two")
  first.set_storage_full(true)
  first.type("Proof", "# Un")
  first.set_storage_full(false)

  match errand {
    :write_other => {}
    :delete_other => pick_from_menu(second, "Delete this proof")
    :add_another => pick_from_menu(second, "New proof")
    :write_same => pick_from_menu(second, "One")
  }

  if errand == :delete_other { second.click("Delete") } else { second.type("Proof", "# Dos") }
  for (text, is_full) in [("# U", true), ("# Uno", false)] {
    first.set_storage_full(is_full)
    first.type("Proof", text)
    expect first.value("Proof") == text
  }

  second.click("Your proofs")
  expect second.texts(role(:menuitemradio)).join(" ") == expected

  // Two texts of one proof can't both be saved, so that's the one time that leaving has to ask.
  pick_from_menu(first, "New proof")
  expect first.is_visible("Leave this proof?") == (errand == :write_same)
}

test "a file that isn't text is refused, and the open proof stays" {
  tab = open_with("Fix n.")
  tab.add_file("draft.txt", "text/plain", [70, 255, 254])
  tab.type("Open a file", "draft.txt")
  expect tab.is_visible("That file couldn't be read as text.") and tab.value("Proof") == "Fix n."
}
