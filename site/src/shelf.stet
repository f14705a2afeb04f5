// The proofs that this browser keeps.
import json { Json }

pub data Saved { key id: Text, text: Text }
pub Saved is Json

pub data Shelf { proofs: List<Saved> = [], last_opened: Text = "" }
pub Shelf is Json

pub fn Shelf.find(self, id: Str) -> Saved? { @proofs.first_where(it => it.id == id) }

// A proof that another tab has deleted comes back if it's written in again.
pub fn Shelf.put(edit self, saved: Saved) {
  claim @proofs.has(saved)
  claim every other in old @proofs { other.id == saved.id or @proofs.has(other) }

  match @proofs.find_where(it => it.id == saved.id) {
    some(position) => @proofs[position] = saved
    none => @proofs.push(saved)
  }

  @last_opened = saved.id
}

const max_title_chars = 48

// A proof is known by its first line.
pub fn title_of(text: Str) -> Text {
  line = text.trim_start().cut('\n').0.trim_prefix("#").trim_prefix("%").trim()
  if line.is_empty() { return "Untitled proof" }
  if line.char_count() > max_title_chars { line.first_chars(max_title_chars) + "…" } else { line }
}

expect title_of("\n# On primes\nLet p be prime.") == "On primes"
expect title_of("") == "Untitled proof"
