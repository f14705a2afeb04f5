// The proofs that this browser keeps.
import json { Json }
import ./reading/notes

pub data Saved { key id: Text, text: Text }
pub Saved is Json

pub data Shelf { proofs: List<Saved> = [], last_opened: Text = "" }
pub Shelf is Json

pub fn Shelf.find(self, id: Str) -> Saved? { @proofs.first_where(it => it.id == id) }

// A proof that another tab has deleted comes back if it's written in again.
pub fn Shelf.put(edit self, saved: Saved) {
  claim @proofs.has(saved)
  claim every other in old @proofs { other.id == saved.id or @proofs.has(other) }

  match @proofs.find_where(it => it.id == saved.id) {
    some(position) => @proofs[position] = saved
    none => @proofs.push(saved)
  }

  @last_opened = saved.id
}

// Joins what two tabs have made of the same shelf. It's none if both rewrote one proof.
pub fn merged(base: Shelf, ours: Shelf, theirs: Shelf) -> Shelf? {
  // Nothing that either tab wrote is lost, and nor is a proof that both still have.
  claim if result is some(shelf) {
    every saved in ours.proofs {
      shelf.proofs.has(saved) or (base.proofs.has(saved) and not theirs.proofs.has(saved))
    }
  }

  claim if result is some(shelf) {
    every saved in theirs.proofs { shelf.proofs.has(saved) or base.proofs.has(saved) }
  }

  kept = ours.proofs.filter(it => theirs.proofs.has(it) or not base.proofs.has(it))
    + theirs.proofs.filter(it => not ours.proofs.has(it) and not base.proofs.has(it))
  if Set.of(kept.map(it => it.id)).size < kept.size { return none }

  proofs =
    kept.sorted_by(saved => base.proofs.find_where(it => it.id == saved.id) else base.proofs.size)
  Shelf { proofs, last_opened: ours.last_opened }
}

const max_title_chars = 48

// A proof is known by its first line, unless that's a note.
pub fn title_of(text: Str) -> Text {
  var rest = text.trim_start()
  while notes.is_note(rest) { rest = (rest.cut('\n').1 else "").trim_start() }
  line = rest.cut('\n').0.trim_prefix("#").trim_prefix("%").trim()
  if line.is_empty() { return "Untitled proof" }
  if line.char_count() > max_title_chars { line.first_chars(max_title_chars) + "…" } else { line }
}

expect title_of("\n# On primes\nLet p be prime.") == "On primes"
expect title_of("") == "Untitled proof"
expect title_of("% scoped: arbitrary G\n% scoped: chosen z\nCall it z.") == "Call it z."
