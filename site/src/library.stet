// Saves the open proof as it's typed, and opens others.
import browser
import page
import storage
import widgets/dialog
import widgets/toasts
import ./desk
import ./examples
import ./shelf { Saved, Shelf, title_of }

const welcome = Saved { id: "welcome", text: examples.all[0] }

live slot =
  storage.slot("proofs", Shelf { proofs: [welcome] }, area: :unsent, on.outside_change: catch_up())

pub live proofs = @slot.value.proofs

pub var open_id: Text = resumed().id

// The proof to show when the page opens.
pub fn resumed() -> Saved {
  @slot.value.find(@slot.value.last_opened) else @proofs.first() else welcome
}

// Another tab may have written in the proof that's open here.
fn catch_up() {
  saved = @slot.value.find(@open_id) else return
  if saved.text != desk.text { desk.load(saved.text) }
}

pub fn save(text: Str) {
  saved = Saved { id: @open_id, text }
  @slot.change(it => it.put(saved))
}

fn show(saved: Saved) {
  @open_id = saved.id
  desk.load(saved.text)
  save(saved.text)
  desk.go_to(desk.opening_place(saved.text))
}

pub action open(saved: Saved) {
  skip if running

  if saved.id == @open_id { return }
  if @slot.has_failed {
    detail = "This browser couldn't save it. To keep it, cancel and download it."
    if not await dialog.confirm("Leave this proof?", detail: detail, accept: "Leave") { return }
  }

  show(@slot.value.find(saved.id) else saved)
}

// Opens a text as a new proof, unless the shelf has that very text already.
pub fn open_text(text: Str) {
  open(@proofs.first_where(it => it.text == text) else Saved { id: page.uuid(), text })
}

pub action open_file(file: File) {
  queue if running

  // A textarea has only one kind of line break, and its caret has to agree with our offsets.
  match await Files.read_text(file) {
    some(text) => open_text(text.replace("\r\n", "\n").replace("\r", "\n"))
    none => toasts.show("That file couldn't be read as text.", kind: :error)
  }
}

pub fn download() {
  Files.download(File([desk.text], "{title_of(desk.text)}.txt"))
}

pub action ask_to_delete() {
  skip if running

  question = "Delete “{title_of(desk.text)}”?"
  if await dialog.confirm(question, accept: "Delete", is_destructive: true) { delete_open_proof() }
}

fn delete_open_proof() {
  id = copy @open_id
  @slot.change(it => it.proofs.retain(saved => saved.id != id))
  show(@proofs.last() else Saved { id: page.uuid(), text: "" })
}
