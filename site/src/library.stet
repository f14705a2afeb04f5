// Saves the open proof as it's typed, and opens others.
import browser
import json
import page
import storage
import widgets/dialog
import widgets/toasts
import ./desk
import ./examples
import ./shelf { Saved, Shelf, merged, title_of }

const welcome = Saved { id: "welcome", text: examples.all[0] }

const storage_key = "proofs"

live slot = storage.slot(
  storage_key,
  Shelf { proofs: [welcome] },
  area: :unsent,
  on.outside_change: catch_up(),
)

// What storage held before the changes that couldn't be saved, if there are any.
var last_stored = Shelf {}

pub live proofs = @slot.value.proofs

pub var open_id: Text = resumed().id

// The proof to show when the page opens.
pub fn resumed() -> Saved {
  @slot.value.find(@slot.value.last_opened) else @proofs.first() else welcome
}

// Another tab may have written in the proof that's open here.
fn catch_up() {
  saved = @slot.value.find(@open_id) else return
  if saved.text != desk.text { desk.load(saved.text) }
}

pub fn save(text: Str) {
  saved = Saved { id: @open_id, text }
  change_shelf(it => it.put(saved))
}

// Once a save has failed and another tab has saved, the slot's `change` never succeeds again. So
// the two tabs' shelves are then joined here.
fn change_shelf(make_change: pure fn(edit Shelf)) {
  if not @slot.has_failed { @last_stored = @slot.value }
  @slot.change(it => make_change(edit it))
  if not @slot.has_failed { return }

  text = Storage.get(:unsent, storage_key) else return
  stored = json.try_decode<Shelf>(text) else return
  joined = merged(@last_stored, @slot.value, stored) else return
  @last_stored = stored
  @slot.set(joined)
  catch_up()
}

fn show(saved: Saved) {
  @open_id = saved.id
  desk.load(saved.text)
  save(saved.text)
  desk.go_to(desk.opening_place(saved.text))
}

pub action open(saved: Saved) {
  skip if running

  if saved.id == @open_id { return }
  if @slot.has_failed {
    detail = "This browser couldn't save it. To keep it, cancel and download it."
    if not await dialog.confirm("Leave this proof?", detail: detail, accept: "Leave") { return }
  }

  show(@slot.value.find(saved.id) else saved)
}

// Opens a text as a new proof, unless the shelf has that very text already.
pub fn open_text(text: Str) {
  open(@proofs.first_where(it => it.text == text) else Saved { id: page.uuid(), text })
}

pub action open_file(file: File) {
  queue if running

  // A textarea has only one kind of line break, and its caret has to agree with our offsets.
  match await Files.read_text(file) {
    some(text) => open_text(text.replace("\r\n", "\n").replace("\r", "\n"))
    none => toasts.show("That file couldn't be read as text.", kind: :error)
  }
}

pub fn download() {
  Files.download(File([desk.text], "{title_of(desk.text)}.txt"))
}

pub action ask_to_delete() {
  skip if running

  question = "Delete “{title_of(desk.text)}”?"
  if await dialog.confirm(question, accept: "Delete", is_destructive: true) { delete_open_proof() }
}

fn delete_open_proof() {
  id = copy @open_id
  change_shelf(it => it.proofs.retain(saved => saved.id != id))
  show(@proofs.last() else Saved { id: page.uuid(), text: "" })
}
