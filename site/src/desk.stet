// The proof that's being edited, the cursor in it, and all that follows from those.
import extra/undo
import widgets/toasts
import ./library
import ./rules/analysis { analyze }
import ./rules/remedies { Remedy }
import ./rules/scopes { Role }
import ./rules/warnings { find_warnings }

pub var text: Text = library.resumed().text
pub live current = analyze(@text)
pub live found = find_warnings(@current)

// The cursor is an offset in bytes.
pub var cursor = opening_place(@text)
pub live cursor_line = @current.line_of(@cursor)

// A binding that was clicked stays selected until the cursor moves.
var picked: Int? = none
pub live selected: Int? = @picked else @current.symbol_at(@cursor)

// The symbol whose rename dialog is open.
pub var renaming: Int? = none

data Snapshot { text: Text, cursor: Int }

// Keys that are closer together than this are undone together.
const typing_pause = 1s

var history = undo.History<Snapshot>.new()
var last_typed: Moment? = none
pub live can_undo = @history.can_undo()
pub live can_redo = @history.can_redo()

// A proof opens where there's something to see: at its first warning, or else its last symbol.
pub fn opening_place(source: Str) -> Int {
  opened = analyze(source)
  if find_warnings(opened).first() is some(warning) { return warning.places[0].start }
  opened.uses.last()?.mention.at.start else source.size
}

// A binding's number means nothing in another text, so this drops those that are held.
fn show_text(new_text: Str) {
  @text = new_text
  @picked = none
  @renaming = none
  @last_typed = none
}

fn set_text(new_text: Str) {
  show_text(new_text)
  library.save(new_text)
}

// Takes a text that came from elsewhere, which Undo mustn't be able to overwrite.
pub fn load(new_text: Str) {
  show_text(new_text)
  @cursor = min(@cursor, new_text.size)
  @history.clear()
}

fn snapshot() -> Snapshot { Snapshot { text: @text, cursor: @cursor } }

pub fn write(new_text: Str) {
  now = Clock.now()
  is_same_burst = @last_typed is some(before) and now - before < typing_pause
  if not is_same_burst { @history.record(snapshot()) }
  set_text(new_text)
  @last_typed = now
}

fn restore(state: Snapshot) {
  set_text(state.text)
  go_to(state.cursor)
}

pub fn step_back() {
  var state = snapshot()
  if @history.undo(edit state) { restore(state) }
}

pub fn step_forward() {
  var state = snapshot()
  if @history.redo(edit state) { restore(state) }
}

pub fn start_renaming() {
  if @selected is some(id) and @current.binding(id).role != :assumed {
    @renaming = id
  } else {
    toasts.show("Put the cursor on a symbol to rename it.")
  }
}

pub fn stop_renaming() { @renaming = none }

pub fn finish_renaming(renamed: Str) {
  id = @renaming else return
  @history.record(snapshot())
  set_text(renamed)
  go_to(@current.binding(id).at.start)
}

// The cursor goes to the place that the note settles.
pub fn add_note(remedy: Remedy, role: Role) {
  noted = remedy.apply(@text, role)
  place = remedy.offset + noted.size - @text.size
  @history.record(snapshot())
  set_text(noted)
  go_to(place)
}

pub fn pick(id: Int) { @picked = id }

// Follows the browser's caret.
pub fn follow(offset: Int) {
  if offset != @cursor { @picked = none }
  @cursor = offset
}

// Moves the browser's caret, and brings it into view.
pub fn go_to(offset: Int) {
  @picked = none
  @cursor = offset
  Window.place_caret("source", @text.first_bytes(offset))
  Window.focus("source")
  Window.scroll_into_view("line-{@cursor_line}")
}
