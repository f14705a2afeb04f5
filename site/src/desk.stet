// The proof that's being edited, the cursor in it, and all that follows from those.
import ./examples
import ./rules/analysis { analyze }
import ./rules/warnings { find_warnings }

pub var text: Text = examples.all[0]
pub live current = analyze(@text)
pub live found = find_warnings(@current)

// The cursor is an offset in bytes.
pub var cursor = opening_place(examples.all[0])
pub live cursor_line = @current.line_of(@cursor)

// A binding that was clicked stays selected until the cursor moves.
var picked: Int? = none
pub live selected: Int? = @picked else @current.symbol_at(@cursor)

// A proof opens where there's something to see: at its first warning, or else its last symbol.
fn opening_place(source: Str) -> Int {
  opened = analyze(source)
  if find_warnings(opened).first() is some(warning) { return warning.places[0].start }
  opened.uses.last()?.mention.at.start else source.size
}

pub fn write(new_text: Str) {
  @text = new_text
  @picked = none
}

pub fn pick(id: Int) { @picked = id }

// Follows the browser's caret.
pub fn follow(offset: Int) {
  if offset != @cursor { @picked = none }
  @cursor = offset
}

// Moves the browser's caret, and brings it into view.
pub fn go_to(offset: Int) {
  @picked = none
  @cursor = offset
  Window.place_caret("source", @text.first_bytes(offset))
  Window.focus("source")
  Window.scroll_into_view("line-{@cursor_line}")
}
