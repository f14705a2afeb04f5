// The proof that's being edited, and all that follows from its text.
import ./examples
import ./rules/analysis { analyze }
import ./rules/warnings { find_warnings }

pub var text: Text = examples.all[0]

pub live current = analyze(@text)
pub live found = find_warnings(@current)

pub fn write(new_text: Str) { @text = new_text }
