import ./span { Span }

// Text to put in place of a span.
pub data Edit { at: Span, text: Text }

spec fn end_of(edits: [Edit]) -> Int { edits.last()?.at.end else 0 }

// The text as far as the last edit: each untouched stretch, and then what replaces the span after
// it.
spec fn edited_part(text: [u8], edits: [Edit]) -> [u8] {
  last = edits.last() else return []
  earlier = edits[..edits.size - 1]
  edited_part(text, earlier)
    + (text.slice(end_of(earlier), last.at.start) else [])
    + last.text.bytes
}

// The edits have to be in order. Every byte outside them is kept.
pub fn apply(text: Str, edits: [Edit]) -> Text {
  claim result.bytes == edited_part(text.bytes, edits) + text.bytes[end_of(edits)..]

  var edited = "", done = 0
  for change in edits {
    edited += text[done..change.at.start]
    edited += change.text
    done = change.at.end
  }

  edited + text[done..]
}

expect apply("k + k", [Edit { at: Span { start: 4, end: 5 }, text: "ε" }]) == "k + ε"
