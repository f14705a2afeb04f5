// The note that would settle a "Never introduced" warning.
import ../reading/notation
import ../reading/notes
import ../reading/sentences { Run }
import ./analysis { Analysis }
import ./placing
import ./scopes { Mention, Role }
import ./warnings { Warning }

// The name as a note would spell it, and the offset whose line that note goes above.
pub type Remedy { pub readonly spelling: Text, pub readonly offset: Int }

pub fn remedy_for(analysis: Analysis, warning: Warning) -> Remedy? {
  if warning.problem != :unknown { return none }
  use = try analysis.uses.first_where(it => it.mention.at == warning.places[0])
  mention = warnings.as_intended(analysis, use.mention)
  readings: List<Mention> = match analysis.notes.first_where(it => it.at.has(mention.at.start)) {
    some(note) => placing.at_each_place(note, mention)
    none => [mention]
  }

  if readings.any(it => analysis.scopes.meaning(it) is none and not would_settle(analysis, it)) {
    return none
  }

  Remedy { spelling: try spelling_of(mention, analysis.text), offset: mention.at.start }
}

// A note takes the first place on its line, which may be too late, in another theorem, or a lasting
// symbol's. Working that out is much quicker than reading the text again for each warning.
fn would_settle(analysis: Analysis, mention: Mention) -> Bool {
  (scopes, wanted) = (analysis.scopes, mention.place())
  line_start = start_of_line(analysis.text, wanted)
  first = analysis.sentences.partition_point(it => it.span.end <= line_start)
  for sentence in analysis.sentences[first..] {
    for i in sentence.names_in(Run { from: 0, to: sentence.size() }) {
      place = sentence.tokens[i].at.start
      if place > wanted { return false }
      if place < line_start or not placing.is_named_at(sentence, i, mention.name, scopes) {
        continue
      }

      is_free =
        (placing.namesake(sentence.mention(i), mention.name, scopes)?.role else :bound) == :bound
      return is_free and scopes.blocks_at(place).all(block => block.span.has(wanted))
    }
  }

  false
}

// The writer's own spelling, unless that's a small letter. The \vec{v of \vec{v_n} lacks its brace.
fn spelling_of(mention: Mention, text: Str) -> Text? {
  written = "{text[mention.at.start..mention.at.end]}"
  [written, written + "}", mention.name].first_where(spelling => {
    notation.read_name(spelling) is some(name)
      and (name.full, name.size) == (mention.name, spelling.size)
      and not spelling.has('\n')
  })
}

fn start_of_line(text: Str, offset: Int) -> Int {
  (text.bytes[..offset].find_last('\n') else -1) + 1
}

pub fn Remedy.note(self, role: Role) -> Text { "% {notes.marker} {role.name} {@spelling}" }

// The text with this note in it.
pub fn Remedy.apply(self, text: Str, role: Role) -> Text {
  start = start_of_line(text, @offset)
  text[..start] + @note(role) + "\n" + text[start..]
}
