// The note that would settle a "Never introduced" warning.
import ../reading/notation
import ../reading/notes
import ../reading/sentences { Run }
import ./analysis { Analysis, analyze }
import ./placing
import ./scopes { Mention, Role }
import ./warnings { Warning }

// The name as a note would spell it, and the offset whose line that note goes above.
pub type Remedy { pub readonly spelling: Text, pub readonly offset: Int }
  claim not @spelling.bytes.has('\n')

pub fn remedy_for(analysis: Analysis, warning: Warning) -> Remedy? {
  // A symbol that has ended is never waved through.
  claim if result is some(found) {
    warning.problem == :unknown and found.offset == warning.places[0].start
  }

  if warning.problem != :unknown { return none }
  use = try analysis.uses.first_where(it => it.mention.at == warning.places[0])
  mention = warnings.as_intended(analysis, use.mention)
  first = try first_place(analysis, mention)
  remedy = Remedy { spelling: try spelling_of(mention, analysis.text), offset: mention.at.start }

  // An earlier place may be another theorem's, say. That's rare enough to read the text again for.
  if first == remedy.offset or settles(remedy, analysis.text) { remedy } else { none }
}

// Where a note would put this name, unless that's too late for the mention.
fn first_place(analysis: Analysis, mention: Mention) -> Int? {
  line_start = start_of_line(analysis.text, mention.place())
  first = analysis.sentences.partition_point(it => it.span.end <= line_start)
  for sentence in analysis.sentences[first..] {
    for i in sentence.names_in(Run { from: 0, to: sentence.size() }) {
      place = sentence.tokens[i].at.start
      if place > mention.place() { return none }
      if place >= line_start and placing.is_named_at(sentence, i, mention.name, analysis.scopes) {
        return place
      }
    }
  }

  none
}

fn settles(remedy: Remedy, text: Str) -> Bool {
  noted = remedy.apply(text, :chosen)
  moved = remedy.offset + noted.size - text.size
  analyze(noted).uses.any(use => use.mention.at.start == moved and use.meaning is not none)
}

// The writer's own spelling, unless that's a small letter. The \vec{v of \vec{v_n} lacks its brace.
fn spelling_of(mention: Mention, text: Str) -> Text? {
  written = "{text[mention.at.start..mention.at.end]}"
  [written, written + "}", mention.name].first_where(spelling => {
    notation.read_name(spelling) is some(name)
      and (name.full, name.size) == (mention.name, spelling.size)
      and not spelling.has('\n')
  })
}

fn start_of_line(text: Str, offset: Int) -> Int {
  (text.bytes[..offset].find_last('\n') else -1) + 1
}

pub fn Remedy.note(self, role: Role) -> Text {
  claim notes.is_note(result) and not result.bytes.has('\n')

  "% {notes.marker} {role.name} {@spelling}"
}

// The text with this note in it.
pub fn Remedy.apply(self, text: Str, role: Role) -> Text {
  // One note line goes in directly above the offset's line, and every other byte is kept.
  claim any at in 0..=@offset {
    (at == 0 or text.bytes[at - 1] == '\n')
      and not text.bytes[at..@offset].has('\n')
      and result.bytes == text.bytes[..at] + @note(role).bytes + "\n".bytes + text.bytes[at..]
  }

  start = start_of_line(text, @offset)
  text[..start] + @note(role) + "\n" + text[start..]
}
