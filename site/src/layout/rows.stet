// What the editor draws for each line: its colored text, its blocks and its lifelines.
import ../reading/clauses
import ../reading/cues
import ../reading/notes
import ../reading/tokens
import ../rules/analysis { Analysis }
import ../rules/scopes { BlockKind }
import ../rules/span { Span }
import ../rules/warnings { Warning }

pub type Ink = plain | dollar | aside | heading | keyword | symbol

pub data Paint { ink: Ink = :plain, symbol: Int? = none, is_flagged: Bool = false }

pub data Piece { text: Text, paint: Paint }

// One line's share of the shading behind a case or a supposition.
pub data Band { kind: BlockKind, is_first: Bool, is_last: Bool }

// One line's share of the line in the margin that runs as far as a binding is in force.
pub data Lifeline {
  id: Int,
  name: Text,
  is_assumption: Bool,
  lane: Int,
  is_first: Bool,
  is_last: Bool,
}

pub data Row { pieces: List<Piece>, bands: List<Band> = [], lifelines: List<Lifeline> = [] }

pub data Sheet { rows: List<Row>, lane_count: Int }

pub fn lay_out(analysis: Analysis, found: [Warning]) -> Sheet {
  paints = paint_bytes(analysis, found)
  var rows = List<Row>(), start = 0
  for line in analysis.text.split('\n') {
    rows.push(Row { pieces: cut_pieces(line, paints[start..start + line.size]) })
    start += line.size + 1
  }

  add_bands(edit rows, analysis)
  lane_count = add_lifelines(edit rows, analysis)
  Sheet { rows, lane_count }
}

fn paint_bytes(analysis: Analysis, found: [Warning]) -> List<Paint> {
  var paints = List.filled(analysis.text.size, Paint {})
  for offset, byte in analysis.text.bytes {
    if byte == '$' { paints[offset].ink = :dollar }
  }

  for sentence in analysis.sentences {
    if sentence.heading is some(heading) {
      fill(edit paints, sentence.span_of(heading.title), Paint { ink: :heading })
    }

    for i, token in sentence.tokens {
      if clauses.is_command(sentence, i) or cues.is_supposing(sentence, i) {
        fill(edit paints, token.at, Paint { ink: :keyword })
      }
    }
  }

  for note in analysis.notes { fill(edit paints, note.at, Paint { ink: :aside }) }

  for use in analysis.uses {
    fill(edit paints, use.mention.at, Paint { ink: :symbol, symbol: use.meaning })
  }

  for place in found.flat_map(warning => warning.places) {
    for offset in place.start..place.end { paints[offset].is_flagged = true }
  }

  paints
}

fn fill(edit paints: List<Paint>, span: Span, paint: Paint) {
  for offset in span.start..span.end { paints[offset] = paint }
}

fn cut_pieces(line: Str, paints: [Paint]) -> List<Piece> {
  if tokens.is_aside(line) and not notes.is_note(line) {
    return [Piece { text: line, paint: Paint { ink: :aside } }]
  }

  var pieces = List<Piece>(), start = 0
  for end in 1..=line.size {
    if end == line.size or paints[end] != paints[start] {
      pieces.push(Piece { text: line[start..end], paint: paints[start] })
      start = end
    }
  }

  pieces
}

fn add_bands(edit rows: List<Row>, analysis: Analysis) {
  for block in analysis.scopes.blocks {
    if block.kind is not :case | :supposition { continue }
    (first, last) = (analysis.line_of(block.span.start), analysis.last_line_of(block.span))
    for line in first..=last {
      rows[line - 1].bands.push(Band {
        kind: block.kind,
        is_first: line == first,
        is_last: line == last,
      })
    }
  }
}

// Puts each lifeline in the first lane that's free, and gives the number of lanes.
fn add_lifelines(edit rows: List<Row>, analysis: Analysis) -> Int {
  var busy_until = List<Int>()
  for id, binding in analysis.scopes.bindings {
    if binding.role == :bound { continue }
    (first, last) = analysis.lines_in_force(id)
    lane = busy_until.find_where(line => line < first) else busy_until.size
    if lane == busy_until.size { busy_until.push(last) } else { busy_until[lane] = last }

    (name, is_assumption) = (binding.name, binding.role == :assumed)
    for line in first..=last {
      (is_first, is_last) = (line == first, line == last)
      rows[line - 1].lifelines.push(Lifeline { id, name, is_assumption, lane, is_first, is_last })
    }
  }

  busy_until.size
}
