// The editor is a textarea whose text is clear, over a colored copy of the same lines.
import browser
import ../desk
import ../layout/rows { Lifeline, Piece, Row }
import ./colors { hue_of }

// The browser counts in UTF-16 units, and the rest of the page in bytes.
fn caret_of(field: HTMLTextAreaElement) -> Int {
  units = if field.selection_direction == :backward {
    field.selection_start
  } else {
    field.selection_end
  }

  String.slice(field.value, 0, units).size
}

fn watch_caret(field: HTMLTextAreaElement) {
  field.on_input(_ => desk.follow(caret_of(field)))
  document.on_selectionchange(_ => if field.matches(":focus") { desk.follow(caret_of(field)) })
}

pub view Editor() {
  live sheet = rows.lay_out(desk.current, desk.found)

  <div class="scroller">
    <div class="paper" style.--lanes={max(@sheet.lane_count, 1)}>
      <div class="lines" aria-hidden="true">
        for i, row in @sheet.rows key i { <Line number={i + 1} row={row}/> }
      </div>
      <textarea
        id="source"
        aria-label="Proof"
        spellcheck="false"
        autocapitalize="off"
        placeholder="Let n be an integer. Case 1: n is even. Choose k such that n = 2k. …"
        value={desk.text}
        on.mount={watch_caret(element)}
        on.input={desk.write(value)}
      ></textarea>
    </div>
  </div>
}

view Line(number: Int, row: Row) {
  <div class="line" class.current={number == desk.cursor_line} id="line-{number}">
    <span class="line-number" class.warned={row.pieces.any(it => it.paint.is_flagged)}>
      {number}
    </span>
    for lifeline in row.lifelines key lifeline.lane { <LifelinePart part={lifeline}/> }
    for depth, band in row.bands key depth {
      <span
        class="band in-{band.kind.name}"
        class.first={band.is_first}
        class.last={band.is_last}
        style.--depth={depth}
      ></span>
    }
    <div class="writing">
      for i, piece in row.pieces key i { <Painted piece={piece}/> }
    </div>
  </div>
}

view LifelinePart(part: Lifeline) {
  <span
    class="lifeline"
    role="presentation"
    class.assumed={part.is_assumption}
    class.first={part.is_first}
    class.last={part.is_last}
    class.selected={desk.selected == part.id}
    on.click={desk.pick(part.id)}
    style.--hue={hue_of(part.id)}
    style.--lane={part.lane}
  >
    if part.is_first {
      <span class="birth">
        if not part.is_assumption { {part.name} }
      </span>
    }
  </span>
}

view Painted(piece: Piece) {
  <span
    class="ink-{piece.paint.ink.name}"
    class.known={piece.paint.symbol is not none}
    class.selected={piece.paint.symbol is some(id) and desk.selected == id}
    class.flagged={piece.paint.is_flagged}
    style.--hue={hue_of(piece.paint.symbol else 0)}
  >
    {piece.text}
  </span>
}
