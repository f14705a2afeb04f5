// A stretch of the proof's text, in bytes. It includes `start` and stops just before `end`.
pub data Span { start: Int, end: Int }

// Past the end of any text. A scope that asks for this lasts as long as its block does.
pub const forever = 1 << 40

pub fn Span.has(self, offset: Int) -> Bool {
  claim result == (@start <= offset < @end)

  offset >= @start and offset < @end
}

// A cursor that sits just after a word is still on that word.
pub fn Span.touches(self, offset: Int) -> Bool { @start <= offset <= @end }

pub fn Span.overlaps(self, other: Span) -> Bool {
  claim result == any offset in [@start, other.start] { @has(offset) and other.has(offset) }

  max(@start, other.start) < min(@end, other.end)
}

pub fn Span.moved(self, distance: Int) -> Span {
  Span { start: @start + distance, end: @end + distance }
}
