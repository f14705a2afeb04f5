// Finds where each theorem, proof, case and supposition begins and ends.
import ../rules/scopes { Block, BlockKind }
import ../rules/span { Span, forever }
import ./cues { Closing, Named, Opening }
import ./numbering
import ./sentences { Sentence }
import ./statements { Statement }

// Blocks are in the order that they begin, outermost first. A stray ending is a sentence with
// nothing to end.
pub type Outline {
  pub readonly blocks: List<Block>,
  pub readonly stray_endings: List<Span>,
  // The statement that each proof's heading names, if it does, by where the proof starts.
  named: Map<Int, Statement>,
}

// Where the proof begins, if this place is in the statement of a theorem that has one. A proof that
// doesn't name the theorem only counts if no other block begins on the way to it.
pub fn Outline.statement_end(self, offset: Int) -> Int? {
  theorem = try @blocks.last_where(block => block.span.has(offset))
  if theorem.kind != :theorem { return none }
  next = try @blocks.first_where(block => block.span.start > offset)
  if next.kind == :argument and theorem.span.has(next.span.start) { return next.span.start }
  @blocks.first_where(
    it => it.proves == theorem.span.start and @named.has(it.span.start)
  )?.span.start
}

// A plain "Suppose" or "Claim" is tentative. It only makes a block if something later ends the
// supposition, or proves the claim.
type Open { opening: Opening, block: Block, is_tentative: Bool }

type Reader { named: Map<Int, Statement>, open: List<Open> = [], closed: List<Block> = [] }

// Blocks that are never ended last until `end`.
pub fn read_outline(all: [Sentence], end: Int) -> Outline {
  var reader = Reader { named: statements.read_named(all) }, previous: Closing? = none
  var stray_endings = List<Span>()
  for number, sentence in all {
    if previous is not some(:case(_)) and reader.is_in_case() and cues.sums_up_cases(sentence) {
      _ = reader.close(:case(Named {}), sentence.span.start)
      previous = :case(Named {})
    }

    if previous is none and cues.turns_around(sentence) {
      _ = reader.close(:supposition, sentence.span.start)
    }

    openings = cues.openings(sentence)
    for opening in openings { reader.begin(opening, all[number..]) }

    closing = cues.closing(sentence)
    if closing is some((found, offset))
        and (not openings.is_empty() or not is_echo(previous, found, reader.is_in_case())) {
      was_open = reader.close(found, offset)
      if not was_open and found is :case(_) | :supposition { stray_endings.push(sentence.span) }
    }

    previous = closing?.0
  }

  reader.close_from(0, end)
  reader.closed.sort_by(block => (block.span.start, block.kind == :supposition))
  Outline { blocks: take reader.closed, stray_endings, named: take reader.named }
}

// "This completes the proof. ∎" ends one proof, and not two.
table is_echo(previous: Closing?, closing: Closing, is_in_case: Bool) -> Bool {
  some(:argument) or some(:inner_claim) | :tombstone                     | _     => true
  some(:contradiction)                  | :contradiction or :supposition | _     => true
  some(:contradiction)                  | :case(_)                       | false => true
  _                                     | _                              | _     => false
}

table kind_of(opening: Opening) -> BlockKind {
  :theorem or :inner_claim              => :theorem
  :argument                             => :argument
  :case(_)                              => :case
  :supposition or :contrary_supposition => :supposition
}

// The block that a sentence opens, which so far has no end.
fn block_of(opening: Opening, sentence: Sentence) -> Block {
  (kind, span) = (kind_of(opening), Span { ..sentence.span, end: forever })
  if kind == :supposition { return Block { kind, title: "Supposition", span } }
  heading = sentence.heading else panic("every other block has a heading")
  Block {
    kind,
    title: heading.shown(sentence),
    number: heading.number,
    is_inductive_step: heading.is_inductive_step,
    span,
  }
}

// `rest` has the sentence that opens the block, and all those after it.
fn Reader.begin(edit self, opening: Opening, rest: [Sentence]) {
  sentence = rest[0]
  start = sentence.span.start
  var block = block_of(opening, sentence)
  match opening {
    :theorem => @close_from(0, start)
    :argument => {
      named = copy @named.get(start)
      block.proves = named?.start else @statement_in_hand()
      if block.proves is some(statement) { @confirm(statement) }
      if named is some(statement) { @return_to(statement, rest) }
    }
    :case(series) => while @innermost(it => it.opening is :case(open) and series.ends(open))
        is some(depth) {
      @close_from(depth, start)
    }
    else => {}
  }

  // Inside a proof, a claim's block would take in the rest of that proof, so it waits for its own.
  is_proved_later = opening == :inner_claim
    and @open.all(it => it.opening != :argument)
    and @named.any((_, statement) => statement.start == start)
  is_tentative = opening is :supposition | :inner_claim and not is_proved_later
  @open.push(Open { opening, block, is_tentative })
}

// What a proof proves if its heading names nothing: the innermost statement that's open, or else
// what the proof that it's a part of does.
fn Reader.statement_in_hand(self) -> Int? {
  claim if result is some(start) {
    any open in @open {
      (open.block.kind == :theorem and open.block.span.start == start) or open.block.proves == start
    }
  }

  outer = (try @open.last_where(it => it.block.kind is :theorem | :argument)).block
  if outer.kind == :theorem { outer.span.start } else { outer.proves }
}

// The depth of the statement that starts there, unless it has ended.
fn Reader.depth_of(self, statement: Int) -> Int? {
  @open.find_where(it => it.block.span.start == statement)
}

// A claim makes a block once it has a proof.
fn Reader.confirm(edit self, statement: Int) {
  if @depth_of(statement) is some(depth) { @open[depth].is_tentative = false }
}

// Makes way for a proof that names `statement`, by ending what has come between the two. A claim
// that ends here makes a block, since its own proof may still come.
fn Reader.return_to(edit self, statement: Statement, rest: [Sentence]) {
  depth = @with_statement(@first_in_the_way(statement, rest) else return)
  for edit open in @open[depth..] {
    if open.opening == :inner_claim { open.is_tentative = false }
  }

  @close_from(depth, rest[0].span.start)
}

// The depth of the outermost statement or proof that began after `statement`, and has to end. A
// proof of that very statement goes on, as long as the statement is open.
fn Reader.first_in_the_way(self, statement: Statement, rest: [Sentence]) -> Int? {
  kept = @interrupted_blocks(statement, rest)
  is_open = @depth_of(statement.start) is not none
  kept + try @open[kept..].find_where(it => {
    it.block.span.start > statement.start
      and it.block.kind is :theorem | :argument
      and not (is_open and it.block.proves == statement.start)
  })
}

// How many of the open blocks go on around a proof of `statement`. A proof that's still open has
// only lost its ∎, unless there's one to spare further on.
fn Reader.interrupted_blocks(self, statement: Statement, rest: [Sentence]) -> Int {
  outer = @open.find_last_where(it => it.opening == :argument) else return 0
  if statement.kind != "claim" and has_spare_ending(rest) { outer + 1 } else { 0 }
}

// Whether more proofs end than begin, before the next theorem.
fn has_spare_ending(rest: [Sentence]) -> Bool {
  var depth = 0, previous: Closing? = none
  for sentence in rest {
    opening = sentence.heading?.opening
    if opening == some(:theorem) { return false }
    if opening == some(:argument) { depth += 1 }
    closing = cues.closing(sentence)?.0
    if closing is some(found)
        and (found is :argument | :tombstone or (found == :inner_claim and depth > 1))
        and not is_echo(previous, found, false) {
      depth -= 1
    }

    if depth < 0 { return true }
    previous = closing
  }

  false
}

// A proof ends together with the statement that it proves, if that's just outside it. This is the
// depth from which to close the block at `depth`.
fn Reader.with_statement(self, depth: Int) -> Int {
  statement = @depth_of(@open[depth].block.proves else return depth) else return depth
  if @open[statement + 1..depth].all(it => it.is_tentative) { statement } else { depth }
}

// The depth of the innermost such block. The search stops at the edge of the current proof.
fn Reader.innermost(self, is_wanted: fn(Open) -> Bool) -> Int? {
  depth = try @open.find_last_where(it => is_wanted(it) or it.opening == :argument)
  if is_wanted(@open[depth]) { depth } else { none }
}

// Returns false if there was nothing of that kind to close.
fn Reader.close(edit self, closing: Closing, end: Int) -> Bool {
  depth = @closed_by(closing) else return false
  @open[depth].is_tentative = false
  @close_from(depth, end)
  true
}

fn Reader.is_in_case(self) -> Bool { @innermost(it => it.opening is :case(_)) is not none }

fn Reader.closed_by(self, closing: Closing) -> Int? {
  match closing {
    :case(named) => @case_called(named)
    :supposition => @in_this_case(it => it.block.kind == :supposition)
    :contradiction => @in_this_case(it => it.opening == :contrary_supposition)
      else @in_this_case(it => it.opening == :supposition)
    :inner_claim => @with_statement(try @open.find_last_where(it => @is_about_claim(it)))
    :argument | :tombstone => @with_statement(
      @innermost(it => it.opening == :argument) else return @open.find_where(_ => true)
    )
  }
}

// Whether a block is a claim, or a proof whose heading names one.
fn Reader.is_about_claim(self, open: Open) -> Bool {
  open.opening == :inner_claim
    or (open.opening == :argument and @named.get(open.block.span.start)?.kind == "claim")
}

// A case needs no heading, and may begin with just "Suppose". Nor does an inductive step.
fn Reader.case_called(self, named: Named) -> Int? {
  if not named.number.is_empty() {
    return @innermost(
      it => it.opening is :case(_) and numbering.is_cited_as(it.block.number, named.number)
    )
  }

  @innermost(it => it.opening is :case(series) and named.series == series)
    else @innermost(it => it.opening is :case(_))
    else @innermost(it => it.opening == :supposition)
}

// A contradiction inside a case refutes that case, and leaves the suppositions around it alone.
fn Reader.in_this_case(self, is_wanted: fn(Open) -> Bool) -> Int? {
  depth = try @innermost(it => is_wanted(it) or it.opening is :case(_))
  if is_wanted(@open[depth]) { depth } else { none }
}

fn Reader.close_from(edit self, depth: Int, end: Int) {
  for open in @open[depth..] {
    if open.is_tentative { continue }
    @closed.push(Block { ..open.block, span: Span { ..open.block.span, end } })
  }

  @open.truncate(depth)
}
