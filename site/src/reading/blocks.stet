// Finds where each theorem, proof, case and supposition begins and ends.
import ../rules/scopes { Block, BlockKind }
import ../rules/span { Span, forever }
import ./cues { Closing, Named, Opening }
import ./numbering
import ./sentences { Sentence }
import ./statements { Statement }

// Blocks are in the order that they begin, outermost first. A stray ending is a sentence with
// nothing to end.
pub type Outline {
  pub readonly blocks: List<Block>,
  pub readonly stray_endings: List<Span>,
  // The statement that each proof's heading names, if it does, by where the proof starts.
  named: Map<Int, Statement>,
}

// Where the proof begins, if this place is in the statement of a theorem that has one. A proof that
// doesn't name the theorem only counts if no other block begins on the way to it.
pub fn Outline.statement_end(self, offset: Int) -> Int? {
  theorem = try @blocks.last_where(block => block.span.has(offset))
  if theorem.kind != :theorem { return none }
  next = try @blocks.first_where(block => block.span.start > offset)
  if next.kind == :argument and theorem.span.has(next.span.start) { return next.span.start }
  @blocks.first_where(
    it => it.proves == theorem.span.start and @named.has(it.span.start)
  )?.span.start
}

// A plain "Suppose" or "Claim" is tentative. It only makes a block if something later ends the
// supposition, or proves the claim.
type Open { opening: Opening, block: Block, is_tentative: Bool }

type Reader { named: Map<Int, Statement>, open: List<Open> = [], closed: List<Block> = [] }

// What a sentence ends, and the offset at which it does. "This completes the proof. ∎" ends one
// proof and not two, so that ∎ is only an echo.
type Ending { closing: Closing, at: Int, is_echo: Bool }

fn read_endings(all: [Sentence]) -> List<Ending?> {
  var found = List<Ending?>(), follows_proof = false
  for sentence in all {
    ending = cues.closing(sentence).map(((closing, at)) => {
      Ending { closing, at, is_echo: follows_proof and closing == :tombstone }
    })

    follows_proof = ending?.closing is some(:argument | :inner_claim)
    found.push(ending)
  }

  found
}

// Blocks that are never ended last until `end`.
pub fn read_outline(all: [Sentence], end: Int) -> Outline {
  endings = read_endings(all)
  var reader = Reader { named: statements.read_named(all) }, previous: Closing? = none
  var stray_endings = List<Span>()
  for i, sentence in all {
    if previous is not some(:case(_)) and reader.is_in_case() and cues.sums_up_cases(sentence) {
      _ = reader.close(:case(Named {}), sentence.span.start)
      previous = :case(Named {})
    }

    if previous is none and cues.turns_around(sentence) {
      _ = reader.close(:supposition, sentence.span.start)
    }

    openings = cues.openings(sentence)
    for opening in openings { reader.begin(opening, all[i..], endings[i..]) }

    follows_contradiction = previous == some(:contradiction) and openings.is_empty()
    previous = endings[i]?.closing
    ending = endings[i] else continue
    if ending.is_echo or (follows_contradiction and reader.is_refuted(ending.closing)) { continue }
    was_open = reader.close(ending.closing, ending.at)
    if not was_open and ending.closing is :case(_) | :supposition {
      stray_endings.push(sentence.span)
    }
  }

  reader.close_from(0, end)
  reader.closed.sort_by(block => (block.span.start, block.kind == :supposition))
  Outline { blocks: take reader.closed, stray_endings, named: take reader.named }
}

// Whether the contradiction just before this ending has already ended what it names.
fn Reader.is_refuted(self, closing: Closing) -> Bool {
  closing is :contradiction | :supposition or (closing is :case(_) and not @is_in_case())
}

table kind_of(opening: Opening) -> BlockKind {
  :theorem or :inner_claim              => :theorem
  :argument                             => :argument
  :case(_)                              => :case
  :supposition or :contrary_supposition => :supposition
}

// The block that a sentence opens, which so far has no end.
fn block_of(opening: Opening, sentence: Sentence) -> Block {
  (kind, span) = (kind_of(opening), Span { ..sentence.span, end: forever })
  if kind == :supposition { return Block { kind, title: "Supposition", span } }
  heading = sentence.heading else panic("every other block has a heading")
  Block {
    kind,
    title: heading.shown(sentence),
    number: heading.number,
    is_inductive_step: heading.is_inductive_step,
    span,
  }
}

// `rest` has the sentence that opens the block, and all those after it. `endings` has theirs.
fn Reader.begin(edit self, opening: Opening, rest: [Sentence], endings: [Ending?]) {
  sentence = rest[0]
  start = sentence.span.start
  var block = block_of(opening, sentence)
  match opening {
    :theorem => @close_from(0, start)
    :argument => {
      named = copy @named.get(start)
      block.proves = named?.start else @statement_in_hand()
      if block.proves is some(statement) { @confirm(statement) }
      if named is some(statement) {
        @return_to(statement, start, () => has_spare_ending(rest, endings))
      }
    }
    :case(series) => while @innermost(it => it.opening is :case(open) and series.ends(open))
        is some(depth) {
      @close_from(depth, start)
    }
    else => {}
  }

  // Inside a proof, a claim's block would take in the rest of that proof, so it waits for its own.
  is_proved_later = opening == :inner_claim
    and @open.all(it => it.opening != :argument)
    and @named.any((_, statement) => statement.start == start)
  is_tentative = opening is :supposition | :inner_claim and not is_proved_later
  @open.push(Open { opening, block, is_tentative })
}

// What a proof proves if its heading names nothing: the innermost statement that's open, or else
// what the proof that it's a part of does.
fn Reader.statement_in_hand(self) -> Int? {
  claim if result is some(start) {
    any open in @open {
      (open.block.kind == :theorem and open.block.span.start == start) or open.block.proves == start
    }
  }

  outer = (try @open.last_where(it => it.block.kind is :theorem | :argument)).block
  if outer.kind == :theorem { outer.span.start } else { outer.proves }
}

// The depth of the statement that starts there, unless it has ended.
fn Reader.depth_of(self, statement: Int) -> Int? {
  @open.find_where(it => it.block.span.start == statement)
}

// A claim makes a block once it has a proof.
fn Reader.confirm(edit self, statement: Int) {
  if @depth_of(statement) is some(depth) { @open[depth].is_tentative = false }
}

// Makes way for a proof that names `statement`, by ending what has come between the two.
fn Reader.return_to(edit self, statement: Statement, start: Int, has_spare: fn() -> Bool) {
  // A proof that's still open has only lost its ∎, unless there's one to spare further on. Then it
  // goes on around the new one, and so does all that's outside it.
  kept = match @open.find_last_where(it => it.opening == :argument) {
    some(outer) if statement.kind != "claim" and has_spare() => outer + 1
    else => 0
  }

  depth = @with_statement(@first_in_the_way(statement.start, kept) else return)

  // A claim that ends here makes a block, since its own proof may still come.
  for edit open in @open[depth..] {
    if open.opening == :inner_claim { open.is_tentative = false }
  }

  @close_from(depth, start)
}

// The least depth, from `from` on, of a statement or a proof that began after `statement`. A proof
// of that very statement isn't in the way, as long as the statement is open.
fn Reader.first_in_the_way(self, statement: Int, from: Int) -> Int? {
  is_open = @depth_of(statement) is not none
  from + try @open[from..].find_where(it => {
    it.block.span.start > statement
      and it.block.kind is :theorem | :argument
      and not (is_open and it.block.proves == statement)
  })
}

// Whether more proofs end than begin, before the next theorem.
fn has_spare_ending(rest: [Sentence], endings: [Ending?]) -> Bool {
  var depth = 0
  for i, sentence in rest {
    if sentence.heading?.opening is some(:theorem) { return false }
    if sentence.heading?.opening is some(:argument) { depth += 1 }
    some(Ending { closing, is_echo: false, .. }) = endings[i] else continue
    if closing is :argument | :tombstone or (closing == :inner_claim and depth > 1) { depth -= 1 }
    if depth < 0 { return true }
  }

  false
}

// A proof ends together with the statement that it proves, if that's just outside it. This is the
// depth from which to close the block at `depth`.
fn Reader.with_statement(self, depth: Int) -> Int {
  statement = @depth_of(@open[depth].block.proves else return depth) else return depth
  if @open[statement + 1..depth].all(it => it.is_tentative) { statement } else { depth }
}

// The depth of the innermost such block. The search stops at the edge of the current proof.
fn Reader.innermost(self, is_wanted: fn(Open) -> Bool) -> Int? {
  depth = try @open.find_last_where(it => is_wanted(it) or it.opening == :argument)
  if is_wanted(@open[depth]) { depth } else { none }
}

// Returns false if there was nothing of that kind to close.
fn Reader.close(edit self, closing: Closing, end: Int) -> Bool {
  depth = @closed_by(closing) else return false
  @open[depth].is_tentative = false
  @close_from(depth, end)
  true
}

fn Reader.is_in_case(self) -> Bool { @innermost(it => it.opening is :case(_)) is not none }

fn Reader.closed_by(self, closing: Closing) -> Int? {
  match closing {
    :case(named) => @case_called(named)
    :supposition => @in_this_case(it => it.block.kind == :supposition)
    :contradiction => @in_this_case(it => it.opening == :contrary_supposition)
      else @in_this_case(it => it.opening == :supposition)
    :inner_claim => @with_statement(try @open.find_last_where(it => @is_about_claim(it)))
    :argument | :tombstone => @with_statement(
      @innermost(it => it.opening == :argument) else return @open.find_where(_ => true)
    )
  }
}

// Whether a block is a claim, or a proof whose heading names one.
fn Reader.is_about_claim(self, open: Open) -> Bool {
  open.opening == :inner_claim
    or (open.opening == :argument and @named.get(open.block.span.start)?.kind == "claim")
}

// A case needs no heading, and may begin with just "Suppose". Nor does an inductive step.
fn Reader.case_called(self, named: Named) -> Int? {
  if not named.number.is_empty() {
    return @innermost(
      it => it.opening is :case(_) and numbering.is_cited_as(it.block.number, named.number)
    )
  }

  @innermost(it => it.opening is :case(series) and named.series == series)
    else @innermost(it => it.opening is :case(_))
    else @innermost(it => it.opening == :supposition)
}

// A contradiction inside a case refutes that case, and leaves the suppositions around it alone.
fn Reader.in_this_case(self, is_wanted: fn(Open) -> Bool) -> Int? {
  depth = try @innermost(it => is_wanted(it) or it.opening is :case(_))
  if is_wanted(@open[depth]) { depth } else { none }
}

fn Reader.close_from(edit self, depth: Int, end: Int) {
  for open in @open[depth..] {
    if open.is_tentative { continue }
    @closed.push(Block { ..open.block, span: Span { ..open.block.span, end } })
  }

  @open.truncate(depth)
}
