// Where each symbol and assumption is in force, and what a name means at each place.
import ../reading/accents { Plain }
import ../reading/notation
import ./span { Span, forever }

pub type BlockKind = theorem | argument | case | supposition

// A part of the proof that keeps what's introduced in it to itself.
pub data Block {
  kind: BlockKind,
  // This is only for showing, as "Case 2" or "Supposition". `number` is the 2, if there's one.
  title: Text,
  number: Text = "",
  is_inductive_step: Bool = false,
  span: Span,
  // If it's the proof of a theorem, lemma or claim, where that statement starts. This alone says
  // whose proof it is. The proof may lie inside the statement's block, or anywhere after it.
  proves: Int? = none,
}

// How something came into the proof. A bound symbol is a dummy, like the k of "for all k".
pub table Role | label: Str {
  arbitrary    | "arbitrary"
  chosen       | "chosen"
  defined      | "defined"
  bound        | "a dummy"
  assumed      | "assumed"
}

// A place where the text names a symbol or cites an assumption. The stem of a₁ or f′ is its letter.
pub data Mention {
  name: Text,
  at: Span,
  stem: Text,
  stem_at: Span,
  plain: Plain? = none,
  // A name in a note means what it would at this place, on the line that the note is about.
  meant_at: Int? = none,
}

pub fn Mention.new(name: Str, at: Span) -> Mention { Mention { name, at, stem: name, stem_at: at } }

pub fn Mention.place(self) -> Int { @meant_at else @at.start }

// The same place, read as if it had no accent.
pub fn Mention.without_accent(self) -> Mention {
  claim result.at == @at and result.plain is none and result.name == (@plain?.name else @name)

  plain = @plain else return self
  Mention { ..self, name: plain.name, stem: plain.stem, stem_at: plain.stem_at, plain: none }
}

// The sentence that defines a sequence from its own terms. An accented term may turn out to belong
// to another sequence.
pub data Recursion { sentence: Span, terms: List<Mention> }

// A symbol or an assumption.
pub data Binding {
  name: Text,
  role: Role,
  // Where it's introduced, and the phrase that does so.
  at: Span,
  phrase: Span,
  // Where it's in force. This starts before `at` in "n = 2k for some k".
  scope: Span,
  // Its other names, such as an assumption's tag, or the x₁ of "let x₁, …, xₙ be".
  aliases: List<Text> = [],
  // A sequence a also answers to a₁, and a function f to f′.
  is_family: Bool = false,
  // It comes from a "there is" or the like that's neither assumed nor denied.
  is_said_to_exist: Bool = false,
  // The symbols that its definition mentions.
  ingredients: List<Mention> = [],
  recursion: Recursion? = none,
  // Where a note names it, if that's what introduces it.
  note: Span? = none,
}

pub fn Binding.role_label(self) -> Text {
  if @note is none { "{@role.label}" } else { "{@role.label} by a note" }
}

pub fn Binding.is_called(self, name: Str) -> Bool { @name == name or @aliases.has(name) }

pub fn Binding.answers_to(self, mention: Mention) -> Bool {
  claim if @name == mention.name or @aliases.has(mention.name) {
    result
  } else {
    result == (@is_family and @name == mention.stem)
  }

  @is_called(mention.name) or (@is_family and @name == mention.stem)
}

// Whether this is the letter under a mention's accent.
fn Binding.is_under(self, mention: Mention) -> Bool {
  mention.plain is some(plain) and (@is_called(plain.name) or @is_called(plain.stem))
}

// Whether this is just the C of \tilde C₁, and not its C₁, its \tilde C or the whole of it.
fn Binding.is_only_letter_of(self, mention: Mention) -> Bool {
  mention.plain is some(plain)
    and @is_called(plain.stem)
    and not @is_called(plain.name)
    and not @answers_to(mention)
}

fn Binding.is_known_at(self, offset: Int) -> Bool { @scope.has(offset) or @at.start == offset }

// A binding is known by its position in `bindings`.
pub type Scopes { pub readonly blocks: List<Block>, pub readonly bindings: List<Binding> }
  // Whatever is introduced inside a block is in force nowhere outside it.
  claim every binding in @bindings {
    every block in @blocks {
      if block.span.has(binding.at.start) {
        block.span.start <= binding.scope.start and binding.scope.end <= block.span.end
      }
    }
  }

pub fn Scopes.new(take blocks: List<Block>) -> Scopes { Scopes { blocks, bindings: [] } }

// Cuts `wanted` down to what lies inside every block around `offset`.
fn confine(wanted: Span, offset: Int, blocks: [Block]) -> Span {
  claim every block in blocks {
    if block.span.has(offset) {
      block.span.start <= result.start and result.end <= block.span.end
    }
  }

  claim wanted.start <= result.start and result.end <= wanted.end

  // Nothing but the edge of such a block cuts it short.
  claim result.start == wanted.start
    or any block in blocks { block.span.has(offset) and block.span.start == result.start }
  claim result.end == wanted.end
    or any block in blocks { block.span.has(offset) and block.span.end == result.end }

  var scope = wanted
  for block in blocks {
    if block.span.has(offset) {
      scope = Span {
        start: max(scope.start, block.span.start),
        end: min(scope.end, block.span.end),
      }
    }
  }

  scope
}

// Adds a binding, which gets as much of the scope that it asks for as its blocks allow.
pub fn Scopes.introduce(edit self, take binding: Binding) {
  claim @blocks == old @blocks and @bindings.size == old @bindings.size + 1
  claim @bindings[..old @bindings.size] == old @bindings
  claim @bindings.last() is some(added) and added == Binding { ..binding, scope: added.scope }
  claim every offset: Int {
    @bindings[old @bindings.size].scope.has(offset)
      == (binding.scope.has(offset) and every block in @blocks {
        if block.span.has(binding.at.start) { block.span.has(offset) }
      })
  }

  scope = confine(binding.scope, binding.at.start, @blocks)
  @bindings.push(Binding { ..binding, scope })
}

// The binding that a mention stands for. Of several with its name, the newest hides the others.
// A family only answers for a member that has no binding of its own, and a plain letter for an
// accented one that has had none beside it, as z does for its conjugate.
pub fn Scopes.meaning(self, mention: Mention) -> Int? {
  spec offset = mention.place()
  claim if result is some(id) {
    0 <= id < @bindings.size
      and (@bindings[id].answers_to(mention) or @bindings[id].is_under(mention))
      and (@bindings[id].scope.has(offset) or @bindings[id].at.start == offset)
  }

  // No mention outside a case ever means something that was introduced inside it.
  claim if result is some(id) {
    every block in @blocks {
      if block.span.has(@bindings[id].at.start) { block.span.has(offset) }
    }
  }

  claim every id in 0..@bindings.size {
    if @bindings[id].scope.has(offset) and @bindings[id].answers_to(mention) {
      result is some(found)
        and @bindings[found].answers_to(mention)
        and (found >= id or @bindings[found].is_called(mention.name))
    }
  }

  // Whatever is in force keeps its name, unless something newer has that very name.
  claim every id in 0..@bindings.size {
    if @bindings[id].scope.has(offset) and @bindings[id].is_called(mention.name) {
      result is some(found) and found >= id and @bindings[found].is_called(mention.name)
    }
  }

  // A symbol that has ended is never taken for a plain letter that it was introduced beside.
  claim if result is some(id) and not @bindings[id].answers_to(mention) {
    every ended in @bindings {
      if ended.answers_to(mention) and ended.scope.end <= offset {
        not @bindings[id].scope.has(ended.at.start)
      }
    }
  }

  // Otherwise, an accent never puts a letter that's in force out of reach.
  claim every binding in @bindings {
    if mention.plain is some(plain) and binding.scope.has(offset) and binding.name == plain.name {
      result is not none or any ended in @bindings {
        ended.answers_to(mention) and ended.scope.end <= offset and any letter in @bindings {
          letter.is_called(plain.name)
            and letter.is_known_at(offset)
            and letter.scope.has(ended.at.start)
        }
      }
    }
  }

  // \tilde C₁ ends with \tilde C. It's never taken for a C that \tilde C was introduced beside, and
  // nor is it taken for any C while a \tilde C is in force.
  claim if result is some(id) and @bindings[id].is_only_letter_of(mention) {
    every accented in @bindings {
      if accented.is_called(mention.stem) {
        not accented.scope.has(offset)
          and not (accented.scope.end <= offset and @bindings[id].scope.has(accented.at.start))
      }
    }
  }

  // Otherwise, \tilde C₁ has a meaning while C is in force.
  claim every binding in @bindings {
    if mention.plain is some(plain) and binding.scope.has(offset) and binding.name == plain.stem {
      result is not none or any accented in @bindings {
        (accented.is_called(mention.stem) or accented.is_called(mention.name))
          and (accented.is_known_at(offset)
            or (accented.scope.end <= offset and any letter in @bindings {
              letter.is_under(mention)
                and letter.is_known_at(offset)
                and letter.scope.has(accented.at.start)
            }))
      }
    }
  }

  // Under an accent too, a letter means the newest symbol of its name.
  claim if result is some(id) and not @bindings[id].answers_to(mention) {
    mention.plain is some(plain) and every other, rival in @bindings {
      if rival.scope.has(offset) and rival.is_called(plain.name) {
        other <= id and @bindings[id].is_called(plain.name)
      }
    }
  }

  place = mention.place()
  if @newest(mention.name, place) is some(id) { return id }
  family = @bindings.find_last_where(it => it.is_known_at(place) and it.answers_to(mention))
  if family is not none { return family }

  plain = try mention.plain
  if @newest(plain.name, place) is some(id) {
    return if @has_ended_beside(mention, id) { none } else { id }
  }

  // \tilde f₁ is only a use of f where \tilde f would be.
  if @newest(mention.stem, place) is not none { return none }
  letter = try @newest(plain.stem, place)
  stem = Mention { ..Mention(mention.stem, mention.at), meant_at: mention.meant_at }
  if @has_ended_beside(mention, letter) or @has_ended_beside(stem, letter) { none } else { letter }
}

// Whether a mention names a symbol that was introduced while `letter` was in force, and has ended.
fn Scopes.has_ended_beside(self, mention: Mention, letter: Int) -> Bool {
  beside = @bindings[letter].scope
  @bindings.any(
    it => it.scope.end <= mention.place() and beside.has(it.at.start) and it.answers_to(mention)
  )
}

// Whether the very symbol that a mention names is in force, and not just the letter under its
// accent.
pub fn Scopes.has_in_force(self, mention: Mention) -> Bool {
  @meaning(mention) is some(id) and @bindings[id].answers_to(mention)
}

// Whether a mention names a symbol of its own passage whose case or supposition it's outside.
pub fn Scopes.has_outlived_case(self, mention: Mention) -> Bool {
  passage = @passage_at(mention.at.start)
  @bindings.any(symbol => {
    symbol.role != :bound
      and symbol.answers_to(mention)
      and @passage_at(symbol.at.start) == passage
      and @blocks_at(symbol.at.start)
        .any(block => block.kind is :case | :supposition and not block.span.has(mention.at.start))
  })
}

// The newest binding of exactly this name that's known at a place.
pub fn Scopes.newest(self, name: Str, offset: Int) -> Int? {
  @bindings.find_last_where(it => it.is_known_at(offset) and it.is_called(name))
}

// Whether a sequence's definition ties two of its own terms together.
spec fn Scopes.is_recursive(self, id: Int) -> Bool {
  @bindings.get(id) is some(sequence)
    and sequence.recursion is some(recursion)
    and recursion.terms.count(it => it.stem == sequence.name or @meaning(it) == id) >= 2
}

// Whether a sequence could start from this symbol, if no newer one had its name.
spec fn Binding.could_start(self, sequence: Binding) -> Bool {
  notation.is_term_of(@name, sequence.name)
    and @role != :bound
    and @scope.overlaps(sequence.scope)
    and sequence.recursion is some(recursion)
    and @at.start < recursion.sentence.end
}

// The terms that a recursive sequence starts from, such as the x₀ of x. Each was introduced by
// itself, and is in force by the end of the recursion's sentence.
pub fn Scopes.starting_terms(self, id: Int) -> List<Int> {
  claim every term in result {
    0 <= term < @bindings.size and @is_recursive(id) and @bindings[term].could_start(@bindings[id])
  }

  // None is missed, unless a newer one has its name, and no name is there twice.
  claim every other, term in @bindings {
    if @is_recursive(id) and term.could_start(@bindings[id]) {
      any found in result { found >= other and @bindings[found].name == term.name }
    }
  }

  claim every later in 0..result.size {
    every earlier in 0..later {
      @bindings[result[earlier]].name != @bindings[result[later]].name
    }
  }

  // A sequence never starts from itself, or from a term whose case ended before it began.
  claim every term in result {
    term != id and every block in @blocks {
      if block.span.has(@bindings[term].at.start) { @bindings[id].scope.start < block.span.end }
    }
  }

  sequence = @bindings[id]
  recursion = sequence.recursion else return []
  own = recursion.terms.count(it => it.stem == sequence.name or @meaning(it) == id)
  if own < 2 { return [] }

  var newest = Map<Text, Int>()
  for other, term in @bindings {
    invariant every name, found in newest {
      0 <= found < other
        and @bindings[found].name == name
        and @bindings[found].could_start(sequence)
    }

    invariant every seen in 0..other {
      if @bindings[seen].could_start(sequence) {
        newest.get(@bindings[seen].name) is some(found) and found >= seen
      }
    }

    if term.at.start < recursion.sentence.end
        and term.role != :bound
        and term.scope.overlaps(sequence.scope)
        and notation.is_term_of(term.name, sequence.name) {
      newest[term.name] = other
    }
  }

  newest.values()
}

// The bindings that are in force at a place, oldest first.
pub fn Scopes.in_force(self, offset: Int) -> List<Int> {
  claim every id in 0..@bindings.size { result.has(id) == @bindings[id].scope.has(offset) }
  claim every id in result {
    0 <= id < @bindings.size and every block in @blocks {
      if block.span.has(@bindings[id].at.start) { block.span.has(offset) }
    }
  }

  claim every later in 0..result.size {
    every earlier in 0..later { result[earlier] < result[later] }
  }

  var found = List<Int>()
  for id, binding in @bindings {
    if binding.scope.has(offset) { found.push(id) }
  }

  found
}

// The blocks around a place, outermost first.
pub fn Scopes.blocks_at(self, offset: Int) -> List<Block> {
  @blocks.filter(block => block.span.has(offset))
}

// The innermost statement or proof that a place is in.
pub fn Scopes.innermost_part(self, offset: Int) -> Block? {
  @blocks.last_where(it => it.kind is :theorem | :argument and it.span.has(offset))
}

// A theorem and each of its proofs.
pub fn Scopes.with_proofs(self, theorem: Block) -> List<Block> {
  [theorem] + @blocks.filter(it => it.proves == theorem.span.start)
}

// The outermost theorem or proof that a place is in, or else the whole text. A theorem's passage
// takes in the proof that follows it. A proof that stands apart is a passage of its own, since its
// theorem's symbols don't come back there.
pub fn Scopes.passage_at(self, offset: Int) -> Span {
  spec around = @blocks.filter(it => it.kind is :theorem | :argument and it.span.has(offset))
  claim result == if around.is_empty() { Span { start: 0, end: forever } } else { around[0].span }

  @blocks.first_where(it => it.kind is :theorem | :argument and it.span.has(offset))?.span
    else Span { start: 0, end: forever }
}
