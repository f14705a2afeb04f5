// All that the page knows about one proof, worked out from its text.
import ../reading/assumptions
import ../reading/blocks
import ../reading/display
import ../reading/latex
import ../reading/notes { Note }
import ../reading/sentences { Run, Sentence }
import ../reading/settling
import ./dependence { Graph, Link }
import ./links
import ./placing
import ./scopes { Binding, Mention, Scopes }
import ./span { Span, forever }

// A symbol in the text, and the binding that it stands for, if one is in force there.
pub data Use { mention: Mention, meaning: Int? }

pub type Analysis {
  pub readonly text: Text,
  pub readonly sentences: List<Sentence>,
  pub readonly notes: List<Note>,
  pub readonly stray_endings: List<Span>,
  pub readonly scopes: Scopes,
  pub readonly uses: List<Use>,
  // What the notes ask for, even where that's left out of the graph.
  pub readonly noted_links: List<Link>,
  pub readonly graph: Graph,
  line_starts: List<Int>,
  without_layout: Text,
}
  // A symbol that's introduced inside a case is unknown outside it.
  claim every use in @uses {
    if use.meaning is some(id) {
      0 <= id < @scopes.bindings.size and every block in @scopes.blocks {
        if block.span.has(@scopes.bindings[id].at.start) { block.span.has(use.mention.place()) }
      }
    }
  }

pub fn analyze(text: Str) -> Analysis {
  claim result.text == text
  claim every use in result.uses { use.meaning == result.scopes.meaning(use.mention) }
  claim result.noted_links == links.asked_for(result.notes, result.sentences, result.scopes)
  claim result.graph == graph_of(result.scopes).with_links(result.noted_links)

  // No block or symbol that the reader found is lost on the way to the rules.
  claim result.sentences == sentences.read_sentences(text)
  claim result.scopes.blocks == blocks.read_outline(result.sentences, forever).blocks
  claim result.uses.map(use => use.mention)
    == result.notes.flat_map(note => placing.mentions_in(note, result.scopes))
      + mentions(result.sentences)

  all = sentences.read_sentences(text)
  outline = blocks.read_outline(all, forever)
  var written = notes.read_notes(text)
  scopes = read_scopes(all, outline, edit written)
  named = written.flat_map(note => placing.mentions_in(note, scopes)) + mentions(all)
  uses = named.map(mention => Use { mention, meaning: scopes.meaning(mention) })
  noted_links = links.asked_for(written, all, scopes)
  graph = graph_of(scopes).with_links(noted_links)
  Analysis {
    text,
    sentences: all,
    notes: written,
    stray_endings: outline.stray_endings,
    scopes,
    uses,
    noted_links,
    graph,
    line_starts: line_starts(text),
    without_layout: latex.without_layout(text),
  }
}

fn line_starts(text: Str) -> List<Int> {
  var starts: List<Int> = [0]
  for offset, byte in text.bytes {
    if byte == '\n' { starts.push(offset + 1) }
  }

  starts
}

fn mentions(all: [Sentence]) -> List<Mention> {
  claim every sentence in all {
    every i in 0..sentence.size() {
      if sentence.kind(i) == :name { result.has(sentence.mention(i)) }
    }
  }

  all.flat_map(mentions_in)
}

fn mentions_in(sentence: Sentence) -> List<Mention> {
  claim every i in 0..sentence.size() {
    if sentence.kind(i) == :name { result.has(sentence.mention(i)) }
  }

  sentence.names_in(Run { from: 0, to: sentence.size() }).map(i => sentence.mention(i))
}

spec fn governs(dummy: Binding, symbol: Binding) -> Bool {
  dummy.scope.start == dummy.at.start and dummy.at.start <= symbol.at.start < dummy.scope.end
}

fn graph_of(scopes: Scopes) -> Graph {
  // The graph has every lasting symbol that a definition mentions, each sequence's starting terms,
  // and nothing else.
  claim every id in 0..scopes.bindings.size {
    every mention in scopes.bindings[id].ingredients {
      if scopes.meaning(mention) is some(other) and scopes.bindings[other].role != :bound {
        result.mentions(id, other)
      }
    }
  }

  claim every id in 0..scopes.bindings.size {
    every term in scopes.starting_terms(id) { result.mentions(id, term) }
  }

  claim every id in 0..scopes.bindings.size {
    every other in result.ingredients[id] {
      scopes.starting_terms(id).has(other)
        or any mention in scopes.bindings[id].ingredients { scopes.meaning(mention) == other }
    }
  }

  // A dummy is a link just where its quantifier stands in front of the definition.
  claim every id, symbol in scopes.bindings {
    every mention in symbol.ingredients {
      if scopes.meaning(mention) is some(other) and scopes.bindings[other].role == :bound {
        result.mentions(id, other) == governs(scopes.bindings[other], symbol)
      }
    }
  }

  ingredients = List.filled_by(scopes.bindings.size, id => {
    symbol = scopes.bindings[id]
    symbol.ingredients.filter_map(mention => ingredient(scopes, symbol, mention))
      + scopes.starting_terms(id)
  })

  Graph { ingredients }
}

// N isn't built from the n of "choose N with aₙ < 1 for all n ≥ N", but C is built from the n of
// "for each n, set C = 2n", whose quantifier stands in front of it.
fn ingredient(scopes: Scopes, symbol: Binding, mention: Mention) -> Int? {
  id = try scopes.meaning(mention)
  other = scopes.bindings[id]
  stands_in_front = other.scope.start == other.at.start and other.scope.has(symbol.at.start)
  if other.role != :bound or stands_in_front { id } else { none }
}

// This also gives the notes' names their places.
fn read_scopes(all: [Sentence], outline: blocks.Outline, edit written: List<Note>) -> Scopes {
  var scopes = Scopes(outline.blocks)
  for number, sentence in all {
    statement_end = outline.statement_end(sentence.span.start)
    noted = placing.place_names(edit written, sentence, so_far => {
      var trial = copy scopes
      settling.introduce_symbols(edit trial, sentence, so_far, statement_end)
      trial
    })

    settling.introduce_symbols(edit scopes, sentence, noted, statement_end)

    around = scopes.blocks_at(sentence.span.start)
    follows_heading = number > 0 and assumptions.is_bare_case_heading(all[number - 1])
    for assumption in assumptions.read_assumptions(sentence, around, follows_heading) {
      scopes.introduce(assumption)
    }
  }

  scopes
}

pub fn Analysis.binding(self, id: Int) -> read Binding { @scopes.bindings[id] }

// Lines count from 1.
pub fn Analysis.line_of(self, offset: Int) -> Int {
  @line_starts.partition_point(start => start <= offset)
}

// The last line of a span that has any writing on it. The \textbf{ before the next heading is none.
pub fn Analysis.last_line_of(self, span: Span) -> Int {
  line_start = @line_starts[@line_of(span.end) - 1]
  first = @sentences.partition_point(it => it.span.end <= line_start)
  misses_line = first < @sentences.size and @sentences[first].span.start == span.end
  end = if misses_line { line_start } else { span.end }
  @line_of(@without_layout.first_bytes(end).trim_end().size)
}

pub fn Analysis.quote(self, span: Span) -> Text { display.readable(@text[span.start..span.end]) }

pub fn Analysis.uses_of(self, id: Int) -> List<Use> { @uses.filter(use => use.meaning == id) }

// Every symbol that this one was built from, oldest first.
pub fn Analysis.origins_of(self, id: Int) -> List<Int> {
  claim every other: Int {
    result.has(other) == (other != id and @graph.chain(id, other) is not none)
  }

  @graph.sources(id)[1..].map(source => source.symbol).sorted()
}

// The symbol that a cursor is on.
pub fn Analysis.symbol_at(self, offset: Int) -> Int? {
  (try @uses.last_where(use => use.mention.at.touches(offset))).meaning
}

// Every symbol that was built from this one.
pub fn Analysis.products_of(self, id: Int) -> List<Int> {
  claim every other: Int {
    result.has(other) == (other != id and @graph.reversed().chain(id, other) is not none)
  }

  @graph.reversed().sources(id)[1..].map(source => source.symbol).sorted()
}

// The first and last lines on which a binding is in force.
pub fn Analysis.lines_in_force(self, id: Int) -> (Int, Int) {
  binding = @binding(id)
  (@line_of(min(binding.at.start, binding.scope.start)), @last_line_of(binding.scope))
}
