// What notes say that their symbols were built from.
import ../reading/independence
import ../reading/notes { Note }
import ../reading/phrases
import ../reading/sentences { Run, Sentence }
import ./dependence { Link }
import ./placing
import ./scopes { Binding, Mention, Scopes }

// The links of a sentence come first, so that it's a "from" which is blamed for a loop.
pub fn asked_for(written: [Note], all: [Sentence], scopes: Scopes) -> List<Link> {
  claim every note in written {
    every link in implied_by(note, all, scopes) { result.has(link) }
  }

  claim every note in written {
    every link in stated_by(note, scopes) { result.has(link) }
  }

  written.flat_map(note => implied_by(note, all, scopes))
    + written.flat_map(note => stated_by(note, scopes))
}

fn stated_by(note: Note, scopes: Scopes) -> List<Link> {
  claim every name in note.names {
    every link in stated(note, name, scopes) { result.has(link) }
  }

  note.names.flat_map(name => stated(note, name, scopes))
}

fn stated(note: Note, name: Mention, scopes: Scopes) -> List<Link> {
  claim every source in note.sources {
    if from_link(name, source, scopes) is some(link) { result.has(link) }
  }

  note.sources.filter_map(source => from_link(name, source, scopes))
}

// What a name after "from" asks for one of the names before it.
pub fn from_link(name: Mention, source: Mention, scopes: Scopes) -> Link? {
  :introduced(symbol) | :repeated(symbol) = placing.effect_of(name, scopes) else return none
  Link { symbol, origin: try scopes.meaning(Mention { ..source, meant_at: name.meant_at }) }
}

fn implied_by(note: Note, all: [Sentence], scopes: Scopes) -> List<Link> {
  claim every name in note.names {
    every link in implied(name, all, scopes) { result.has(link) }
  }

  note.names.flat_map(name => implied(name, all, scopes))
}

// A chosen symbol is built from the earlier ones that its sentence mentions.
fn implied(name: Mention, all: [Sentence], scopes: Scopes) -> List<Link> {
  claim if placing.effect_of(name, scopes) is :introduced(symbol)
      and scopes.bindings[symbol].role == :chosen {
    all.first_where(it => it.span.has(name.place())) is some(own)
      and result
        == earlier_symbols(own, name.place(), scopes).map(origin => Link { symbol, origin })
  } else {
    result.is_empty()
  }

  :introduced(symbol) = placing.effect_of(name, scopes) else return []
  if scopes.bindings[symbol].role != :chosen { return [] }

  sentence = all.first_where(it => it.span.has(name.place())) else panic("a place is in a sentence")
  earlier_symbols(sentence, name.place(), scopes).map(origin => Link { symbol, origin })
}

// Whether the token at `i` mentions this symbol, outside any promise's list.
spec fn mentions(sentence: Sentence, i: Int, id: Int, scopes: Scopes) -> Bool {
  sentence.kind(i) == :name
    and scopes.meaning(sentence.mention(i)) == id
    and every promise in independence.read_promises(sentence, scopes) {
      not promise.listed.has(sentence.mention(i))
    }
}

fn mentioned_symbols(sentence: Sentence, scopes: Scopes) -> List<Int> {
  claim every id in result {
    any i in 0..sentence.size() { mentions(sentence, i, id, scopes) }
  }

  claim every i in 0..sentence.size() {
    every id in 0..scopes.bindings.size {
      if mentions(sentence, i, id, scopes) { result.has(id) }
    }
  }

  promises = independence.read_promises(sentence, scopes)
  sentence.names_in(Run { from: 0, to: sentence.size() }).filter_map(i => {
    mention = sentence.mention(i)
    if promises.any(promise => promise.listed.has(mention)) {
      none
    } else {
      scopes.meaning(mention)
    }
  })
}

fn earlier_symbols(sentence: Sentence, place: Int, scopes: Scopes) -> List<Int> {
  claim every id, symbol in scopes.bindings {
    result.has(id)
      == (mentioned_symbols(sentence, scopes).has(id)
        and symbol.at.start < place
        and symbol.scope.start <= place < symbol.scope.end
        and not is_phrased_around(symbol, place, sentence))
  }

  mentioned_symbols(sentence, scopes).filter(id => {
    symbol = scopes.bindings[id]
    symbol.at.start < place
      and symbol.scope.has(place)
      and not is_phrased_around(symbol, place, sentence)
  })
}

// Whether a value's introducing phrase holds this place. A remark after it is no part of that.
fn is_phrased_around(value: Binding, place: Int, sentence: Sentence) -> Bool {
  value.role != :bound
    and value.note is none
    and value.phrase.has(place)
    and not sentence.has(
      i => value.at.start < sentence.tokens[i].at.start < place
        and phrases.starts_remark(sentence, i)
    )
}
