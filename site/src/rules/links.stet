// What notes say that their symbols were built from.
import ../reading/independence
import ../reading/notes { Note }
import ../reading/phrases
import ../reading/sentences { Run, Sentence }
import ./dependence { Link }
import ./placing
import ./scopes { Binding, Mention, Scopes }

// The links of a sentence come first, so that it's a "from" which is blamed for a loop.
pub fn asked_for(written: [Note], all: [Sentence], scopes: Scopes) -> List<Link> {
  written.flat_map(note => note.names.flat_map(name => implied(name, all, scopes)))
    + written.flat_map(note => note.names.flat_map(name => stated(note, name, scopes)))
}

fn stated(note: Note, name: Mention, scopes: Scopes) -> List<Link> {
  note.sources.filter_map(source => from_link(name, source, scopes))
}

// What a name after "from" asks for one of the names before it.
pub fn from_link(name: Mention, source: Mention, scopes: Scopes) -> Link? {
  :introduced(symbol) | :repeated(symbol) = placing.effect_of(name, scopes) else return none
  Link { symbol, origin: try scopes.meaning(Mention { ..source, meant_at: name.meant_at }) }
}

// A chosen symbol is built from the earlier ones that its sentence mentions.
fn implied(name: Mention, all: [Sentence], scopes: Scopes) -> List<Link> {
  :introduced(symbol) = placing.effect_of(name, scopes) else return []
  if scopes.bindings[symbol].role != :chosen { return [] }

  place = name.place()
  sentence = all.first_where(it => it.span.has(place)) else panic("a place is in a sentence")
  listed = independence.read_assertions(sentence, scopes).flat_map(it => it.listed)
  sentence.names_in(Run { from: 0, to: sentence.size() }).filter_map(i => {
    mention = sentence.mention(i)
    origin = try scopes.meaning(mention)
    other = scopes.bindings[origin]
    is_earlier = other.at.start < place and other.scope.has(place)
    if not is_earlier or listed.has(mention) or is_phrased_around(other, place, sentence) {
      return none
    }

    Link { symbol, origin }
  })
}

// Whether a value's introducing phrase holds this place. A remark after it is no part of that.
fn is_phrased_around(value: Binding, place: Int, sentence: Sentence) -> Bool {
  value.role != :bound
    and value.note is none
    and value.phrase.has(place)
    and not sentence.has(
      i => value.at.start < sentence.tokens[i].at.start < place and phrases.starts_remark(sentence, i)
    )
}
