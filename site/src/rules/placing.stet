// Where each name of a note comes in, and what it does there.
import ../reading/clauses
import ../reading/drafts { Draft }
import ../reading/notes { Note }
import ../reading/phrases
import ../reading/sentences { Run, Sentence }
import ./scopes { Binding, Mention, Role, Scopes }
import ./span { Span, forever }

// Gives a place to each name that this sentence is the first of its line to name, and returns the
// symbols that they introduce. `read_with` reads the sentence with some such symbols, since each
// may change what the words after it introduce.
pub fn place_names(
  edit all: List<Note>,
  sentence: Sentence,
  read_with: fn([Draft]) -> Scopes,
) -> List<Draft> {
  first = all.partition_point(note => note.line.end <= sentence.span.start)
  end = all.partition_point(note => note.line.start < sentence.span.end)
  asked = all[first..end].flat_map(note => note.names)
  var made = List<Draft>()
  if asked.all(name => name.meant_at is not none) { return made }

  var scopes = read_with(made)
  for i in sentence.names_in(Run { from: 0, to: sentence.size() }) {
    place = sentence.tokens[i].at.start

    // If v and v₁ are both asked for, v₁ gets its own place.
    for is_exact in [true, false] {
      for edit note in all[first..end] {
        for number, name in copy note.names {
          if name.meant_at is not none
              or not note.line.has(place)
              or (name.name == sentence.text(i)) != is_exact
              or not is_named_at(sentence, i, name.name, scopes) {
            continue
          }

          note.set_place(number, place)
          var draft = noted_symbol(sentence, i, name, note.role, scopes) else continue
          if has_terms(sentence, note.line, name.name, asked, scopes) {
            draft.binding.is_family = true
          }

          made.push(draft)
          scopes = read_with(made)
        }
      }
    }
  }

  made
}

// Whether the symbol at `i` is this name, or a term or an accent of it with no other meaning.
pub fn is_named_at(sentence: Sentence, i: Int, name: Str, scopes: Scopes) -> Bool {
  mention = sentence.mention(i)
  if mention.name == name { return true }
  if mention.plain?.name != name and not phrases.is_term_of(sentence, i, name) { return false }
  match scopes.meaning(mention) {
    some(id) => scopes.newest(name, mention.at.start) == id

    // \tilde v₁ is no term of v while a \tilde v is in force.
    none => mention.stem == name or scopes.newest(mention.stem, mention.at.start) is none
  }
}

// What a note introduces at `i`, unless a lasting symbol has that name there already.
fn noted_symbol(sentence: Sentence, i: Int, name: Mention, role: Role, scopes: Scopes) -> Draft? {
  // It asks to last from its place on, as the symbol of a "let" does.
  claim if result is some(draft) {
    draft.binding.at == sentence.tokens[i].at
      and draft.binding.role == role
      and draft.binding.note == name.at
      and draft.binding.scope.start <= draft.binding.at.start
      and draft.binding.scope.end == forever
  }

  var made = Draft(sentence, i, role, clauses.clause_around(sentence, i), :always)
  made.binding.name = name.name
  made.binding.note = name.at
  dummy = scopes.bindings[scopes.meaning(made.mention) else return made]
  if not dummy.is_called(name.name) { return made }
  if dummy.role != :bound { return none }

  // The dummy's own phrase is still read as it was, so the draft stands where the dummy's did.
  made.mention = Mention(dummy.name, dummy.at)
  made.binding = Binding {
    ..dummy,
    role,
    at: made.binding.at,
    phrase: made.binding.phrase,
    scope: Span { start: min(dummy.scope.start, dummy.at.start), end: forever },
    note: name.at,
  }

  made
}

// Whether a sentence names this symbol by a term on this line, which no note asks for by itself.
fn has_terms(sentence: Sentence, line: Span, name: Str, asked: [Mention], scopes: Scopes) -> Bool {
  sentence.has(i => {
    line.has(sentence.tokens[i].at.start)
      and phrases.is_term_of(sentence, i, name)
      and is_named_at(sentence, i, name, scopes)
      and not asked.any(it => it.name != name and it.name == sentence.text(i))
  })
}

// What became of a name. One that's `repeated` was introduced at its place already.
pub type Effect = introduced(id: Int) | repeated(id: Int) | older(id: Int) | unnamed

pub fn effect_of(name: Mention, scopes: Scopes) -> Effect {
  // A noted symbol is unknown outside the case that its place is in.
  claim if result is :introduced(id) {
    every mention: Mention {
      if scopes.meaning(mention) == id {
        every block in scopes.blocks {
          if block.span.has(name.place()) { block.span.has(mention.place()) }
        }
      }
    }
  }

  place = name.meant_at else return :unnamed
  id = scopes.meaning(name) else return :unnamed
  symbol = scopes.bindings[id]
  if symbol.role == :bound { return :unnamed }
  if symbol.note == name.at and symbol.at.start == place { return :introduced(id) }
  if symbol.at.start < place { :older(id) } else { :repeated(id) }
}

// A note's names, as uses. One after "from" has no meaning if it lacks one at any of the places.
// With no place at all, a name is only a use of what's in force at the note.
pub fn mentions_in(note: Note, scopes: Scopes) -> List<Mention> {
  claim every name in note.names { name.meant_at is none or result.has(name) }
  claim every name in note.names {
    every source in note.sources {
      if name.meant_at is not none
          and scopes.meaning(Mention { ..source, meant_at: name.meant_at }) is none {
        any use in result {
          use.at == source.at and use.meant_at is not none and scopes.meaning(use) is none
        }
      }
    }
  }

  sources = note.sources.map(source => {
    meant = note.names.filter_map(name => Mention { ..source, meant_at: try name.meant_at })
    meant.first_where(it => scopes.meaning(it) is none) else meant.first() else source
  })

  (note.names + sources).filter(it => it.meant_at is not none or scopes.meaning(it) is not none)
}
