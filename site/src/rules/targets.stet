// Which symbols and uses a rename changes, and to what name.
import ../reading/notation { Name }
import ./analysis { Analysis, Use }
import ./partners

// The symbols that a rename changes, and the name that they share. A term keeps its number.
pub data Target { symbols: List<Int>, name: Text }

// By itself, a symbol only brings its starting terms, if it's a sequence.
pub fn target_of(before: Analysis, id: Int, is_joint: Bool) -> Target {
  claim result.symbols.has(id)
  claim result.symbols
    == if is_joint {
      partners.tied_to(before.scopes, id)
    } else {
      [id] + before.scopes.starting_terms(id)
    }

  claim result.name == before.binding(id).name
    or (is_joint and any other in result.symbols { result.name == before.binding(other).name })

  if not is_joint {
    return Target {
      symbols: [id] + before.scopes.starting_terms(id),
      name: before.binding(id).name,
    }
  }

  symbols = partners.tied_to(before.scopes, id)
  shortest =
    symbols.min_by(it => before.binding(it).name.size) else panic("it has the symbol itself")
  Target { symbols, name: before.binding(shortest).name }
}

pub fn is_use_of(use: Use, symbols: [Int]) -> Bool { use.meaning is some(id) and symbols.has(id) }

// The uses that a rename changes.
pub fn changed_uses(before: Analysis, target: Target) -> List<Use> {
  claim result
    == before.uses.filter(use => use.meaning is some(meant) and target.symbols.has(meant))

  before.uses.filter(use => is_use_of(use, target.symbols))
}

const wrapping = ascii_set(" $")

pub fn spelling(typed: Str) -> Str { typed.trim_chars(wrapping) }

pub fn whole_name(written: Str) -> Name? {
  name = try notation.read_name(written)
  if name.size == written.size { name } else { none }
}

// What to write for the shared name. If the c₁ of a sequence c was picked, that's the d of d₁.
pub fn Target.spelling_for(self, picked: Str, typed: Str) -> Text? {
  claim if picked == @name { result == spelling(typed) }

  written = spelling(typed)
  if picked == @name { return written }
  name = try whole_name(written)
  if name.full != @new_name(picked, name.stem) { return none }

  // The number of \bar{d_1} stands inside its brace.
  is_open = name.plain?.brace is some(brace) and brace >= name.stem_size
  written[..name.stem_size] + if is_open { "}" } else { "" }
}

pub fn Target.new_name(self, old_name: Str, given: Str) -> Text {
  given + old_name.trim_prefix(@name)
}
