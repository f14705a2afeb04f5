// A draft is a phrase's proposal for a new symbol. settling.stet says whether it becomes one.
import ../rules/scopes { Binding, Mention, Role }
import ../rules/span { Span, forever }
import ./sentences { Run, Sentence }

// "Let x" always makes a new x. "Where x = 1" may be about one that's in force. "Suppose x ∈ A"
// may also be a mistaken use of one whose case has ended, which a new x would cover up. So may the
// k of "for k ≤ m ≤ n", but no other earlier k counts against that.
pub type Condition = always | unless_in_force | unless_ended | unless_seen

pub data Draft {
  binding: Binding,
  mention: Mention,
  condition: Condition,
  // Its words are there to bring in a symbol, as "where \tilde C = 2C" and "for all x, y" are.
  // Those of "suppose \bar z ∈ A" aren't, and may be about the conjugate of a z that's in force.
  is_declared: Bool = false,
  // These are for the dummy that a chain begins with. They have the later symbols that it could be
  // just a bound for, and the symbols on the chain's lists.
  may_bound: List<Mention> = [],
  on_its_lists: List<Mention> = [],
}

// The symbol at `i`, in force from there on.
pub fn Draft.new(
  sentence: Sentence,
  i: Int,
  role: Role,
  phrase: Run,
  condition: Condition,
) -> Draft {
  mention = sentence.mention(i)
  binding = Binding {
    name: mention.name,
    role,
    at: mention.at,
    phrase: sentence.span_of(phrase),
    scope: Span { start: mention.at.start, end: forever },
  }

  Draft { binding, mention, condition }
}

// The dummy at `i`, in force over just this run.
pub fn dummy(sentence: Sentence, i: Int, run: Run, condition: Condition) -> Draft {
  var made = Draft(sentence, i, :bound, run, condition)
  made.binding.scope = sentence.span_of(run)
  made
}
