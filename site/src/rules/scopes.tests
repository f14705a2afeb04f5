fn letter_at(start: Int) -> Span { Span { start, end: start + 1 } }

fn symbol(name: Str, start: Int) -> Binding {
  at = letter_at(start)
  Binding { name, role: :arbitrary, at, phrase: at, scope: Span { start, end: 100 } }
}

// A case runs from 20 to 40. An n is introduced before it, and a k and another n inside it.
fn sample() -> Scopes {
  var scopes = Scopes([Block { kind: :case, title: "Case 1", span: Span { start: 20, end: 40 } }])
  scopes.introduce(symbol("n", 5))
  scopes.introduce(symbol("k", 25))
  scopes.introduce(symbol("n", 30))
  scopes
}

test "a symbol is known from its introduction to the end of its case" {
  meanings = [24, 25, 39, 40].map(offset => sample().meaning(Mention("k", letter_at(offset))))
  expect meanings == [none, some(1), some(1), none]
}

test "an inner symbol hides an outer one only while it lasts" {
  meanings = [29, 35, 40].map(offset => sample().meaning(Mention("n", letter_at(offset))))
  expect meanings == [some(0), some(2), some(0)]
}

test "what's in force follows the place" {
  expect sample().in_force(0).is_empty()
  expect sample().in_force(35) == [0, 1, 2]
  expect sample().in_force(40) == [0]
}

test "only a family answers for its members" {
  is_family = each(true, false)
  var scopes = Scopes([])
  scopes.introduce(Binding { ..symbol("a", 0), is_family })
  member = Mention { ..Mention("a₁", letter_at(9)), stem: "a" }
  expect (scopes.meaning(member) == 0) == is_family
}

test "a scope is cut by each block around its introduction, and by no other" {
  blocks = [(10, 90), (20, 40), (30, 35), (50, 60)].map(((start, end)) => {
    Block { kind: :case, title: "Case 1", span: Span { start, end } }
  })

  var scopes = Scopes(each(blocks, blocks.reversed()))
  for start in [5, 15, 20, 40] {
    scopes.introduce(Binding { ..symbol("k", start), scope: Span { start: 0, end: 80 } })
  }

  expect scopes.bindings.map(it => (it.scope.start, it.scope.end))
    == [(0, 80), (10, 80), (20, 40), (10, 80)]
}
