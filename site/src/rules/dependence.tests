test "the chain that's reported is the shortest" {
  graph = Graph { ingredients: [[], [0], [1], [2, 1], []] }
  expect graph.chain(3, 0) == [3, 1, 0]
  expect graph.sources(3).map(source => source.symbol) == [3, 2, 1, 0]
}

test "dependence runs one way, and not between strangers" {
  graph = Graph { ingredients: [[], [0], [0]] }
  expect graph.chain(0, 1) is none
  expect graph.chain(2, 1) is none
}

test "values that were chosen together may mention each other" {
  graph = Graph { ingredients: [[], [2], [1, 0]] }
  expect graph.sources(1).map(source => source.chain) == [[1], [1, 2], [1, 2, 0]]
}

test "a chain of three hundred definitions is followed to its end" {
  graph = Graph { ingredients: List.filled_by(301, i => if i == 0 { [] } else { [i - 1] }) }
  expect graph.chain(300, 0)?.size == 301
}

test "turning the arrows round turns every chain round" (links: List<(u8, u8)>) {
  var graph = Graph { ingredients: List.filled(5, List<Int>()) }
  for (from, to) in links { graph.ingredients[from % 5].push(to % 5) }
  turned = graph.reversed()
  for from in 0..5 {
    for to in 0..5 {
      expect turned.chain(to, from)?.size == graph.chain(from, to)?.size
    }
  }
}
