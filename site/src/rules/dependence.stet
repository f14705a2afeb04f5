// What a symbol was built from, through any number of definitions.

// For each symbol, the symbols that its own definition mentions.
pub data Graph { ingredients: List<List<Int>> }

pub fn Graph.mentions(self, symbol: Int, ingredient: Int) -> Bool {
  0 <= symbol < @ingredients.size and @ingredients[symbol].has(ingredient)
}

// The same graph with every arrow turned round.
pub fn Graph.reversed(self) -> Graph {
  claim every symbol: Int {
    every other: Int { result.mentions(other, symbol) == @mentions(symbol, other) }
  }

  var users = List.filled(@ingredients.size, List<Int>())
  for symbol, ingredients in @ingredients {
    invariant every done in 0..symbol {
      every other in @ingredients[done] { users.get(other) is some(found) and found.has(done) }
    }

    for ingredient in ingredients {
      invariant every other, found in users {
        every user in found { @mentions(user, other) }
      }

      users[ingredient].push(symbol)
    }
  }

  Graph { ingredients: users }
}

// The same graph, as if these symbols were built from nothing.
pub fn Graph.cut_at(self, ends: [Int]) -> Graph {
  claim every symbol: Int {
    every other: Int {
      result.mentions(symbol, other) == (@mentions(symbol, other) and not ends.has(symbol))
    }
  }

  var ingredients = List<List<Int>>()
  for symbol, own in @ingredients {
    ingredients.push(if ends.has(symbol) { [] } else { own })
  }

  Graph { ingredients }
}

// That a symbol was built from another.
pub data Link { symbol: Int, origin: Int }

// The same graph with more links, leaving out each one that would build a symbol from itself.
pub fn Graph.with_links(take self, links: [Link]) -> Graph {
  // No link is lost, and none is made up.
  claim every symbol: Int {
    every origin: Int {
      if (old self).mentions(symbol, origin) { result.mentions(symbol, origin) }
    }
  }

  claim every symbol: Int {
    every origin: Int {
      if result.mentions(symbol, origin) {
        (old self).mentions(symbol, origin) or links.has(Link { symbol, origin })
      }
    }
  }

  claim every link in links {
    result.mentions(link.symbol, link.origin)
      or any chain: List<Int> { is_chain(result, chain, link.origin, link.symbol) }
  }

  for link in links {
    if @chain(link.origin, link.symbol) is none { @ingredients[link.symbol].push(link.origin) }
  }

  self
}

// A chain leads from one symbol to another, and each link's definition mentions the next.
pub spec fn is_chain(graph: Graph, chain: [Int], from: Int, to: Int) -> Bool {
  chain.size > 0
    and chain[0] == from
    and chain[chain.size - 1] == to
    and every i in 1..chain.size { graph.mentions(chain[i - 1], chain[i]) }
}

// Something that a symbol was built from, and the chain of definitions that leads to it.
pub data Source { symbol: Int, chain: List<Int> }

spec fn is_among(sources: [Source], symbol: Int) -> Bool {
  any source in sources { source.symbol == symbol }
}

// The symbol itself and then all that it was built from, nearest first.
pub fn Graph.sources(self, symbol: Int) -> List<Source> {
  claim result.size > 0 and result[0].symbol == symbol
  claim every source in result { is_chain(self, source.chain, symbol, source.symbol) }
  claim every source in result {
    every next: Int {
      if @mentions(source.symbol, next) { is_among(result, next) }
    }
  }

  claim every later in 0..result.size {
    every earlier in 0..later { result[earlier].symbol != result[later].symbol }
  }

  var found: List<Source> = [Source { symbol, chain: [symbol] }]
  var done = 0
  while done < found.size {
    // Whatever the finished symbols mention has been found, so at the end nothing is missing.
    invariant every i in 0..done {
      every next: Int {
        if @mentions(found[i].symbol, next) { is_among(found, next) }
      }
    }

    current = found[done]
    ingredients = @ingredients.get(current.symbol) else []
    for at, next in ingredients {
      invariant every i in 0..at { is_among(found, ingredients[i]) }

      if not found.any(source => source.symbol == next) {
        found.push(Source { symbol: next, chain: current.chain + [next] })
      }
    }

    done += 1
  }

  found
}

// How `symbol` was built from `origin`, or none if it wasn't.
pub fn Graph.chain(self, symbol: Int, origin: Int) -> List<Int>? {
  claim if result is some(chain) { is_chain(self, chain, symbol, origin) }

  @sources(symbol).first_where(source => source.symbol == origin)?.chain
}

// Dependence carries through any chain of definitions, however long it is.
pub proof fn no_chain_is_missed(graph: Graph, chain: [Int], from: Int, to: Int) {
  require is_chain(graph, chain, from, to)
  claim is_among(graph.sources(from), to)
  claim graph.chain(from, to) is not none

  if chain.size > 1 {
    no_chain_is_missed(graph, chain[..chain.size - 1], from, chain[chain.size - 2])
  }
}

// Cutting the graph at some symbols loses no chain that goes round them.
pub proof fn no_way_round_is_missed(graph: Graph, ends: [Int], chain: [Int], from: Int, to: Int) {
  require is_chain(graph, chain, from, to) and every symbol in chain { not ends.has(symbol) }
  claim graph.cut_at(ends).chain(from, to) is not none

  // The same chain is one of the cut graph.
  no_chain_is_missed(graph.cut_at(ends), chain, from, to)
}
