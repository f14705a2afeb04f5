// Lays out a theorem's symbols from left to right, each one after those that it was built from.
import ../rules/analysis { Analysis }
import ../rules/constants
import ../rules/span { Span, forever }

pub const radius = 16.0
const column_width = 88.0
const row_height = 44.0

pub data Point { x: F64, y: F64 }
pub data Node { key id: Int, name: Text, center: Point }

// An arrow goes from an ingredient to what's built from it. It's `is_denied` if it's on a chain
// that the text says isn't there.
pub data Arrow { from: Node, to: Node, is_denied: Bool }

pub data Diagram { nodes: List<Node>, arrows: List<Arrow>, width: F64, height: F64 }

pub fn lay_out(analysis: Analysis, section: Span) -> Diagram {
  columns = arrange(analysis, shown_symbols(analysis, section))
  height = F64(columns.map(column => column.size).max() else 0) * row_height

  var nodes = Map<Int, Node>()
  for across, column in columns {
    for down, id in column.sorted_by(it => pull(analysis, nodes, it)) {
      x = (F64(across) + 0.5) * column_width
      y = height / 2.0 + (F64(down) - F64(column.size - 1) / 2.0) * row_height
      nodes[id] = Node { id, name: analysis.binding(id).name, center: Point { x, y } }
    }
  }

  arrows = arrows_between(analysis, nodes)
  Diagram { nodes: nodes.values(), arrows, width: F64(columns.size) * column_width, height }
}

// The average height of a symbol's ingredients. Fewer arrows cross if a column is in this order.
fn pull(analysis: Analysis, placed: Map<Int, Node>, id: Int) -> Int {
  heights = analysis.graph.ingredients[id].filter_map(it => (try placed.get(it)).center.y.to_int())
  heights.sum() / max(heights.size, 1)
}

// The stretch of text from the start of one theorem to the start of the next.
pub fn section_at(analysis: Analysis, offset: Int) -> Span {
  scopes = analysis.scopes
  starts =
    scopes.blocks.filter(it => it.span == scopes.passage_at(it.span.start)).map(it => it.span.start)
  Span {
    start: starts.last_where(start => start <= offset) else 0,
    end: starts.first_where(start => start > offset and start != starts[0]) else forever,
  }
}

// A dummy or an outside symbol is left out, unless something here was built from it.
fn shown_symbols(analysis: Analysis, section: Span) -> List<Int> {
  var shown = Set<Int>()
  for id, binding in analysis.scopes.bindings {
    if binding.role is :assumed | :bound or not section.has(binding.at.start) { continue }
    for source in analysis.graph.sources(id) { shown.add(source.symbol) }
  }

  shown.keys().sorted()
}

// A symbol has more origins than any of its ingredients, unless the two were chosen together. So
// that count puts ingredients first, and keeps a joint choice in one column.
fn arrange(analysis: Analysis, symbols: [Int]) -> List<List<Int>> {
  ranks = Map.of(symbols, id => (id, analysis.origins_of(id).size))
  var columns = List<List<Int>>()
  for id in symbols.sorted_by(it => ranks[it]) {
    last_needed = columns.find_last_where(column => {
      column.any(other => analysis.graph.mentions(id, other) and ranks[other] < ranks[id])
    })

    across = (last_needed else -1) + 1
    if across == columns.size { columns.push([id]) } else { columns[across].push(id) }
  }

  columns
}

fn arrows_between(analysis: Analysis, nodes: Map<Int, Node>) -> List<Arrow> {
  chains = constants.find_conflicts(analysis).map(conflict => conflict.chain)
  var arrows = List<Arrow>()
  for id, to in nodes {
    for ingredient in Set.of(analysis.graph.ingredients[id]) {
      from = nodes.get(ingredient) else continue
      is_denied = chains.any(chain => chain.find(id) is some(i) and chain.get(i + 1) == ingredient)
      if ingredient != id { arrows.push(Arrow { from, to, is_denied }) }
    }
  }

  arrows
}

// The point that's `along` the way toward `target`, and then `aside` to the left of that way.
fn Point.step(self, target: Point, along: F64, aside: F64 = 0.0) -> Point {
  (dx, dy) = (target.x - @x, target.y - @y)
  length = (dx * dx + dy * dy).sqrt()
  Point { x: @x + (dx * along + dy * aside) / length, y: @y + (dy * along - dx * aside) / length }
}

fn Point.written(self) -> Text { "{@x.to_fixed(1)} {@y.to_fixed(1)}" }

// An SVG path. Unless the arrow joins neighboring columns, it bows outward to clear the nodes in
// between.
pub fn Arrow.path(self, height: F64) -> Text {
  (from, to) = (@from.center, @to.center)
  middle = Point { x: (from.x + to.x) / 2.0, y: (from.y + to.y) / 2.0 }
  bow = if middle.y > height / 2.0 and from.x < to.x { -row_height } else { row_height }
  bend = middle.step(to, 0.0, aside: if to.x - from.x == column_width { 0.0 } else { bow })
  (tail, tip) = (from.step(bend, radius), to.step(bend, radius + 3.0))
  (left, right) = (tip.step(bend, 7.0, aside: 4.0), tip.step(bend, 7.0, aside: -4.0))
  shaft = "M {tail.written()} Q {bend.written()} {tip.written()}"
  "{shaft} M {left.written()} L {tip.written()} L {right.written()}"
}
