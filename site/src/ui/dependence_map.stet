import ../desk
import ../layout/diagram { Node }
import ./colors { hue_of }

// What was built from what, in the theorem that the cursor is in.
pub view DependenceMap() {
  live section = diagram.section_at(desk.current, desk.cursor)
  live drawn = diagram.lay_out(desk.current, @section)
  live alive = desk.current.scopes.in_force(desk.cursor)

  <div class="inspected">
    <p class="hint">"What was built from what"</p>
    if @drawn.nodes.is_empty() {
      <p class="nothing">"Symbols appear here as you introduce them."</p>
    } else {
      <svg
        role="group"
        aria-label="Dependence"
        viewBox="0 0 {@drawn.width} {@drawn.height}"
        style.--width="{@drawn.width}px"
      >
        for arrow in @drawn.arrows key (arrow.from.id, arrow.to.id) {
          <path
            class="arrow"
            class.denied={arrow.is_denied}
            role="img"
            aria-label="{arrow.to.name} is built from {arrow.from.name}"
            d={arrow.path(@drawn.height)}
          />
        }
        for node in @drawn.nodes { <NodeButton node={node} is_alive={@alive.has(node.id)}/> }
      </svg>
      <p class="facts legend">
        "Dashed: not in force at the cursor."
        if @drawn.arrows.any(arrow => arrow.is_denied) { " Red: the text denies it." }
      </p>
    }
  </div>
}

view NodeButton(node: Node, is_alive: Bool) {
  <g
    class="node"
    class.gone={not is_alive}
    role="button"
    tabindex="0"
    aria-pressed={desk.selected == node.id}
    style.--hue={hue_of(node.id)}
    on.click={desk.pick(node.id)}
    on.keydown.enter={desk.pick(node.id)}
  >
    <circle cx={node.center.x} cy={node.center.y} r={diagram.radius}/>
    <text x={node.center.x} y={node.center.y}>{node.name}</text>
  </g>
}
