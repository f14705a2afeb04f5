// What's in force at a place, grouped by the block that introduced it.
import ../rules/analysis { Analysis }
import ../rules/scopes { BlockKind }

// A symbol is hidden while a newer one has its name.
pub data Entry { key id: Int, is_hidden: Bool }

pub data Frame { title: Text, kind: BlockKind, entries: List<Entry> = [] }

spec fn lists(frames: [Frame], id: Int) -> Bool {
  any frame in frames {
    any entry in frame.entries { entry.id == id }
  }
}

pub fn frames_at(analysis: Analysis, offset: Int) -> List<Frame> {
  // The panel lists just what's in force.
  claim every id in analysis.scopes.in_force(offset) { lists(result, id) }
  claim every frame in result {
    every entry in frame.entries { analysis.scopes.in_force(offset).has(entry.id) }
  }

  blocks = analysis.scopes.blocks_at(offset)
  var outside = Frame { title: "Throughout", kind: :theorem }
  var frames = blocks.map(block => Frame { title: block.title, kind: block.kind })

  alive = analysis.scopes.in_force(offset)
  for id in alive {
    binding = analysis.binding(id)
    is_hidden = binding.role != :assumed
      and alive.any(other => other > id and analysis.binding(other).name == binding.name)
    match blocks.find_last_where(block => block.span.has(binding.at.start)) {
      some(depth) => frames[depth].entries.push(Entry { id, is_hidden })
      none => outside.entries.push(Entry { id, is_hidden })
    }
  }

  if not outside.entries.is_empty() { frames.insert(0, outside) }
  frames
}
