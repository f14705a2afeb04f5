import ../desk
import ../layout/frames { Entry, frames_at }
import ./symbols { Symbol, SymbolList }

// The symbols and assumptions that are alive at the cursor.
pub view InForce() {
  live shown = frames_at(desk.current, desk.cursor)

  <p class="hint">"At the cursor, on line {desk.cursor_line}"</p>
  if @shown.all(frame => frame.entries.is_empty()) {
    <p class="nothing">
      "Nothing is in force here. “Let”, “choose” and “suppose” bring things in."
    </p>
  }
  for depth, frame in @shown key depth {
    <section class="frame in-{frame.kind.name}" style.--depth={depth}>
      <h2>{frame.title}</h2>
      <ul>
        for entry in frame.entries { <li><EntryButton entry={entry}/></li> }
      </ul>
    </section>
  }
}

view EntryButton(entry: Entry) {
  binding = desk.current.scopes.bindings.get(entry.id) else return
  origins = desk.current.origins_of(entry.id)

  <button
    class="plain entry"
    class.covered={entry.is_hidden}
    aria-pressed={desk.selected == entry.id}
    on.click={desk.pick(entry.id)}
  >
    <div class="entry-name">
      if binding.role == :assumed { "◇" } else { <Symbol id={entry.id}/> }
    </div>
    <div class="description">
      <div class="quote">{desk.current.quote(binding.phrase)}</div>
      <div class="facts">
        {binding.role_label()}
        if binding.aliases.first_where(it => it.starts_with("(")) is some(tag) { " as {tag}" }
        if not origins.is_empty() { " · depends on " <SymbolList ids={origins}/> }
        if entry.is_hidden { " · hidden by a newer {binding.name}" }
      </div>
    </div>
  </button>
}
