import ../desk
import ../reading/notes
import ../rules/remedies { remedy_for }
import ../rules/warnings { Warning, verdict }

pub view WarningList() {
  (headline, caveat) = verdict(desk.found.size)

  <section class="warnings" aria-label="Warnings">
    <header>
      <h2 class.alarmed={not desk.found.is_empty()} aria-live="polite">{headline}</h2>
      <p>{caveat}</p>
    </header>
    <ul>
      for i, warning in desk.found key i {
        <li><WarningButton warning={warning}/><NoteButtons warning={warning}/></li>
      }
    </ul>
  </section>
}

// Each click goes on to the next place where the mistake is made.
view WarningButton(warning: Warning) {
  here = warning.places.find_last_where(place => place.touches(desk.cursor))
  next = warning.places[((here else -1) + 1) % warning.places.size]

  <button class="plain" class.here={here is not none} on.click={desk.go_to(next.start)}>
    <span class="place">"Line {desk.current.line_of(warning.places[here else 0].start)}"</span>
    <span class="problem">{warning.problem.title}</span>
    <span class="message">
      {warning.message}
      if warning.places.size > 1 { <small>" ({warning.places.size} places)"</small> }
    </span>
  </button>
}

view NoteButtons(warning: Warning) {
  remedy = remedy_for(desk.current, warning) else return

  <div class="remedies" role="group" aria-label="Introduce {remedy.spelling} by a note">
    for role in notes.roles {
      <button
        class="small"
        data-tip="Add “{remedy.note(role)}”"
        on.click={desk.add_note(remedy, role)}
      >
        "{role.name[..1].upper_ascii()}{role.name[1..]}"
      </button>
    }
  </div>
}
