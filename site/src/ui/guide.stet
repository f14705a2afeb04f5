import icons { Icon }
import widgets/dialog
import widgets/shortcuts
import ../keys
import ../phrasebook
import ../rules/analysis { analyze }
import ../rules/warnings { find_warnings }

// The warnings under each sample are the real ones, so the guide can't drift from the page.
pub view Guide(on.close) {
  <dialog.Sheet class="guide" side={:right} aria-label="What the page reads" on.close={on.close()}>
    <header>
      <h2>"What the page reads"</h2>
      <button class="ghost icon" aria-label="Close" on.click={on.close()}>
        <Icon name={icons.x}/>
      </button>
    </header>
    <p class="muted">
      "It knows the phrases below, and passes over all other English. So it can miss a slip that's worded another way."
    </p>
    for lesson in phrasebook.lessons {
      <section>
        <h3>{lesson.title}</h3>
        <p>{lesson.explanation}</p>
        <div class="sample">
          <div class="quote">{lesson.sample}</div>
          for warning in find_warnings(analyze(lesson.sample)) key warning.message {
            <div class="objection">{warning.message}</div>
          }
        </div>
      </section>
    }
    <section>
      <h3>"Keys"</h3>
      <shortcuts.Sheet commands={keys.commands}/>
    </section>
  </dialog.Sheet>
}
