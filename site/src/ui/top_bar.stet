import icons { Icon }
import ../desk

pub view TopBar() {
  <header class="bar">
    <h1>
      <span class="mark" aria-hidden="true">"⊢"</span>
      <span class="wide-only">"Scoped Symbols"</span>
    </h1>
    <div class="tools">
      <button
        class="ghost icon"
        aria-label="Undo"
        data-tip="Undo"
        disabled={not desk.can_undo}
        on.click={desk.step_back()}
      >
        <Icon name={icons.undo_2}/>
      </button>
      <button
        class="ghost icon"
        aria-label="Redo"
        data-tip="Redo"
        disabled={not desk.can_redo}
        on.click={desk.step_forward()}
      >
        <Icon name={icons.redo_2}/>
      </button>
    </div>
  </header>
}
