import icons { Icon }
import uploads
import widgets/menus
import ../desk
import ../examples
import ../library
import ../shelf { title_of }
import ./guide { Guide }

pub view TopBar() {
  var shows_guide = false

  <header class="bar">
    <h1>
      <span class="mark" aria-hidden="true">"⊢"</span>
      <span class="wide-only">"Scoped Symbols"</span>
    </h1>
    <ProofMenu/>
    <div class="tools">
      <button
        class="ghost icon"
        aria-label="Undo"
        data-tip="Undo"
        disabled={not desk.can_undo}
        on.click={desk.step_back()}
      >
        <Icon name={icons.undo_2}/>
      </button>
      <button
        class="ghost icon"
        aria-label="Redo"
        data-tip="Redo"
        disabled={not desk.can_redo}
        on.click={desk.step_forward()}
      >
        <Icon name={icons.redo_2}/>
      </button>
      <uploads.FileButton
        class="ghost icon"
        aria-label="Open a file"
        data-tip="Open a file"
        accept=".txt,.tex,.md"
        multiple={false}
        on.files={for file in value { library.open_file(file) }}
      >
        <Icon name={icons.folder_open}/>
      </uploads.FileButton>
      <button
        class="ghost icon"
        aria-label="Download"
        data-tip="Download"
        on.click={library.download()}
      >
        <Icon name={icons.download}/>
      </button>
      <button class="ghost" aria-label="Guide" on.click={@shows_guide = true}>
        <Icon name={icons.book_open}/><span class="wide-only">"Guide"</span>
      </button>
    </div>
  </header>
  if @shows_guide { <Guide on.close={@shows_guide = false}/> }
}

view ProofMenu() {
  <menus.Menu class="ghost chooser" aria-label="Your proofs">
    view label() {
      <span class="title">{title_of(desk.text)}</span><Icon name={icons.chevron_down}/>
    }
    for saved in library.proofs {
      <menus.RadioItem checked={saved.id == library.open_id} on.click={library.open(saved)}>
        {title_of(saved.text)}
      </menus.RadioItem>
    }
    <hr/>
    <menus.MenuItem on.click={library.open_text("")}>"New proof"</menus.MenuItem>
    <menus.Submenu>
      view label() { "Examples" }
      for text in examples.all {
        <menus.MenuItem on.click={library.open_text(text)}>{title_of(text)}</menus.MenuItem>
      }
    </menus.Submenu>
    <menus.MenuItem class="danger" on.click={library.ask_to_delete()}>
      "Delete this proof"
    </menus.MenuItem>
  </menus.Menu>
}
