import extra/diff_view
import widgets/dialog
import ../desk
import ../rules/analysis { Analysis }
import ../rules/renaming

type Outcome = waiting | refused(reason: Text) | ready(text: Text)

fn try_name(current: Analysis, id: Int, name: Str) -> Outcome {
  if name.is_blank() { return :waiting }
  renamed = renaming.rename(current, id, name) catch refusal {
    return :refused(refusal.explain(current, id))
  }

  :ready(renamed.text)
}

fn extent(current: Analysis, id: Int) -> Text {
  name = current.binding(id).name
  own = renaming.changed_uses(current, renaming.target_of(current, id, false)).size
    .with_noun("use", "uses")
  others = current.uses.count(use => use.mention.name == name and use.meaning != id)
  match others {
    0 => "{own} will change."
    1 => "{own} will change. One other {name} isn't this symbol, and stays."
    else => "{own} will change. {others} other uses of {name} aren't this symbol, and stay."
  }
}

pub view RenameDialog(id: Int) {
  var name = ""
  live outcome = try_name(desk.current, id, @name)

  <dialog.Dialog class="renaming" aria-label="Rename a symbol" on.close={desk.stop_renaming()}>
    <form on.submit={if @outcome is :ready(text) { desk.finish_renaming(text) }}>
      <h2>"Rename " <i>{desk.current.binding(id).name}</i></h2>
      <label>
        "New name"
        <input
          autofocus
          autocomplete="off"
          autocapitalize="off"
          spellcheck="false"
          placeholder={`m, x_1, y' or \delta`}
          value={edit @name}
        />
      </label>
      if @outcome is :refused(reason) {
        <p class="alert danger" role="alert">{reason}</p>
      } else {
        <p class="extent muted">{extent(desk.current, id)}</p>
      }
      if @outcome is :ready(text) {
        <div class="preview">
          <diff_view.Diff path="Preview" before={desk.text} after={text} layout={:inline}/>
        </div>
      }
      <footer>
        <button type="button" on.click={desk.stop_renaming()}>"Cancel"</button>
        <button class="primary" disabled={@outcome is not :ready(_)}>"Rename it"</button>
      </footer>
    </form>
  </dialog.Dialog>
}
