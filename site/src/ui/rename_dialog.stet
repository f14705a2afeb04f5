import extra/diff_view
import widgets/dialog
import ../desk
import ../rules/analysis { Analysis }
import ../rules/partners
import ../rules/renaming
import ../rules/targets

type Outcome = waiting | refused(reason: Text) | ready(text: Text)

fn try_name(current: Analysis, id: Int, name: Str, is_joint: Bool) -> Outcome {
  if name.is_blank() { return :waiting }
  renamed = renaming.rename(current, id, name, is_joint) catch refusal {
    return :refused(refusal.explain(current, id))
  }

  :ready(renamed.text)
}

fn extent(current: Analysis, id: Int, is_joint: Bool) -> Text {
  name = current.binding(id).name
  changed = targets.changed_uses(current, targets.target_of(current, id, is_joint))
  own = changed.size.with_noun("use", "uses")
  others = current.uses.count(use => use.mention.name == name)
    - changed.count(use => use.mention.name == name)
  match others {
    0 => "{own} will change."
    1 => "{own} will change. One other {name} isn't this symbol, and stays."
    else => "{own} will change. {others} other uses of {name} aren't this symbol, and stay."
  }
}

pub view RenameDialog(id: Int) {
  var name = ""
  var is_ticked = true
  live has_box = partners.has_partner(desk.current.scopes, id)
  live is_joint = @has_box and @is_ticked
  live outcome = try_name(desk.current, id, @name, @is_joint)

  <dialog.Dialog class="renaming" aria-label="Rename a symbol" on.close={desk.stop_renaming()}>
    <form on.submit={if @outcome is :ready(text) { desk.finish_renaming(text) }}>
      <h2>"Rename " <i>{desk.current.binding(id).name}</i></h2>
      <label>
        "New name"
        <input
          autofocus
          autocomplete="off"
          autocapitalize="off"
          spellcheck="false"
          placeholder={`m, x_1, y' or \delta`}
          value={edit @name}
        />
      </label>
      if @has_box {
        <label>
          <input type="checkbox" checked={edit @is_ticked}/>
          "In the statement and its proof"
        </label>
      }
      if @outcome is :refused(reason) {
        <p class="alert danger" role="alert">{reason}</p>
      } else {
        <p class="extent muted">{extent(desk.current, id, @is_joint)}</p>
      }
      if @outcome is :ready(text) {
        <div class="preview">
          <diff_view.Diff path="Preview" before={desk.text} after={text} layout={:inline}/>
        </div>
      }
      <footer>
        <button type="button" on.click={desk.stop_renaming()}>"Cancel"</button>
        <button class="primary" disabled={@outcome is not :ready(_)}>"Rename it"</button>
      </footer>
    </form>
  </dialog.Dialog>
}
