// The dialog that adds a group, or renames or deletes one.
import widgets/dialog
import widgets/toasts

import ../rules/matrix { Group }
import ../rules/traits { Row }
import ../workbench

// Without a `group` it adds one, which starts with `traits`.
pub view GroupDialog(group: Group? = none, traits: Row = Row {}, on.close, on.add) {
  var name: Text = group?.name else ""
  var note: Text = group?.note else ""
  var problem = ""

  live title = if group is none { "Add a group" } else { "Edit the group" }

  fn save() {
    workbench.change(it => {
      if group is some(known) {
        it.rename_group(known, @name, @note)
      } else {
        it.add_group(@name, @note, traits)
      }
    }) catch refusal {
      @problem = refusal.reason
      return
    }

    if group is none { on.add() }
    on.close()
  }

  fn delete(known: Group) {
    workbench.change(it => it.remove_group(known)) catch refusal {
      @problem = refusal.reason
      return
    }

    toasts.show("Deleted {known.name}. Undo brings it back.")
    on.close()
  }

  <dialog.AlertDialog aria-label={@title} on.close={on.close()}>
    <form on.submit={save()} on.input={@problem = ""}>
      <h2>{@title}</h2>
      <label>"Name" <input autofocus autocomplete="off" value={edit @name}/></label>
      <label>
        "Note"
        <input
          autocomplete="off"
          placeholder="Such as its Latin name or its deposit"
          value={edit @note}
        />
      </label>
      if not @problem.is_empty() { <p class="alert danger" role="alert">{@problem}</p> }
      <footer>
        if group is some(known) {
          <button type="button" class="ghost danger apart" on.click={delete(known)}>
            "Delete"
          </button>
        }
        <button type="button" on.click={on.close()}>"Cancel"</button>
        <button class="primary">"Save"</button>
      </footer>
    </form>
  </dialog.AlertDialog>
}
