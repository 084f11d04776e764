// The frame of the dialogs for a group and a feature, which has their buttons and shows a refusal.
import widgets/dialog
import widgets/toasts

import ../rules/refusal { Refusal }
import ../rules/study { Study }
import ../workbench

// `save` and `delete` change the study. If one is refused, the dialog stays open and says why.
// `name` is that of what's being edited. Something new has none, and can't be deleted.
pub view EditDialog(
  noun: Str,
  name: Str?,
  save: fn(edit Study) fails Refusal,
  delete: fn(edit Study) fails Refusal,
  children: view(),
  on.add,
  on.close,
) {
  var problem = ""

  live title = if name is none { "Add a {noun}" } else { "Edit the {noun}" }

  fn is_accepted(make_change: fn(edit Study) fails Refusal) -> Bool {
    workbench.change(make_change) catch refusal {
      @problem = refusal.reason
      return false
    }

    true
  }

  fn press_save() {
    if not is_accepted(save) { return }
    if name is none { on.add() }
    on.close()
  }

  fn press_delete(gone: Str) {
    if not is_accepted(delete) { return }
    toasts.show("Deleted {gone}. Undo brings it back.")
    on.close()
  }

  <dialog.AlertDialog aria-label={@title} on.close={on.close()}>
    <form on.submit={press_save()} on.input={@problem = ""}>
      <h2>{@title}</h2>
      children()
      if not @problem.is_empty() { <p class="alert danger" role="alert">{@problem}</p> }
      <footer>
        if name is some(known) {
          <button type="button" class="ghost danger apart" on.click={press_delete(known)}>
            "Delete"
          </button>
        }
        <button type="button" on.click={on.close()}>"Cancel"</button>
        <button class="primary">"Save"</button>
      </footer>
    </form>
  </dialog.AlertDialog>
}
