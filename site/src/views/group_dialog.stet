// The dialog that adds a group, or renames or deletes one.
import ../rules/matrix { Group }
import ../rules/study { Study }
import ../rules/traits { Row }
import ./edit_dialog { EditDialog }

// Without a `group` it adds one, which starts with `traits`.
pub view GroupDialog(group: Group? = none, traits: Row = Row {}, on.close, on.add) {
  var name: Text = group?.name else ""
  var note: Text = group?.note else ""

  fn save(edit study: Study) {
    if group is some(known) {
      study.rename_group(known, @name, @note)
    } else {
      study.add_group(@name, @note, traits)
    }
  }

  <EditDialog
    noun="group"
    name={group?.name}
    save={it => save(edit it)}
    delete={it => if group is some(known) { it.remove_group(known) }}
    on.add={on.add()}
    on.close={on.close()}
  >
    <label>"Name" <input autofocus autocomplete="off" value={edit @name}/></label>
    <label>
      "Note"
      <input
        autocomplete="off"
        placeholder="Such as its Latin name or its deposit"
        value={edit @note}
      />
    </label>
  </EditDialog>
}
