// A form with one field, for the new name of an office or a kind.
import ./form_dialog { FormDialog }
import ../rules/refusal { Refusal }

pub view RenameDialog(
  title: Str,
  label: Str,
  name: Str,
  rename: later fn(Str) fails Refusal,
  on.close,
) {
  var typed: Text = name

  <FormDialog
    title={title}
    is_edited={@typed != name}
    save={() => await rename(copy @typed)}
    on.close={on.close()}
  >
    <label>{label} <input required maxlength="40" autocomplete="off" value={edit @typed}/></label>
  </FormDialog>
}
