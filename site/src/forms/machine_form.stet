import ../rules/catalog { Model }
import ../store
import ../views/part_field { PartsField }
import ./form_dialog { FormDialog }

// `existing` is the code of the machine to edit, or none for a new one.
pub view MachineForm(existing: Text?, on.close) {
  var was: Model? = store.catalog.models.get(existing else "")
  var code: Text = existing else ""
  var draft: Model = @was else Model { name: "" }

  // A press on Save enters any number that's still in the field, too late for its warning to be
  // read.
  var warning = ""

  live model = Model { ..@draft, name: @draft.name.trim(), years: @draft.years.trim() }

  <FormDialog
    title={if existing is none { "New machine" } else { "Edit the {@code}" }}
    name="the {@code.trim()}"
    save={:save_model(@code.trim(), @model, @was)}
    delete={if existing is none { none } else { :remove_model(@code) }}
    warning={@warning}
    on.close={on.close()}
  >
    if existing is none {
      <label>"Model code" <input required autofocus value={edit @code}/></label>
    }
    <label>"Name" <input required value={edit @draft.name}/></label>
    <label>"Years made" <input value={edit @draft.years}/></label>
    <PartsField
      id="manual"
      label="Numbers in its manual"
      chosen={@draft.manual}
      on.change={@draft.manual = value}
      on.warn={@warning = value}
    />
  </FormDialog>
}
