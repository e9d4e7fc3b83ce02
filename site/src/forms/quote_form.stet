// Starts a quote, and opens it.
import page
import router
import widgets/dialog
import ../quote_store
import ../rules/quote { Quote }
import ../store

pub view QuoteForm(on.close) {
  var name = ""
  var model = store.catalog.model_or_first("")
  var problem = ""

  fn create() {
    id = page.uuid()
    quote_store.apply(id, :create(Quote { name: @name.trim(), model: @model })) catch refusal {
      @problem = refusal.message
      return
    }

    router.push("/quotes/{id}")
  }

  <dialog.AlertDialog aria-label="New quote" on.close={on.close()}>
    <form on.submit={create()}>
      <h2>"New quote"</h2>
      <label>"Name" <input required autofocus value={edit @name} on.input={@problem = ""}/></label>
      <label>
        "Machine"
        <select value={edit @model}>
          for code, machine in store.catalog.models {
            <option value={code}>"{code} {machine.name}"</option>
          }
        </select>
      </label>
      if not @problem.is_empty() { <p class="alert danger" role="alert">{@problem}</p> }
      <footer>
        <button type="button" on.click={on.close()}>"Cancel"</button>
        <button class="primary">"Create"</button>
      </footer>
    </form>
  </dialog.AlertDialog>
}
