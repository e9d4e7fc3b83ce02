import ../rules/catalog { Category, Part, max_cents }
import ../store
import ./form_dialog { FormDialog }

type Dollars = Decimal(2)
type Price = Dollars where 0 <= it.units <= max_cents, "Enter a price from 0 to 999,999,999.99."

// `existing` is the number of the part to edit, or none for a new one.
pub view PartForm(existing: Text?, on.close) {
  var was: Part? = store.catalog.parts.get(existing else "")
  var number: Text = existing else ""
  var name: Text = @was?.name else ""
  var category: Category = @was?.category else :other
  var price: Price = Dollars.units(@was?.cents else 0)
  var is_on_sale = @was?.is_on_sale else true

  live part = Part {
    name: @name.trim(),
    category: @category,
    cents: @price.units,
    is_on_sale: @is_on_sale,
  }

  <FormDialog
    title={if existing is none { "New part" } else { "Edit {@number}" }}
    name={@number.trim()}
    save={:save_part(@number.trim(), @part, @was)}
    delete={if existing is none { none } else { :remove_part(@number) }}
    on.close={on.close()}
  >
    if existing is none {
      <label>"Number" <input required autofocus value={edit @number}/></label>
    }
    <label>"Name" <input required value={edit @name}/></label>
    <label>
      "Category"
      <select value={edit @category}>
        for choice in Category.all { <option value={choice.name}>{choice.label}</option> }
      </select>
    </label>
    <label>"Price in dollars" <input required inputmode="decimal" value={edit @price}/></label>
    if @was?.is_on_sale == true {
      <small class="muted">
        "To take it off sale, use Discontinue, which shows who depends on it."
      </small>
    } else {
      <label><input type="checkbox" checked={edit @is_on_sale}/>"It's on sale"</label>
    }
  </FormDialog>
}
