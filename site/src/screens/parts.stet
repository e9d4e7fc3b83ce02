// The editors' table of parts, from which a batch can be picked to discontinue.
import fields
import icons { Icon }
import extra/data_table { DataTable, column }
import ../batch
import ../forms/part_form { PartForm }
import ../frame { Frame }
import ../rules/catalog { Category, Part }
import ../store
import ../views/drawing { Drawing }
import ../views/labels { EditButton, PartLink, SaleStatus }
import ../wording

data Row { number: Text, name: Text, drawing: Category, category: Text, status: Text, cents: Int? }
pub Row is fields.Fields

fn row_for(number: Str, part: Part) -> Row {
  Row {
    number,
    name: part.name,
    drawing: part.category,
    category: part.category.label,
    status: wording.sale_status(part.is_on_sale),
    cents: if part.is_on_sale { part.cents } else { none },
  }
}

view Parts() at "/parts" in Frame {
  var is_adding = false
  var editing: Text? = none

  live rows = store.catalog.parts.map((number, part) => row_for(number, part))
  live columns = [
    column("number", "Number"),
    column("name", "Part", cell_class: "wrap"),
    column("category", "Category", filter: true),
    column("status", "Status", filter: true),
    column("cents", "Price", searchable: false),
    data_table.actions_column("Edit"),
  ]
  live table =
    data_table.table(@rows, row => row.number, @columns, default_sort: "number", selectable: true)
  live picked =
    @table.selected_rows().map(row => row.number).filter(number => store.catalog.is_on_sale(number))

  <title>"Parts · Successor"</title>
  <header>
    <hgroup>
      <h1>"Parts"</h1>
      <p>
        "{@rows.size.with_noun("number", "numbers")}, with {@rows.count(row => row.cents is not none)} on sale"
      </p>
    </hgroup>
    <a class="button" href="/prices"><Icon name={icons.clipboard_paste}/>"Paste prices"</a>
    <button disabled={@picked.is_empty()} on.click={batch.add_and_review(@picked)}>
      <Icon name={icons.package_x}/>"Discontinue selected…"
    </button>
    <button class="primary" on.click={@is_adding = true}>
      <Icon name={icons.plus}/>"Add a part"
    </button>
  </header>
  <DataTable table={@table} label="Parts" empty="There are no parts yet.">
    view cell(row, field) {
      match field {
        "number" => <span class="numbered">
          <Drawing category={row.drawing}/><PartLink number={row.number}/>
        </span>
        "status" => <SaleStatus is_on_sale={row.cents is not none}/>
        "cents" => if row.cents is some(cents) { {wording.price(cents)} }
        "actions" => <EditButton name={row.number} on.click={@editing = row.number}/>
        else => "{@table.cell_text(row, field)}"
      }
    }
  </DataTable>
  if @is_adding {
    <PartForm existing={none} on.close={@is_adding = false}/>
  }
  if @editing is some(number) { <PartForm existing={number} on.close={@editing = none}/> }
}
