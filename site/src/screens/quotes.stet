// The table of quotes, which marks those that are incomplete.
import fields
import icons { Icon }
import extra/data_table { DataTable, column }
import widgets/dialog
import ../forms/quote_form { QuoteForm }
import ../frame { Frame }
import ../notices { try_or_tell }
import ../quote_store
import ../rules/catalog { Catalog }
import ../rules/quote_book { Book }
import ../rules/tally { tallies }
import ../store
import ../wording

data Row { id: Text, name: Text, model: Text, lines: Int, total: Text, status: Text }
pub Row is fields.Fields

fn rows_for(catalog: Catalog, book: Book) -> List<Row> {
  found = tallies(catalog, book.values())
  List.filled_by(book.size, at => {
    (cents, status) = match found[at].total(catalog) {
      :complete(sum) => (sum, "Complete")
      :incomplete(sum) => (sum, "Incomplete")
    }

    Row {
      id: book.key_at(at),
      name: book.value_at(at).name,
      model: book.value_at(at).model,
      lines: found[at].lines.size,
      total: wording.money(cents),
      status,
    }
  })
}

view Quotes() at "/quotes" in Frame {
  var is_adding = false

  // The newest comes first.
  live rows = rows_for(store.catalog, quote_store.book).reversed()
  live columns = [
    column("name", "Quote", cell_class: "wrap"),
    column("model", "Machine", filter: true),
    column("lines", "Lines", searchable: false),
    column("total", "Total", sortable: false, numeric: true),
    column("status", "Status", filter: true),
  ]
  live table = data_table.table(@rows, row => row.id, @columns)

  <title>"Quotes · Successor"</title>
  <header>
    <hgroup><h1>"Quotes"</h1><p>"A whole repair as one order, at today's prices."</p></hgroup>
    <button class="primary" disabled={store.catalog.models.is_empty()} on.click={@is_adding = true}>
      <Icon name={icons.plus}/>"New quote"
    </button>
  </header>
  if store.catalog.models.is_empty() {
    <p class="muted">"A new quote needs a machine, and the catalog has none yet."</p>
  }
  <RescueButtons key={quote_store.is_unreadable}/>

  empty = if quote_store.is_unreadable {
    "No quotes can be shown."
  } else {
    "There are no quotes yet."
  }

  <DataTable table={@table} label="Quotes" empty={empty}>
    view cell(row, field) {
      match field {
        "name" => <a href="/quotes/{row.id}">{row.name}</a>
        "status" => <span class="status {if row.status == "Complete" { "success" } else { "danger" }}">
          {row.status}
        </span>
        else => "{@table.cell_text(row, field)}"
      }
    }
  </DataTable>
  if @is_adding { <QuoteForm on.close={@is_adding = false}/> }
}

// What can be done about saved quotes that can't be read, or once couldn't.
view RescueButtons() {
  var has_text = quote_store.rescue.unreadable_text() is not none

  if not @has_text { return }
  <div class="row">
    <button on.click={quote_store.rescue.download()}>
      <Icon name={icons.download}/>"Download the quotes that can't be read"
    </button>
    if quote_store.is_unreadable {
      <button class="danger" on.click={ask_to_replace()}>"Replace them…"</button>
    }
  </div>
}

action ask_to_replace() {
  skip if running

  left = quote_store.book.size.with_noun("quote", "quotes")
  if await dialog.confirm(
    "Replace the quotes that can't be read?",
    detail: "You'll be left with {left}, and Undo won't bring the others back. Download them first.",
    accept: "Replace",
    is_destructive: true,
  ) {
    try_or_tell(() => quote_store.replace_unreadable())
  }
}
