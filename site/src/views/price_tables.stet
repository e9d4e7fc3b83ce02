// The parts that a price list would change, and the rows of it that are skipped.
import fields
import extra/data_table { Query, column }
import ../rules/price_list { Skipped }
import ../rules/price_updates { Update, Updates }
import ../wording { price }
import ./labels { PartLink }

// The whole list is applied at once, so none of it is left on another page.
const one_page = Query { page_size: u32.max_value() }

data UpdateRow { number: Text, name: Text, today: Text, afterward: Text }
pub UpdateRow is fields.Fields

pub view UpdatesTable(updates: Updates) {
  live rows = updates.map((number, update) => {
    UpdateRow {
      number,
      name: update.was.name,
      today: price(update.was.cents),
      afterward: afterward(update),
    }
  })

  live columns = [
    column("number", "Number", sortable: false),
    column("name", "Part", sortable: false, cell_class: "wrap"),
    column("today", "Today", sortable: false, numeric: true),
    column("afterward", "Afterward", sortable: false, numeric: true, cell_class: "wrap"),
  ]
  live table = data_table.table(@rows, row => row.number, @columns, query: one_page)

  <section class="updates stack">
    <h2>"Parts that would change"</h2>
    <data_table.Table table={@table} label="Parts that would change" empty="There are none.">
      view cell(row, field) {
        match field {
          "number" => <PartLink number={row.number}/>
          else => "{@table.cell_text(row, field)}"
        }
      }
    </data_table.Table>
  </section>
}

fn afterward(update: Update) -> Text {
  match update.offer {
    :price(cents) if update.was.is_on_sale => price(cents)
    :price(cents) => "{price(cents)}, still discontinued"
    :no_longer_available => "Discontinued"
  }
}

data SkippedRow { place: Int, text: Text, reason: Text }
pub SkippedRow is fields.Fields

pub view SkippedTable(skipped: List<Skipped>) {
  live rows = skipped.map(it => SkippedRow {
    place: it.row.place,
    text: it.row.text,
    reason: it.reason.label,
  })

  live columns = [
    column("text", "Pasted", sortable: false, cell_class: "pasted"),
    column("reason", "Reason", sortable: false, cell_class: "wrap"),
    column("place", "Row", sortable: false),
  ]
  live table = data_table.table(@rows, row => "{row.place}", @columns, query: one_page)

  <section class="skipped stack">
    <h2>"Skipped rows"</h2>
    <data_table.Table table={@table} label="Skipped rows"/>
  </section>
}
