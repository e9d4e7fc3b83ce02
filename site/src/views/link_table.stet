// A table of links, each of which can be opened to edit.
import fields
import extra/data_table { column }
import ../forms/link_form { LinkForm }
import ../rules/links { Link }
import ../store
import ../wording
import ./labels { EditButton, KindBadge, PartLink }

data Row { id: Int, original: Text, name: Text, kind: Text, successors: Text, machines: Text }
pub Row is fields.Fields

fn row_for(link: Link) -> Row {
  Row {
    id: link.id,
    original: link.original,
    name: store.catalog.name_of(link.original),
    kind: link.replacement.kind().label,
    successors: wording.successors(link.forward()),
    machines: wording.machines(link.scope),
  }
}

pub view LinkTable(links: [Link], has_toolbar: Bool) {
  var editing: Link? = none

  live columns = [
    column("original", "Old part", cell_class: "wrap", also_shows: ["name"]),
    column("kind", "Kind", filter: true),
    column("successors", "Replaced by", cell_class: "wrap"),
    column("machines", "Applies to", cell_class: "wrap"),
    data_table.actions_column("Edit"),
  ]
  live rows = links.map(link => row_for(link))
  live table = data_table.table(@rows, row => "{row.id}", @columns, default_sort: "original")

  if has_toolbar { <data_table.Toolbar table={@table}/> }
  <data_table.Table table={@table} label="Links" empty="There are no links yet.">
    view cell(row, field) {
      link = links.first_where(it => it.id == row.id) else return
      match field {
        "original" => <span>
          <PartLink number={row.original}/>" "<span class="muted">{row.name}</span>
        </span>
        "kind" => <KindBadge kind={link.replacement.kind()}/>
        "actions" => <EditButton
          name="{row.original} to {row.successors}"
          on.click={@editing = link}
        />
        else => "{@table.cell_text(row, field)}"
      }
    }
  </data_table.Table>
  if has_toolbar or @table.page_count > 1 { <data_table.Footer table={@table}/> }
  if @editing is some(link) {
    <LinkForm key={link.id} was={link} on.close={@editing = none}/>
  }
}
