// The machines, and how much of each one's manual can still be supplied.
import fields
import icons { Icon }
import extra/data_table { column }
import ../forms/machine_form { MachineForm }
import ../frame { Frame }
import ../rules/catalog { Model }
import ../rules/conflicts { stricter_on }
import ../rules/guide { Guide }
import ../rules/order { answer }
import ../rules/short_answer { ShortAnswer, short_answer }
import ../store
import ../views/labels { PartLink }
import ../views/one_line { OneLine }

view Machines(edit model: Text = "") at "/machines" in Frame {
  var is_adding = false
  var editing: Text? = none

  live chosen = store.catalog.model_or_first(@model)

  <title>"Machines · Successor"</title>
  <header>
    <hgroup><h1>"Machines"</h1><p>"How much of each manual can still be supplied."</p></hgroup>
    <button class="primary" on.click={@is_adding = true}>
      <Icon name={icons.plus}/>"Add a machine"
    </button>
  </header>
  <div class="fleet">
    for code, machine in store.catalog.models {
      <button class="plain" aria-pressed={code == @chosen} on.click={@model = code}>
        <Coverage code={code} machine={machine}/>
      </button>
    }
  </div>
  if store.catalog.models.get(@chosen) is some(machine) {
    <div class="row">
      <h2>"The {@chosen}'s manual today"</h2>
      <button class="end" on.click={@editing = @chosen}>
        <Icon name={icons.pencil}/>"Edit machine"
      </button>
    </div>
    <ManualTable key={@chosen} code={@chosen} machine={machine}/>
  } else {
    <p class="empty">"There are no machines yet."</p>
  }
  if @is_adding {
    <MachineForm existing={none} on.close={@is_adding = false}/>
  }
  if @editing is some(code) {
    <MachineForm existing={code} on.close={@editing = none}/>
  }
}

view Coverage(code: Str, machine: Model) {
  live guide = Guide(store.catalog, code)
  live answered = machine.manual.count(number => @guide.has_answer(number))

  <b>{code}</b>
  <span>{machine.name}</span>
  <small class="muted">{machine.years}</small>
  <span class="bar" aria-hidden="true">
    <span class="answered" style.flex-grow="{@answered}"></span>
    <span class="unanswered" style.flex-grow="{machine.manual.size - @answered}"></span>
  </span>
  <small class="coverage">"{@answered} of {machine.manual.size} answered"</small>
}

// `today` is only for sorting. What's drawn is the number's answer, with its mark.
data Row { number: Text, name: Text, today: Text }
pub Row is fields.Fields

fn answers_for(guide: Guide, manual: [Text]) -> Map<Text, ShortAnswer> {
  stricter = stricter_on(guide.catalog, guide.model)
  Map.of(manual, number => (number, short_answer(stricter, answer(guide, number))))
}

view ManualTable(code: Str, machine: Model) {
  live guide = Guide(store.catalog, code)
  live answers = answers_for(@guide, machine.manual)
  live rows = @answers.map((number, today) => Row {
    number,
    name: store.catalog.name_of(number),
    today: one_line.sort_key(store.catalog, today),
  })

  live columns = [
    column("number", "In the manual"),
    column("name", "Part", cell_class: "wrap"),
    column("today", "To order", cell_class: "wrap"),
  ]
  live table = data_table.table(@rows, row => row.number, @columns)

  <data_table.Table table={@table} label="Manual" empty="This manual lists no parts yet.">
    view cell(row, field) {
      today = @answers.get(row.number) else return
      match field {
        "number" => <PartLink number={row.number} model={code}/>
        "today" => <span class="today" class.danger={today is :nothing}>
          <OneLine answer={today} catalog={store.catalog} keeps_numbers_whole={false}/>
        </span>
        else => "{row.name}"
      }
    }
  </data_table.Table>
  if @table.page_count > 1 { <data_table.Footer table={@table}/> }
}
