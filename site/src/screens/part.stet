// One number, and what to order in its place for the chosen machine.
import ../frame { Frame }
import ../rules/catalog { Part }
import ../rules/guide { Guide }
import ../rules/links { Quantity }
import ../rules/order { answer }
import ../rules/search { exact_part, find_parts }
import ../store
import ../views/drawing { Drawing }
import ../views/labels { PartLink, SaleStatus }
import ../views/outcome { Outcome }
import ../views/part_tools { PartTools }

view PartScreen(
  quoted: Text,
  edit model: Text = "",
  edit quantity: Quantity = 1,
) at "/parts/{quoted}" in Frame {
  number: Text = exact_part(store.catalog, quoted) else quoted

  <title>"{number} · Successor"</title>
  if store.catalog.parts.get(number) is some(part) {
    <Heading number={number} part={part}/>
    <div class="choices screen-only">
      <MachineTiles number={number} model={edit @model}/>
      <label>"How many" <input type="number" min="1" value={edit @quantity}/></label>
    </div>
    if store.catalog.models.has(@model) {
      <Outcome key={@model} number={number} model={@model} quantity={@quantity}/>
    } else {
      <p class="alert primary">
        "Choose the machine to see what to order. The answer can differ from one to the next."
      </p>
    }
    <PartTools number={number}/>
  } else {
    <Unknown number={number} model={@model}/>
  }
}

view Unknown(number: Str, model: Str) {
  live near = find_parts(store.catalog, number)

  <h1>"{number} isn't in the catalog"</h1>
  if not @near.is_empty() {
    <p>"Could it be one of these?"</p>
    <ul class="list">
      for other in @near {
        <li>
          <div>
            <PartLink number={other} model={model}/><small>{store.catalog.name_of(other)}</small>
          </div>
        </li>
      }
    </ul>
  }
  <p><a href="/?model={model}">"Look up another number"</a></p>
}

view Heading(number: Str, part: Part) {
  <header class="heading">
    <div class="plate"><Drawing category={part.category}/></div>
    <hgroup>
      <p class="row">
        <span class="part-number">{number}</span><SaleStatus is_on_sale={part.is_on_sale}/>
      </p>
      <h1>{part.name}</h1>
    </hgroup>
  </header>
}

// Any more than this would push the list to order down the window.
const most_unlisted_tiles = 5

view MachineTiles(number: Str, edit model: Text) {
  var is_unfolded = false

  live codes = store.catalog.models.keys()
  live unlisted = @codes.filter(code => not store.catalog.numbers_on(code).has(number))
  live foldable = if @unlisted.size > most_unlisted_tiles {
    @unlisted.filter(code => code != @model)
  } else {
    []
  }

  <div class="machines" role="group" aria-label="Machine">
    for code in @codes if @is_unfolded or not @foldable.has(code) {
      <MachineButton
        number={number}
        code={code}
        is_listed={not @unlisted.has(code)}
        is_chosen={code == @model}
        on.choose={@model = code}
      />
    }
    if not @foldable.is_empty() {
      <button
        class="ghost fold"
        aria-expanded={@is_unfolded}
        on.click={@is_unfolded = not @is_unfolded}
      >
        "{if @is_unfolded { "Hide" } else { "Show" }} {@foldable.size} not listed"
      </button>
    }
  </div>
}

view MachineButton(number: Str, code: Str, is_listed: Bool, is_chosen: Bool, on.choose) {
  <button
    class="plain machine"
    class.unlisted={not is_listed}
    aria-pressed={is_chosen}
    on.click={on.choose()}
  >
    <b>{code}</b>
    <small>{store.catalog.models.get(code)?.name else ""}</small>
    if is_listed {
      match answer(Guide(store.catalog, code), number) {
        :found(order) => <small class="verdict success">
          "{order.lines.size.with_noun("part", "parts")} to order"
        </small>
        :nothing => <small class="verdict danger">"No answer"</small>
        :too_large => <small class="verdict warning">"Too large to list"</small>
      }
    } else {
      <small class="verdict">"Not listed"</small>
    }
  </button>
}
