// Where a quoted number is typed in.
import router
import ../frame { Frame }
import ../rules/links { Kind }
import ../rules/search { bare, exact_part }
import ../store
import ../views/labels { KindBadge, part_address }
import ../views/manual_page { ManualPage }
import ../views/part_field { PartField }

view Home(edit model: Text = "") at "/" in Frame {
  var typed = ""
  live chosen = store.catalog.model_or_first(@model)

  fn open(number: Str) {
    if bare(number).is_empty() { return }
    router.push(part_address(exact_part(store.catalog, number) else number.trim(), @chosen))
  }

  <title>"Successor · Spare part catalog"</title>
  <div class="hero">
    <div class="stack">
      <p class="eyebrow">"Spare part catalog"</p>
      <h1>"The manual is thirty years old. What do you order today?"</h1>
      <p class="muted">
        "Follow any old number through its replacements, sets and adapters to the parts that fit the machine and are still on sale."
      </p>
      <form on.submit={open(@typed)}>
        <label>
          "Machine"
          <select value={@chosen} on.change={@model = value}>
            for code, machine in store.catalog.models {
              <option value={code}>"{code} {machine.name}"</option>
            }
          </select>
        </label>
        <div class="quote">
          <PartField
            text={edit @typed}
            id="quoted"
            label="Part number"
            placeholder="As printed, or a name"
            on.pick={open(value)}
          />
          <button class="primary">"Follow it"</button>
        </div>
      </form>
    </div>
    if store.catalog.models.is_empty() {
      <div class="empty">
        <h2>"There are no machines yet."</h2>
        <a href="/parts">"Add some parts, and then a machine that uses them"</a>
      </div>
    } else {
      <ManualPage code={@chosen}/>
    }
  </div>
  <Examples/>
}

table Example | kind: Kind | number: Str | model: Str | story: Str {
  spindle     | :adapted   | "41-2207"   | "GT-12"    | "One spindle became five parts, with its adapter."
  blades      | :set       | "45-0310"   | "GT-16"    | "A kit of packs, whose quantities multiply."
  filter      | :both_ways | "30-0816"   | "RT-5"     | "A filter that's found by way of its twin."
  cable       | :one_way   | "52-7740"   | "RM-30"    | "A dead end, since the link can't be reversed."
}

// These are about the sample, so each goes when its part or its machine does.
view Examples() {
  <div class="examples">
    for example in Example.all
        if store.catalog.parts.has(example.number) and store.catalog.models.has(example.model) {
      <a class="card" href={part_address(example.number, example.model)}>
        <KindBadge kind={example.kind}/>
        <span><span class="part-number">{example.number}</span>" on the {example.model}"</span>
        <span class="muted">{example.story}</span>
      </a>
    }
  </div>
}
