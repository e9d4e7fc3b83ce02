// One line of a quote, with its list, its other ways and its chain.
import icons { Icon }
import ../quote_wording
import ../rules/guide { Guide }
import ../rules/order { Order }
import ../rules/quote { Line }
import ../rules/quote_edits { Edit, Pick }
import ../rules/search { exact_part }
import ../rules/tally { TalliedLine }
import ../rules/ways { all_orders }
import ../store
import ./chain_view { ChainView }
import ./labels { PartLink }
import ./one_line { OrderSummary }
import ./unbroken { Unbroken }
import ./way_buttons { Ways }

pub view QuoteLine(guide: Guide, tallied: TalliedLine, on.revise: Edit) {
  live line = tallied.line
  live number = exact_part(guide.catalog, @line.number)
  live taken: Order? = if tallied.supply is :on_order(order) { order } else { none }
  live ways = match (@number, tallied.supply) {
    (some(known), :on_order(_) | :out_of_date(_) | :too_large) =>
      all_orders(guide, known, @line.quantity)
    else => []
  }

  <li class="line" class.left-off={@taken is none}>
    <div class="top">
      <p>
        <small class="muted">"Line {tallied.place}"</small>
        <span class="quoted part-number">
          // An unknown row may have a quantity of its own in it.
          if @number is not none or @line.quantity > 1 { "{@line.quantity.with_commas()} × " }
          if @number is some(known) {
            <PartLink number={known} model={guide.model}/>
          } else {
            <Unbroken text={@line.number}/>
          }
        </span>
        if @number is some(known) { <span>{store.catalog.name_of(known)}</span> }
      </p>
      <input
        class="screen-only"
        type="number"
        min="1"
        aria-label="How many on line {tallied.place}"
        value={@line.quantity}
        on.change={on.revise(:set_quantity(@line, value))}
      />
      <button
        class="ghost icon screen-only"
        aria-label="Remove line {tallied.place}"
        on.click={on.revise(:remove(@line))}
      >
        <Icon name={icons.x}/>
      </button>
    </div>
    <Given tallied={tallied} model={guide.model}/>
    if @ways.size > (if @taken is none { 0 } else { 1 }) {
      <Ways
        orders={@ways}
        shown={@taken}
        model={guide.model}
        on.pick={on.revise(:pick([Pick { line: @line, way: value }], guide.model))}
      />
    }
    match tallied.supply {
      :on_order(order) => <FoldedChain label="chain" order={order} model={guide.model}/>
      :out_of_date(best) => <FoldedChain
        label="chain for today's best"
        order={best}
        model={guide.model}
      />
      else => {}
    }
  </li>
}

view Given(tallied: TalliedLine, model: Str) {
  match tallied.supply {
    :on_order(order) => <p class="given"><OrderSummary order={order} model={model}/></p>
    :out_of_date(best) => <div class="versus">
      <span class="badge warning">"Out of date"</span>
      <OldList line={tallied.line}/>
      <p>
        <small class="muted">"Today's best"</small>
        <span class="best"><OrderSummary order={best} model={model}/></span>
      </p>
    </div>
    other => <div class="versus">
      <span class="badge danger">
        if other is :unknown { "Unknown" } else { "Can't be supplied" }
      </span>
      if tallied.line.list is not none { <OldList line={tallied.line}/> }
    </div>
  }
}

view OldList(line: Line) {
  <p>
    <small class="muted">"It had"</small>
    <span class="had">
      <Unbroken text={quote_wording.old_list(line)} numbers={line.list?.keys() else []}/>
    </span>
  </p>
}

// A chain may have 500 entries, so it's only drawn when it's asked for.
view FoldedChain(label: Str, order: Order, model: Str) {
  var is_open = false

  <button class="link screen-only" aria-expanded={@is_open} on.click={@is_open = not @is_open}>
    "{if @is_open { "Hide" } else { "Show" }} the {label}"
  </button>
  if @is_open { <ChainView chain={order.chain} model={model}/> }
}
