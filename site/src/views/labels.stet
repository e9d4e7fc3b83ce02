// The small labels that every screen uses for a part or a link.
import icons { Icon }
import ../rules/cautions { links_gone_round }
import ../rules/links { Kind }
import ../rules/order { Order }
import ../store
import ../wording
import ./unbroken { Unbroken }

pub view PartLink(number: Str, model: Str = "") {
  <a class="part-number" href={part_address(number, model)}>{number}</a>
}

pub fn part_address(number: Str, model: Str) -> Href {
  // An address can't have . or .. between slashes, and the screen finds the number without them.
  has_dots = number.split('/').list().any(piece => piece is "." | "..")
  path: Text = if has_dots { number.replace("/", " ") } else { number }
  if model.is_empty() { "/parts/{path}" } else { "/parts/{path}?model={model}" }
}

pub view SaleStatus(is_on_sale: Bool) {
  <span class="status" class.success={is_on_sale}>{wording.sale_status(is_on_sale)}</span>
}

pub view KindBadge(kind: Kind) {
  <span class="badge kind-{kind.name}">
    match kind {
      :one_way => <Icon name={icons.arrow_right}/>
      :both_ways => <Icon name={icons.arrow_left_right}/>
      :set => <Icon name={icons.split}/>
      :adapted => <Icon name={icons.puzzle}/>
    }
    {kind.label}
  </span>
}

// For an order that's given in one line, and goes round a stricter link.
pub view FitMark() {
  " "<span class="badge warning fit-mark">"Check the fit"</span>
}

pub view OrderSummary(order: Order, model: Str) {
  <Unbroken text={wording.summary(store.catalog, order)} numbers={order.lines.keys()}/>
  if not links_gone_round(store.catalog, model, order.chain).is_empty() { <FitMark/> }
}

pub view EditButton(name: Str, on.click) {
  <button class="ghost icon small" aria-label="Edit {name}" on.click={on.click()}>
    <Icon name={icons.pencil}/>
  </button>
}
