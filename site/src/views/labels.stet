// The small labels that every screen uses for a part or a link.
import icons { Icon }
import ../rules/links { Kind }
import ../wording

pub view PartLink(number: Str, model: Str = "") {
  <a class="part-number" href={part_address(number, model)}>{number}</a>
}

pub fn part_address(number: Str, model: Str) -> Href {
  // An address can't have . or .. between slashes, and the screen finds the number without them.
  has_dots = number.split('/').list().any(piece => piece is "." | "..")
  path: Text = if has_dots { number.replace("/", " ") } else { number }
  if model.is_empty() { "/parts/{path}" } else { "/parts/{path}?model={model}" }
}

pub view SaleStatus(is_on_sale: Bool) {
  <span class="status" class.success={is_on_sale}>{wording.sale_status(is_on_sale)}</span>
}

pub view KindBadge(kind: Kind) {
  <span class="badge kind-{kind.name}">
    match kind {
      :one_way => <Icon name={icons.arrow_right}/>
      :both_ways => <Icon name={icons.arrow_left_right}/>
      :set => <Icon name={icons.split}/>
      :adapted => <Icon name={icons.puzzle}/>
    }
    {kind.label}
  </span>
}

pub view EditButton(name: Str, on.click) {
  <button class="ghost icon small" aria-label="Edit {name}" on.click={on.click()}>
    <Icon name={icons.pencil}/>
  </button>
}
