// The small labels that every screen uses for a part or a link.
import icons { Icon }
import ../rules/links { Kind }

pub view PartLink(number: Str, model: Str = "") {
  <a class="part-number" href={part_address(number, model)}>{number}</a>
}

pub fn part_address(number: Str, model: Str) -> Href {
  if model.is_empty() { "/parts/{number}" } else { "/parts/{number}?model={model}" }
}

pub view SaleStatus(is_on_sale: Bool) {
  <span class="status" class.success={is_on_sale}>
    if is_on_sale { "On sale" } else { "Discontinued" }
  </span>
}

pub view KindBadge(kind: Kind) {
  <span class="badge kind-{kind.name}">
    match kind {
      :one_way => <Icon name={icons.arrow_right}/>
      :both_ways => <Icon name={icons.arrow_left_right}/>
      :set => <Icon name={icons.split}/>
      :adapted => <Icon name={icons.puzzle}/>
    }
    {kind.label}
  </span>
}
