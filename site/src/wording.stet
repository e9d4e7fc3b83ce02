// How the page puts amounts, links and orders into words.
import ./rules/catalog { Catalog, is_price }
import ./rules/cautions { links_gone_round }
import ./rules/changes { Change }
import ./rules/conflicts { forbidden_part }
import ./rules/impact { Loss }
import ./rules/links { Link, Scope, Step }
import ./rules/obstacles { Obstacle }
import ./rules/order { Order, Total, line_cents, list_total }

pub fn money(cents: i128) -> Text { "${with_commas(cents / 100)}.{Int(cents % 100).zero_pad(2)}" }

pub fn with_commas(number: i128) -> Text {
  if number < 1000 { return "{number}" }
  "{with_commas(number / 1000)},{Int(number % 1000).zero_pad(3)}"
}

expect money(5) == "$0.05" and money(100_200_340) == "$1,002,003.40"

// What some of one part costs.
pub fn price(cents: i128) -> Text {
  if is_price(cents) { money(cents) } else { "No price" }
}

pub fn label_and_amount(total: Total) -> (Text, Text) {
  match total {
    :complete(cents) => ("Total", money(cents))
    :incomplete(cents) => ("Total (incomplete)", money(cents))
  }
}

// The last row of a copied list.
pub fn total_text(total: Total) -> Text {
  (label, sum) = label_and_amount(total)
  "{label} {sum}"
}

pub fn sale_status(is_on_sale: Bool) -> Str {
  if is_on_sale { "On sale" } else { "Discontinued" }
}

pub fn machines(scope: Scope) -> Text {
  match scope {
    :all_models => "All machines"
    :only([]) => "No machines"
    :only(models) => "Only {models.join(", ")}"
  }
}

pub fn unlisted(number: Str, model: Str) -> Text {
  "{number} isn't in the {model}'s manual, and replaces nothing that is. Check that it fits."
}

// A warning for each two parts between which the order goes round a stricter link.
pub fn cautions(catalog: Catalog, order: Order, model: Str) -> List<Text> {
  links = links_gone_round(catalog, model, order.chain)
  distinct(links.map(link => "{caution(link, links)} Check that it fits."))
}

fn caution(link: Link, all: [Link]) -> Text {
  (older, newer) = (link.original, link.forward().items[0].part)
  if link.replacement is :one_way(_) {
    return "{newer} replaces {older} one way only, and this list goes the other way."
  }

  // Any one of the adapters between the two would do.
  adapters = all.filter_map(other => {
    :adapted(part, adapter) = other.replacement else return none
    if other.original == older and part == newer {
      amount(adapter.part, adapter.quantity)
    } else {
      none
    }
  })

  needed = "adapter {distinct(adapters).join(" or ")}"
  "{newer} needs {needed} to replace {older}, and this list may be short of it."
}

fn distinct(texts: [Text]) -> List<Text> { Set.of(texts).keys() }

// What a step leads to, as in "A + 2 × B".
pub fn successors(step: Step) -> Text {
  joint = if step.link.replacement is :adapted(_, _) { " with adapter " } else { " + " }
  step.items.map(item => amount(item.part, item.quantity)).join(joint)
}

pub fn amount(part: Str, quantity: i128) -> Text {
  if quantity == 1 { part } else { "{with_commas(quantity)} × {part}" }
}

// The order as plain text, to paste into a message.
pub fn order_text(catalog: Catalog, order: Order, model: Str) -> Text {
  quoted = order.chain.part
  var text = "For {order.chain.quantity} × {quoted} on the {model}:\n"
  adapters = order.chain.adapters()
  for part, quantity in order.lines {
    text += "{part_text(catalog, part, quantity, adapters.get(part) else 0)}\n"
  }

  text += total_text(list_total(catalog, order.lines))
  if not catalog.numbers_on(model).has(quoted) { text += "\n{unlisted(quoted, model)}" }
  for warning in cautions(catalog, order, model) { text += "\n{warning}" }
  text
}

// One row of a copied list.
pub fn part_text(catalog: Catalog, part: Str, quantity: i128, as_adapters: i128) -> Text {
  cost = price(line_cents(catalog, part, quantity))
  mark = if as_adapters == 0 { "" } else { " ({to_make_it_fit(as_adapters, quantity)})" }
  "{quantity} × {part} {catalog.name_of(part)}, {cost}{mark}"
}

pub fn to_make_it_fit(as_adapters: i128, quantity: i128) -> Text {
  "Needed to make it fit: {with_commas(as_adapters)} of {with_commas(quantity)}"
}

pub fn contents(catalog: Catalog) -> Text {
  parts = catalog.parts.size.with_noun("part", "parts")
  links = catalog.links.size.with_noun("link", "links")
  "{parts}, {links} and {catalog.models.size.with_noun("machine", "machines")}"
}

pub fn places(losses: [Loss]) -> Text {
  first_few(losses.map(loss => "{loss.number} on the {loss.model}"), 6)
}

fn first_few(names: [Text], most: Int) -> Text {
  if names.size <= most { return names.join(", ") }
  "{names[..most].join(", ")} and {names.size - most} more"
}

// What Undo and Redo call a change.
pub fn change_name(change: Change) -> Text {
  match change {
    :save_part(number, _, was) => "{saving(was is none)} {number}"
    :save_model(code, _, was) => "{saving(was is none)} the {code}"
    :save_link(link, was) => "{saving(was is none)} {link_name(link)}"
    :remove_part(number) => "the deletion of {number}"
    :remove_model(code) => "the deletion of the {code}"
    :remove_link(link) => "the deletion of {link_name(link)}"
    :discontinue(batch, _) => "the discontinuing of {first_few(batch, 3)}"
    :price_list(updates, _) => "the price list for {first_few(updates.keys(), 3)}"
    :replace_all(_) => "the replacement of the whole catalog"
  }
}

fn saving(is_new: Bool) -> Str {
  if is_new { "the addition of" } else { "the change to" }
}

fn link_name(link: Link) -> Text {
  "the link from {link.original} to {successors(link.forward())}"
}

pub fn obstacle(found: Obstacle) -> Text {
  match found {
    :no_successor(part) => "{part} is discontinued, and no link leads on from it."
    :other_machines(step) => "The link from {step.source} to {successors(step)} isn't for this machine. {machines(step.link.scope)} can use it."
    :ruled_out(step, stricter) => {
      kind = if stricter.replacement is :one_way(_) { "one-way link" } else { "link" }
      winner = "the {kind} from {stricter.original} to {successors(stricter.forward())}"
      ruling = "The link from {step.source} to {successors(step)} is ruled out by {winner}."
      end = forbidden_part(stricter)
      if step.items.any(item => item.part == end) { return ruling }
      "{ruling} Further swaps lead on from {successors(step)} to {end}."
    }
    :incomplete(step, missing) => {
      verb = if missing.size == 1 { "has" } else { "have" }
      "{step.source} leads to {successors(step)}, but {missing.join(" and ")} {verb} no answer."
    }
    :wrong_way(link) =>
      "Don't order {link.original} instead. This part replaces it, but that only works one way."
  }
}

// For a drawing, where text can't wrap.
pub fn shortened(text: Str, most: Int) -> Text {
  if text.char_count() <= most { text } else { "{text.first_bytes(most - 1)}…" }
}
