// Where two links for a machine disagree about the same two parts, the stricter one wins.
import ./catalog { Catalog }
import ./links { Item, Link, Step }
import ./promises { in_set, is_allowed }

// One machine's links that restrict how a part may be replaced, by that part. They're borrowed,
// since a batch's preview works this out thousands of times.
pub type Restrictions = Map<Str, List<read Link>>

pub spec fn are_restrictions(found: Restrictions, catalog: Catalog, model: Str) -> Bool {
  every part: Text, link: Link {
    (found.get(part) is some(links) and links.has(link))
      == (catalog.links.has(link) and link.applies_to(model) and restricted_part(link) == part)
  }
}

pub fn restrictions_on(catalog: Catalog, model: Str) -> Restrictions {
  claim are_restrictions(result, catalog, model)

  var found = Restrictions()
  for link in catalog.links {
    if link.applies_to(model) and restricted_part(link) is some(part) {
      found.get_or_insert(part, []).push(link)
    }
  }

  found
}

fn restricted_part(link: Link) -> Str? {
  match link.replacement {
    :adapted(_, _) => link.original
    :one_way(part) => part
    :both_ways(_) | :set(_) => none
  }
}

// A link that keeps this step from being followed.
pub fn ruled_out_by(restrictions: Restrictions, step: Step) -> Link? {
  claim every catalog: Catalog, model: Text {
    if are_restrictions(restrictions, catalog, model) and step.link.steps().has(step) {
      (result is none) == is_allowed(catalog, model, step.link, step.source)
    }
  }

  stricter = try restrictions.get(step.source)
  match step.link.replacement {
    :one_way(_) | :both_ways(_) =>
      return stricter.first_where(it => forbids(it, step.items[0].part))
    :set(items) => {
      // A set of a single piece is a plain link under another name.
      if items is [only]
          and only.quantity == 1
          and stricter.first_where(it => is_one_way_from(it, only.part)) is some(link) {
        return link
      }

      for item in items {
        link = stricter.first_where(it => adapter_for(it, item.part) is not none) else continue
        if not stricter.any(it => has_enough(items, item.part, it)) { return link }
      }
    }
    :adapted(_, _) => {}
  }

  none
}

// Whether a restriction on a part keeps a plain link from leading to this other one.
fn forbids(link: Link, to: Str) -> Bool {
  is_one_way_from(link, to) or adapter_for(link, to) is not none
}

fn is_one_way_from(link: Link, part: Str) -> Bool {
  link.replacement is :one_way(_) and link.original == part
}

fn adapter_for(link: Link, part: Str) -> read Item? {
  if link.replacement is :adapted(successor, adapter) and successor == part {
    adapter
  } else {
    none
  }
}

// Whether a set has enough of the link's adapter for all that it has of the part.
fn has_enough(items: [Item], part: Str, link: Link) -> Bool {
  adapter = adapter_for(link, part) else return false
  count_of(items, adapter.part) / adapter.quantity >= count_of(items, part)
}

fn count_of(items: [Item], part: Str) -> i128 {
  claim result == in_set(items, part)

  items.sum(item => if item.part == part { i128(item.quantity) } else { 0 })
}
