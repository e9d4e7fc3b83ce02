// Where links for a machine disagree about the same two parts, the stricter one wins.
import ./catalog { Catalog }
import ./links { Item, Link, Step }
import ./promises { in_set, is_allowed, is_allowed_straight, is_forbidden, is_swap }
import ./runs { Runs, Swaps, are_swaps }

// One machine's links that restrict how a part may be replaced, by that part. They're borrowed,
// since a batch's preview works this out many times.
pub type Stricter = Map<Str, List<read Link>>

// All that it takes to judge one machine's steps, whichever parts are on sale.
pub type Restrictions { stricter: Stricter, runs: Runs }

pub spec fn are_restrictions(found: Restrictions, catalog: Catalog, model: Str) -> Bool {
  are_stricter(found.stricter, catalog, model) and are_swaps(found.runs.swaps, catalog, model)
}

pub spec fn are_stricter(found: Stricter, catalog: Catalog, model: Str) -> Bool {
  every part: Text, link: Link {
    (found.get(part) is some(links) and links.has(link))
      == (catalog.links.has(link) and link.applies_to(model) and restricted_part(link) == part)
  }
}

pub fn restrictions_on(catalog: Catalog, model: Str) -> Restrictions {
  claim are_restrictions(result, catalog, model)

  stricter = stricter_on(catalog, model)
  runs = Runs(swaps_on(catalog, model, stricter))
  Restrictions { stricter, runs }
}

pub fn stricter_on(catalog: Catalog, model: Str) -> Stricter {
  claim are_stricter(result, catalog, model)

  var found = Stricter()
  for link in catalog.links {
    if link.applies_to(model) and restricted_part(link) is some(part) {
      found.get_or_insert(part, []).push(link)
    }
  }

  found
}

fn swaps_on(catalog: Catalog, model: Str, stricter: Stricter) -> Swaps {
  proved require are_stricter(stricter, catalog, model)
  claim are_swaps(result, catalog, model)

  var swaps = Swaps()
  for done, link in catalog.links {
    invariant every from: Text, to: Text {
      (swaps.get(from) is some(others) and others.has(to))
        == (not is_forbidden(catalog, model, from, to)
          and any it in catalog.links[..done] { it.applies_to(model) and is_swap(it, from, to) })
    }

    if not link.applies_to(model) { continue }
    other = link.replacement.only_piece() else continue
    if may_swap(stricter, link.original, other) {
      swaps.get_or_insert(link.original, []).push(other)
    }

    if link.replacement is :both_ways(_) and may_swap(stricter, other, link.original) {
      swaps.get_or_insert(other, []).push(link.original)
    }
  }

  swaps
}

fn may_swap(stricter: Stricter, from: Str, to: Str) -> Bool {
  claim every catalog: Catalog, model: Text {
    if are_stricter(stricter, catalog, model) {
      result == not is_forbidden(catalog, model, from, to)
    }
  }

  not (stricter.get(from) is some(links) and links.any(it => forbids(it, to)))
}

fn restricted_part(link: Link) -> Str? {
  match link.replacement {
    :adapted(_, _) => link.original
    :one_way(part) => part
    :both_ways(_) | :set(_) => none
  }
}

// A link that keeps this step from being followed. For a swap, that may be one which forbids a part
// that further swaps lead on to.
pub fn ruled_out_by(catalog: Catalog, restrictions: Restrictions, step: Step) -> Link? {
  claim every model: Text {
    if are_restrictions(restrictions, catalog, model) and step.link.steps().has(step) {
      (result is none) == is_allowed(catalog, model, step.link, step.source)
    }
  }

  if ruled_out_straight(restrictions.stricter, step) is some(link) { return link }
  if step.link.replacement.only_piece() is none { return none }
  stricter = try restrictions.stricter.get(step.source)
  forbidden = stricter.map(link => forbidden_part(link))
  prove every model: Text, end: Text {
    if are_stricter(restrictions.stricter, catalog, model) {
      is_forbidden(catalog, model, step.source, end) == forbidden.has(end)
    }
  }

  prove if step.link.steps().has(step) {
    every to: Text {
      is_swap(step.link, step.source, to) == (to == step.items[0].part)
    }
  }

  stricter[try restrictions.runs.find_goal(catalog, step.source, step.items[0].part, forbidden)]
}

// The part that a stricter link keeps its restricted part from being swapped for.
pub fn forbidden_part(link: Link) -> Str {
  if link.replacement is :adapted(successor, _) { successor } else { link.original }
}

// A link between the same two parts that keeps this step from being followed.
fn ruled_out_straight(stricter: Stricter, step: Step) -> Link? {
  claim every catalog: Catalog, model: Text {
    if are_stricter(stricter, catalog, model) and step.link.steps().has(step) {
      (result is none) == is_allowed_straight(catalog, model, step.link, step.source)
    }
  }

  links = try stricter.get(step.source)
  match step.link.replacement {
    :one_way(_) | :both_ways(_) => return links.first_where(it => forbids(it, step.items[0].part))
    :set(items) => {
      // A set of a single piece is a plain link under another name.
      if items is [only]
          and only.quantity == 1
          and links.first_where(it => is_one_way_from(it, only.part)) is some(link) {
        return link
      }

      for item in items {
        link = links.first_where(it => adapter_for(it, item.part) is not none) else continue
        if not links.any(it => has_enough(items, item.part, it)) { return link }
      }
    }
    :adapted(_, _) => {}
  }

  none
}

// Whether one of a part's stricter links keeps a plain link from leading to this other one.
fn forbids(link: Link, to: Str) -> Bool {
  is_one_way_from(link, to) or adapter_for(link, to) is not none
}

fn is_one_way_from(link: Link, part: Str) -> Bool {
  link.replacement is :one_way(_) and link.original == part
}

fn adapter_for(link: Link, part: Str) -> read Item? {
  if link.replacement is :adapted(successor, adapter) and successor == part {
    adapter
  } else {
    none
  }
}

// Whether a set has enough of the link's adapter for all that it has of the part.
pub fn has_enough(items: [Item], part: Str, link: Link) -> Bool {
  claim result
    == (adapter_for(link, part) is some(it)
      and in_set(items, it.part) >= in_set(items, part) * it.quantity)

  adapter = adapter_for(link, part) else return false
  count_of(items, adapter.part) / adapter.quantity >= count_of(items, part)
}

fn count_of(items: [Item], part: Str) -> i128 {
  claim result == in_set(items, part)

  items.sum(item => if item.part == part { i128(item.quantity) } else { 0 })
}
