// Finds the stricter links that a chain goes round. Only a larger set or an adapter can do that,
// and the extra pieces may be what makes it fit, so the list is offered with a warning.
import ./catalog { Catalog }
import ./chain { Chain }
import ./conflicts { Stricter, are_stricter, forbidden_part, has_enough, stricter_on }
import ./links { Item, Link }
import ./promises { count_below, goes_round, goes_round_at_top, in_set }

// A link is listed once for each place where the chain goes round it.
pub fn links_gone_round(catalog: Catalog, model: Str, chain: Chain) -> List<Link> {
  claim every link: Link { result.has(link) == goes_round(catalog, model, chain, link) }

  gone_round_within(stricter_on(catalog, model), chain)
}

// Whether the chain has any such warning. Many chains can share their machine's `stricter` links.
pub fn needs_fit_check(stricter: Stricter, chain: Chain) -> Bool {
  claim every catalog: Catalog, model: Text {
    if are_stricter(stricter, catalog, model) {
      result == any link: Link { goes_round(catalog, model, chain, link) }
    }
  }

  gone_round_within(stricter, chain).first() is not none
}

fn gone_round_within(stricter: Stricter, chain: Chain) -> List<Link> {
  claim every catalog: Catalog, model: Text, link: Link {
    if are_stricter(stricter, catalog, model) {
      result.has(link) == goes_round(catalog, model, chain, link)
    }
  }

  var found = gone_round_at_top(stricter, chain)
  for done, branch in chain.next {
    invariant every catalog: Catalog, model: Text, link: Link {
      if are_stricter(stricter, catalog, model) {
        found.has(link)
          == (goes_round_at_top(catalog, model, chain, link)
            or any i in 0..done { goes_round(catalog, model, chain.next[i], link) })
      }
    }

    found += gone_round_within(stricter, branch)
  }

  found
}

fn gone_round_at_top(stricter: Stricter, chain: Chain) -> List<Link> {
  claim every catalog: Catalog, model: Text, link: Link {
    if are_stricter(stricter, catalog, model) {
      result.has(link) == goes_round_at_top(catalog, model, chain, link)
    }
  }

  links = stricter.get(chain.part) else return []
  var below = List<Item>()
  add_items_below(edit below, chain)
  prove every part: Text { in_set(below, part) == count_below(chain, part) }
  var found = List<Link>()
  for done, link in links {
    invariant every catalog: Catalog, model: Text, it: Link {
      if are_stricter(stricter, catalog, model) {
        found.has(it) == (links[..done].has(it) and goes_round_at_top(catalog, model, chain, it))
      }
    }

    prove every catalog: Catalog, model: Text {
      if are_stricter(stricter, catalog, model) {
        is_unmet(link, links, below) == goes_round_at_top(catalog, model, chain, link)
      }
    }

    if is_unmet(link, links, below) { found.push(link) }
  }

  found
}

// Whether these items go against the link, which is one of a part's `stricter` ones.
fn is_unmet(link: Link, stricter: [read Link], items: [Item]) -> Bool {
  part = forbidden_part(link)
  items.any(item => item.part == part)
    and (link.replacement is :one_way(_) or not stricter.any(it => has_enough(items, part, it)))
}

// A part counts even if it's replaced in its turn, as an old adapter is.
fn add_items_below(edit items: List<Item>, chain: Chain) {
  claim every part: Text {
    in_set(items, part) == in_set(old items, part) + count_below(chain, part)
  }

  for done, branch in chain.next {
    invariant every part: Text {
      in_set(items, part)
        == in_set(old items, part) + chain.next[..done].sum(
          it => count_below(it, part) + if it.part == part { it.quantity } else { 0 }
        )
    }

    items.push(Item { part: branch.part, quantity: branch.quantity })
    add_items_below(edit items, branch)
  }
}
