// Turns a chain into the list that a customer orders from.
import ./catalog { Catalog }
import ./chain { Chain, TooLarge, follow, needs_at_most }
import ./guide { Guide }
import ./links { PartNumber, Quantity }
import ./promises { all_swaps_fit, is_sound, no_run_goes_round, needed, never_returns }
import ./sizes { can_be_listed, entries, pieces }

// How many of each part to order.
pub type Lines = Map<PartNumber, Quantity>

pub data Order { chain: Chain, lines: Lines }

pub type Answer = found(Order) | nothing | too_large

pub fn answer(guide: Guide, number: Str, quantity: Quantity = 1) -> Answer {
  claim (result is :nothing) == not guide.has_answer(number)
  claim if result is :found(order) { is_right(guide, number, quantity, order) }
  claim if result is :too_large {
    not can_be_listed(entries(guide, number), pieces(guide, number, quantity))
  }

  // Whatever the chain says, nobody is told to order a part that can't be bought.
  claim if result is :found(order) {
    every part, _ in order.lines { guide.catalog.is_on_sale(part) }
  }

  found = follow(guide, number, quantity) catch _ { return :too_large }
  chain = found else return :nothing
  proof ends_on_sale(guide.catalog, guide.model, chain)
  proof no_run_goes_round(guide.catalog, guide.model, chain)
  :found(order_for(chain) catch _ { return :too_large })
}

// The chains may differ. Two answers that are both too large to list can't be told apart.
pub fn is_same_list(a: Answer, b: Answer) -> Bool {
  match (a, b) {
    (:found(one), :found(other)) => one.lines == other.lines
    (:nothing, :nothing) | (:too_large, :too_large) => true
    else => false
  }
}

pub spec fn is_right(guide: Guide, number: Str, quantity: Int, order: Order) -> Bool {
  order.chain.part == number
    and order.chain.quantity == quantity
    and is_sound(guide.catalog, guide.model, order.chain)
    and never_returns(order.chain)
    and all_swaps_fit(guide.catalog, guide.model, order.chain)
    and every part: Text { count_in(order.lines, part) == needed(order.chain, part) }
}

pub spec fn count_in(lines: Lines, part: Str) -> Int { lines.get(part) else 0 }

pub fn order_for(chain: Chain) -> Order {
  claim if succeeds {
    identical(result.chain, chain)
      and every part: Text { count_in(result.lines, part) == needed(chain, part) }
  }

  claim if needs_at_most(chain, Int.max_value()) { succeeds }

  var lines = Lines()
  add_ends(edit lines, chain)
  Order { chain, lines }
}

// A part that several branches end at gets one line, with their sum.
fn add_ends(edit lines: Lines, chain: Chain) fails TooLarge {
  claim if succeeds {
    every part: Text {
      count_in(lines, part) == count_in(old lines, part) + needed(chain, part)
    }
  }

  claim if every part: Text {
    count_in(old lines, part) + needed(chain, part) <= Int.max_value()
  } {
    succeeds
  }

  if chain.link is none {
    so_far: Int = lines.get(chain.part) else 0
    lines[chain.part] = so_far.checked_add(chain.quantity) else fail TooLarge {}
    return
  }

  for at, branch in chain.next {
    invariant every part: Text {
      count_in(lines, part)
        == count_in(old lines, part) + chain.next[..at].sum(it => needed(it, part))
    }

    add_ends(edit lines, branch)
  }
}

pub proof fn ends_on_sale(catalog: Catalog, model: Str, chain: Chain) {
  require is_sound(catalog, model, chain)
  claim every part: Text { catalog.is_on_sale(part) or needed(chain, part) == 0 }

  prove every branch in chain.next {
    every part: Text { catalog.is_on_sale(part) or needed(branch, part) == 0 }
  } by {
    ends_on_sale(catalog, model, branch)
  }
}

// Costs are 128 bits wide, since a quantity alone may fill 64.
pub fn line_cents(catalog: Catalog, part: Str, quantity: i128) -> i128 {
  i128(catalog.parts[part].cents) * quantity
}

// A sum in cents, which can't be read without finding out whether it leaves something out.
pub type Total = complete(i128) | incomplete(i128)

pub fn Total.add(edit self, catalog: Catalog, part: Str, quantity: i128) {
  claim (self is :complete(_)) == (old self is :complete(_) and is_priced(catalog, part))

  cents = line_cents(catalog, part, quantity)
  self = match self {
    :complete(so_far) if catalog.has_price(part) => :complete(so_far + cents)
    :complete(so_far) | :incomplete(so_far) => :incomplete(so_far + cents)
  }
}

pub fn list_total(catalog: Catalog, lines: Lines) -> Total {
  // Nobody is quoted a part for nothing, unless the total says that it's incomplete.
  claim (result is :complete(_)) == every part, _ in lines { is_priced(catalog, part) }

  var total: Total = :complete(0)
  for part, quantity in lines { total.add(catalog, part, quantity) }
  total
}

pub spec fn is_priced(catalog: Catalog, number: Str) -> Bool {
  catalog.parts.get(number) is some(part) and part.cents > 0
}
