// An answer as it's given in one line. That leaves out its chain and the warnings that come with
// it, so it has to carry whether there were any.
import ./catalog { Catalog }
import ./cautions { needs_fit_check }
import ./conflicts { Stricter, are_stricter }
import ./links { Link }
import ./order { Answer, Lines, Order }
import ./promises { goes_round }

// No other file can make one, and so none can leave the mark out.
pub type ShortList { pub readonly lines: Lines, pub readonly needs_fit_check: Bool }

pub type ShortAnswer = found(ShortList) | nothing | too_large

// Many answers can share their machine's `stricter` links.
pub fn short_answer(stricter: Stricter, given: Answer) -> ShortAnswer {
  match given {
    :found(order) => short_order(stricter, order)
    :nothing => :nothing
    :too_large => :too_large
  }
}

pub fn short_order(stricter: Stricter, order: Order) -> ShortAnswer {
  claim every catalog: Catalog, model: Text {
    if are_stricter(stricter, catalog, model) {
      result is :found(list)
        and list.lines == order.lines
        and list.needs_fit_check == any link: Link { goes_round(catalog, model, order.chain, link) }
    }
  }

  :found(ShortList { lines: order.lines, needs_fit_check: needs_fit_check(stricter, order.chain) })
}
