// The numbers in the manuals whose first list would change, if one catalog gave way to another.
// That's what a link's form names. A batch's preview, in review.stet, compares each number's own
// answer instead. The two only differ where that answer is too large to list.
import ./catalog { Catalog }
import ./chain { max_chain_size }
import ./guide { Guide }
import ./links { Link, ModelCode, PartNumber }
import ./order { Answer, answer, is_same_list }
import ./ways { all_orders }

pub data ListChange { model: ModelCode, number: PartNumber, before: Answer, after: Answer }

// This goes by today's machines and manuals, which a link doesn't change.
pub fn list_changes(before: Catalog, after: Catalog) -> List<ListChange> {
  claim every it: ListChange { result.has(it) == is_list_change(it, before, after) }

  var found = List<ListChange>()
  for code, model in before.models {
    invariant every it: ListChange {
      found.has(it) == (not _rest.has(it.model) and is_list_change(it, before, after))
    }

    found += changes_among(model.manual, Guide(before, code), Guide(after, code))
  }

  found
}

spec fn is_list_change(it: ListChange, before: Catalog, after: Catalog) -> Bool {
  before.models.get(it.model) is some(model)
    and is_among(it, model.manual, Guide(before, it.model), Guide(after, it.model))
}

spec fn is_among(it: ListChange, manual: [PartNumber], before: Guide, after: Guide) -> Bool {
  it.model == before.model
    and manual.has(it.number)
    and it.before == first_list(before, it.number)
    and it.after == first_list(after, it.number)
    and not is_same_list(first_list(before, it.number), first_list(after, it.number))
}

fn changes_among(manual: [PartNumber], before: Guide, after: Guide) -> List<ListChange> {
  claim every it: ListChange { result.has(it) == is_among(it, manual, before, after) }

  var found = List<ListChange>()
  for done, number in manual {
    invariant every it: ListChange { found.has(it) == is_among(it, manual[..done], before, after) }

    (was, will_be) = (first_list(before, number), first_list(after, number))
    if not is_same_list(was, will_be) {
      found.push(ListChange { model: before.model, number, before: was, after: will_be })
    }
  }

  found
}

// What Look up shows first, which is another way if the number's own answer is too large to list.
fn first_list(guide: Guide, number: Str) -> Answer {
  claim (result is :nothing) == not guide.has_answer(number)
  claim if answer(guide, number) is :found(best) { result == :found(best) }
  claim if result is :found(order) and all_orders(guide, number, 1) returns ways {
    ways.first() == order
  }

  best = answer(guide, number)
  if best is not :too_large or not may_have_smaller_way(guide, number) { return best }
  :found(all_orders(guide, number, 1).first() else return best)
}

// Finding a number's other ways takes a search of the whole catalog, which is too slow for each
// number in a long line. No other way is shallower than the answer, or begins with the same link.
fn may_have_smaller_way(guide: Guide, number: Str) -> Bool {
  guide.routes[number].depth < max_chain_size
    and guide.catalog.links.count(link => link.applies_to(guide.model) and leads_from(link, number))
      > 1
}

fn leads_from(link: Link, number: Str) -> Bool {
  link.original == number or (link.replacement is :both_ways(other) and other == number)
}

// No customer's order changes unannounced, whether it's lost, gained or only different. Where the
// number's own answer is too large to list in both catalogs, that's only tested.
pub proof fn no_change_is_missed(before: Catalog, after: Catalog, code: Str, number: Str) {
  require before.models.get(code) is some(model) and model.manual.has(number)

  spec (today, afterward) = (Guide(before, code), Guide(after, code))
  claim if first_list(today, number) returns was
      and first_list(afterward, number) returns will_be
      and list_changes(before, after) returns named
      and all_orders(today, number, 1) returns ways
      and all_orders(afterward, number, 1) returns new_ways
      and not named.has(ListChange { model: code, number, before: was, after: will_be }) {
    today.has_answer(number) == afterward.has_answer(number)
      and ((answer(today, number) is not :found(_) and answer(afterward, number) is not :found(_))
        or (ways.first() is some(one)
          and new_ways.first() is some(other)
          and one.lines == other.lines))
  }
}
