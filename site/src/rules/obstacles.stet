// Says why a number has no answer, so that a customer can be told and an editor can mend it.
import ./conflicts { Restrictions, restrictions_on, ruled_out_by }
import ./guide { Guide }
import ./links { Link, PartNumber, Step }

pub type Obstacle =
  | no_successor(PartNumber)
  | other_machines(Step)
  | ruled_out(step: Step, stricter: Link)
  | incomplete(step: Step, missing: List<PartNumber>)
  | wrong_way(Link)

// Walks out from a number that has no answer, to each place where the trail goes cold.
pub fn obstacles(guide: Guide, number: Str) -> List<Obstacle> {
  steps = guide.catalog.steps_by_source()
  restrictions = restrictions_on(guide.catalog, guide.model)
  var found = List<Obstacle>(), links_seen = Set<Int>()
  var trail: List<PartNumber> = [number]
  var at = 0
  while at < trail.size {
    onward = (steps.get(trail[at]) else []).filter(step => not links_seen.has(step.link.id))
    if onward.is_empty() { found.push(:no_successor(trail[at])) }
    for step in onward {
      links_seen.add(step.link.id)
      obstacle = obstacle_at(guide, restrictions, step)
      if obstacle is :incomplete(_, missing) {
        trail += missing.filter(part => not trail.has(part))
      }

      found.push(obstacle)
    }

    at += 1
  }

  for link in guide.catalog.links {
    if is_tempting_in_reverse(guide, link, number) { found.push(:wrong_way(link)) }
  }

  found
}

fn obstacle_at(guide: Guide, restrictions: Restrictions, step: Step) -> Obstacle {
  if not step.link.applies_to(guide.model) { return :other_machines(step) }
  if ruled_out_by(guide.catalog, restrictions, step) is some(stricter) {
    return :ruled_out(step, stricter)
  }

  :incomplete(step, step.items.map(item => item.part).filter(part => not guide.has_answer(part)))
}

fn is_tempting_in_reverse(guide: Guide, link: Link, number: Str) -> Bool {
  link.replacement == :one_way(number) and guide.catalog.is_on_sale(link.original)
}
