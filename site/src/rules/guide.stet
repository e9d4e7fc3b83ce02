// Works out which numbers lead to something that can be ordered for one machine.
//
// The search starts at the parts that are on sale and works back toward the old numbers. That way
// a circle of links needs no special care, and a set only counts once all of its parts do.
import ./catalog { Catalog }
import ./conflicts { restrictions_on, ruled_out_by }
import ./links { Item, ModelCode, PartNumber, Step }
import ./promises { is_allowed }

// What to do with a number: order it if there's no `step`, or else follow that. `depth` is the most
// links that lie between it and a part to order.
pub data Route { step: Step?, depth: Size }

pub type Routes = Map<PartNumber, Route>

// No route starts at the `avoided` number, so none leads through it or ends there either.
pub type Guide {
  pub readonly catalog: Catalog,
  pub readonly model: ModelCode,
  pub readonly avoided: PartNumber?,
  pub readonly routes: Routes,
}
  claim is_grounded(@catalog, @model, @routes)
  claim is_complete(@catalog, @model, @avoided, @routes)
  claim every number, _ in @routes { @avoided != number }

pub spec fn is_usable(catalog: Catalog, model: Str, step: Step) -> Bool {
  is_written(catalog, model, step) and is_allowed(catalog, model, step.link, step.source)
}

spec fn is_written(catalog: Catalog, model: Str, step: Step) -> Bool {
  catalog.links.has(step.link)
    and step.link.applies_to(model)
    and (step == step.link.forward() or step.link.backward() == step)
}

spec fn are_nearer(routes: Routes, items: [Item], depth: Int) -> Bool {
  every item in items { routes.get(item.part) is some(route) and route.depth < depth }
}

// Each route gets nearer to parts that are on sale, so none goes round in a circle.
spec fn is_grounded(catalog: Catalog, model: Str, routes: Routes) -> Bool {
  every number, route in routes {
    match route.step {
      none => catalog.is_on_sale(number)
      some(step) => step.source == number
        and not catalog.is_on_sale(number)
        and is_usable(catalog, model, step)
        and are_nearer(routes, step.items, route.depth)
    }
  }
}

spec fn is_spent(routes: Routes, step: Step) -> Bool {
  if every item in step.items { routes.has(item.part) } { routes.has(step.source) }
}

spec fn has_all_on_sale(catalog: Catalog, avoided: PartNumber?, routes: Routes) -> Bool {
  every number, part in catalog.parts {
    if part.is_on_sale and avoided != number { routes.has(number) }
  }
}

// No part and no link is left that would give one more number a route.
spec fn is_complete(catalog: Catalog, model: Str, avoided: PartNumber?, routes: Routes) -> Bool {
  has_all_on_sale(catalog, avoided, routes) and every link in catalog.links {
    (if is_usable(catalog, model, link.forward()) {
      avoided == link.original or is_spent(routes, link.forward())
    })
      and (if link.backward() is some(back) and is_usable(catalog, model, back) {
        avoided == back.source or is_spent(routes, back)
      })
  }
}

pub fn Guide.new(catalog: Catalog, model: Str, avoided: PartNumber? = none) -> Guide {
  claim identical(result.catalog, catalog) and result.model == model and result.avoided == avoided
  claim terminates

  var steps = usable_steps(catalog, model)
  if avoided is some(number) { steps.retain(step => step.source != number) }
  var routes = routes_on_sale(catalog, avoided)
  var depth: Size = 1
  while add_routes(edit routes, steps, depth) {
    decreases unrouted(steps, routes)
    invariant is_grounded(catalog, model, routes) and has_all_on_sale(catalog, avoided, routes)
    invariant every number, route in routes { route.depth < depth and avoided != number }

    depth += 1
  }

  Guide { catalog, model, avoided, routes }
}

pub fn Guide.has_answer(self, number: Str) -> Bool { @routes.has(number) }

pub fn usable_steps(catalog: Catalog, model: Str) -> List<Step> {
  claim every step: Step { result.has(step) == is_usable(catalog, model, step) }

  restrictions = restrictions_on(catalog, model)
  var steps = written_steps(catalog, model)
  steps.retain(step => ruled_out_by(catalog, restrictions, step) is none)
  steps
}

fn written_steps(catalog: Catalog, model: Str) -> List<Step> {
  claim every step in result { is_written(catalog, model, step) }
  claim every link in catalog.links {
    if link.applies_to(model) {
      result.has(link.forward()) and (if link.backward() is some(back) { result.has(back) })
    }
  }

  var steps = List<Step>()
  for link in catalog.links {
    if link.applies_to(model) { steps += link.steps() }
  }

  steps
}

fn routes_on_sale(catalog: Catalog, avoided: PartNumber?) -> Routes {
  claim has_all_on_sale(catalog, avoided, result)
  claim every number, route in result {
    route.step is none and route.depth == 0 and catalog.is_on_sale(number) and avoided != number
  }

  var routes = Routes()
  for number, part in catalog.parts {
    if part.is_on_sale and avoided != number { routes[number] = Route { step: none, depth: 0 } }
  }

  routes
}

// Gives a route to each number that's `depth` links from an order, and says if there were any.
// Where two links would do, the earlier one wins.
fn add_routes(edit routes: Routes, steps: [Step], depth: Size) -> Bool {
  proved require every _, route in routes { route.depth < depth }
  claim every _, route in routes { route.depth <= depth }
  claim every number, route in old routes { routes.get(number) == route }
  claim every number, route in routes {
    (old routes).has(number)
      or (route.step is some(step)
        and steps.has(step)
        and step.source == number
        and are_nearer(routes, step.items, route.depth))
  }

  claim result or every step in steps { is_spent(routes, step) }
  claim if result { unrouted(steps, routes) < unrouted(steps, old routes) }

  var has_added = false
  for step in steps {
    invariant has_added or identical(routes, old routes)

    // A new route is for the source of a step that had none.
    invariant if has_added { unrouted(steps, routes) < unrouted(steps, old routes) }

    if routes.has(step.source) { continue }
    if step.items.all(item => routes.get(item.part) is some(route) and route.depth < depth) {
      routes[step.source] = Route { step, depth }
      has_added = true
    }
  }

  has_added
}

// Each round of the search makes this smaller, so the search ends.
spec fn unrouted(steps: [Step], routes: Routes) -> Int {
  steps.count(step => not routes.has(step.source))
}
