// Finds where a run of swaps can lead.
import graph
import ./catalog { Catalog }
import ./promises { Count, can_swap, is_reached, leads_on, one_more }

part proofs/runs

// What each part can be swapped for, on one machine.
pub type Swaps = Map<Str, List<Str>>

pub spec fn are_swaps(swaps: Swaps, catalog: Catalog, model: Str) -> Bool {
  every from: Text, to: Text {
    (swaps.get(from) is some(others) and others.has(to)) == can_swap(catalog, model, from, to)
  }
}

// No swap leads to a higher part, so a search can stop once it's below all that it's looking for.
// Without that, each part in a long line of one-way links would search the rest of the line.
pub type Runs { pub readonly swaps: Swaps, heights: List<u32> }
  where swaps.all((part, others) => {
    top = height_of(swaps, heights, part)
    others.all(other => height_of(swaps, heights, other) <= top)
  })

fn height_of(swaps: Swaps, heights: [u32], part: Str) -> Int {
  if swaps.position(part) is some(at) { Int(heights[at]) + 1 } else { 0 }
}

pub fn Runs.new(take swaps: Swaps) -> Runs {
  claim identical(result.swaps, swaps)

  var network = graph.Graph()
  for _, others in swaps {
    for other in others { network.add(swaps.position(other) else continue) }
    network.end_node()
  }

  Runs { swaps, heights: network.strongly_connected_components().labels }
}

// The position of the first of the goals that swaps lead on to, after one from `from` to `to`.
pub fn Runs.find_goal(self, catalog: Catalog, from: Str, to: Str, goals: [Str]) -> Int? {
  claim if result is some(at) { 0 <= at < goals.size }
  claim every model: Text {
    if are_swaps(@swaps, catalog, model) {
      match result {
        some(at) => is_reached(catalog, model, from, to, goals[at])
        none => every goal in goals { not is_reached(catalog, model, from, to, goal) }
      }
    }
  }

  floor = try goals.map(goal => height_of(@swaps, @heights, goal)).min()
  found = @search(catalog, from, to, floor)
  prove every model: Text, end: Text, most: Count {
    if are_swaps(@swaps, catalog, model) and leads_on(catalog, model, from, to, end, most.count) {
      found.has(end) or height_of(@swaps, @heights, end) < floor
    }
  } by {
    none_is_missed(self, catalog, model, from, to, floor, found, end, most.count)
  }

  goals.find_where(goal => found.has(goal))
}

// The parts that swaps lead on to, though it may leave out those that are below the floor.
fn Runs.search(self, catalog: Catalog, from: Str, to: Str, floor: Int) -> Set<Str> {
  claim result.has(to)
  claim every part in result { is_searched(self, catalog, from, floor, result, part) }
  claim every model: Text {
    if are_swaps(@swaps, catalog, model) {
      every part in result { is_reached(catalog, model, from, to, part) }
    }
  }

  claim terminates

  var found = Set<Str>(), at = 0
  found.add(to)
  while at < found.size {
    decreases (1 << 32) - at  // No Set is that large.
    invariant found.has(to) and 0 <= at <= found.size
    invariant every i in 0..at {
      is_searched(self, catalog, from, floor, found, found.key_at(i))
    }

    invariant every model: Text {
      if are_swaps(@swaps, catalog, model) {
        every part in found { is_reached(catalog, model, from, to, part) }
      }
    }

    part = found.key_at(at)
    at += 1
    if height_of(@swaps, @heights, part) < floor or catalog.is_on_sale(part) { continue }
    others = @swaps.get(part) else continue
    spec before = found
    for done, other in others {
      invariant found.size >= before.size
        and every i in 0..before.size { found.key_at(i) == before.key_at(i) }
      invariant every it in before { found.has(it) }
      invariant every it in others[..done] { it == from or found.has(it) }

      prove every model: Text {
        if are_swaps(@swaps, catalog, model) and other != from {
          is_reached(catalog, model, from, to, other)
        }
      } by {
        one_more(catalog, model, from, to, part, other)
      }

      if other != from { found.add(other) }
    }
  }

  found
}
