// Spare: works out how much of a batch can go, without searching the whole catalog for each part.
// When a part goes off sale no number gains an answer, and only those that lead to it can lose one.
import graph
import ./catalog { Catalog }
import ./conflicts { Restrictions, restrictions_on, ruled_out_by }
import ./guide { Guide }
import ./impact { losses, without }
import ./links { PartNumber, Step }

// Goes through the batch in order, and keeps each part that can go along with those kept so far.
pub fn harmless_share(catalog: Catalog, batch: [PartNumber]) -> List<PartNumber> {
  claim result.is_empty() or losses(catalog, without(catalog, result)).is_empty()
  claim every number in result { batch.has(number) }

  // The quick search isn't proved, so the preview's own has the last word.
  kept = parts_that_can_go(catalog, batch)
  if not losses(catalog, without(catalog, kept)).is_empty() {
    panic("what's left of the batch would still cost a machine an answer")
  }

  kept
}

// The catalog as it would be without the parts that have been let go so far. `sources` has the
// numbers from which a link leads to each part, on any machine.
type Trial {
  catalog: Catalog,
  steps: Map<PartNumber, List<Step>>,
  sources: Map<PartNumber, List<PartNumber>>,
  machines: List<Machine>,
}

type Machine {
  code: Str,
  manual: Set<PartNumber>,
  restrictions: Restrictions,
  answered: Set<PartNumber>,
}

// Each part of the batch that can go along with those before it. Parts that can go together could
// also go one by one, so this tries more at once after a success, and fewer after a failure.
fn parts_that_can_go(catalog: Catalog, batch: [PartNumber]) -> List<PartNumber> {
  claim every number in result { batch.has(number) }

  var trial = Trial(catalog), going = List<PartNumber>()
  var at = 0, stride = batch.size
  while at < batch.size {
    parts = batch[at..min(at + stride, batch.size)]
    if trial.let_go(parts) {
      going.extend(parts)
      at += parts.size
      stride = parts.size * 2
    } else if parts.size > 1 {
      stride = parts.size / 2
    } else {
      at += 1
    }
  }

  going
}

fn Trial.new(catalog: Catalog) -> Trial {
  steps = catalog.steps_by_source()
  var sources = Map<PartNumber, List<PartNumber>>()
  for source, onward in steps {
    for step in onward {
      for item in step.items { sources.get_or_insert(item.part, []).push(source) }
    }
  }

  var machines = List<Machine>()
  for code, model in catalog.models {
    machines.push(Machine {
      code,
      manual: Set.of(model.manual),
      restrictions: restrictions_on(catalog, code),
      answered: Set.of(Guide(catalog, code).routes.keys()),
    })
  }

  Trial { catalog, steps, sources, machines }
}

// Takes the parts off sale, unless a number in some manual would lose its answer.
fn Trial.let_go(edit self, parts: [PartNumber]) -> Bool {
  after = without(@catalog, parts)

  // This takes in a number that doesn't need the parts, but has a swap that leads on through one.
  in_doubt = graph.reachable(parts, part => {
    (@sources.get(part) else []).filter(source => not after.is_on_sale(source))
  })

  var lost = List<Set<PartNumber>>()
  for at in 0..@machines.size {
    numbers = @lost_on(@machines[at], after, in_doubt)
    if numbers.has_any(@machines[at].manual) {
      @machines.swap(0, at)  // It's the likeliest to need the next part too.
      return false
    }

    lost.push(numbers)
  }

  for at, numbers in lost { @machines[at].answered.remove_all(numbers) }
  @catalog = after
  true
}

// Takes each number in doubt to be lost, and wins back those that have a step to ones that aren't.
fn Trial.lost_on(
  self,
  machine: Machine,
  after: Catalog,
  in_doubt: Set<PartNumber>,
) -> Set<PartNumber> {
  var lost = in_doubt.filter(number => machine.answered.has(number))
  var waiting = lost.keys()
  while waiting.pop() is some(number) {
    is_won_back = lost.has(number) and (@steps.get(number) else []).any(step => {
      step.link.applies_to(machine.code)
        and step.items.all(item => machine.answered.has(item.part) and not lost.has(item.part))
        and ruled_out_by(after, machine.restrictions, step) is none
    })

    if is_won_back {
      lost.swap_remove(number)
      waiting.extend(@sources.get(number) else [])
    }
  }

  lost
}
