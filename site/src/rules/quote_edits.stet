// Every way in which a quote can be changed. None of them looks at the catalog, so a line only gets
// a list that it's handed.
import ./checks { Refusal, changed_elsewhere }
import ./links { ModelCode, Quantity }
import ./order { Lines, Order }
import ./quote { Line, Quote, list_for_one }

pub data Pick { line: Line, way: Order }

// An edit carries what the screen showed, and is refused if another tab has changed that. `model`
// is the machine that its lists were found for.
pub type Edit =
  | rename(name: Text, was: Text)
  | set_model(model: ModelCode, was: ModelCode)
  | add(lines: List<Line>, model: ModelCode)
  | set_quantity(line: Line, quantity: Quantity)
  | pick(picks: List<Pick>, model: ModelCode)
  | remove(Line)

pub fn edited(before: Quote, change: Edit) -> Quote fails Refusal {
  claim if succeeds and change is :rename(name, _) { identical(result, Quote { ..before, name }) }
  claim if succeeds and change is :set_model(model, _) {
    identical(result, Quote { ..before, model })
  }

  // What's added is added exactly, however the lines join.
  claim if succeeds and change is :add(lines, _) {
    every like: Line {
      wanted(result.lines, like) == wanted(before.lines, like) + wanted(lines, like)
    }
  }

  // No line loses its list or any of its quantity, unless the edit names it.
  claim if succeeds {
    every line in before.lines { names(change, line) or is_within(line, result.lines) }
  }

  // Nor does any gain a list or a quantity that the edit doesn't bring.
  claim if succeeds {
    every like: Line {
      brings(change, like) or wanted(result.lines, like) <= wanted(before.lines, like)
    }
  }

  var quote = before
  match change {
    :rename(name, was) => {
      if quote.name != was { fail changed_elsewhere }
      check_name(name)
      quote.name = name
    }
    :set_model(model, was) => {
      if quote.model != was { fail changed_elsewhere }
      quote.model = model
    }
    :add(lines, model) => {
      if quote.model != model { fail changed_elsewhere }
      quote.lines = joined(quote.lines + with_unused_ids(lines, quote.lines))
    }
    :set_quantity(line, quantity) =>
      quote.lines[quote.lines.find(line) else fail changed_elsewhere].quantity = quantity
    :pick(picks, model) => {
      if quote.model != model or not picks.all(pick => quote.lines.has(pick.line)) {
        fail changed_elsewhere
      }

      quote.lines = joined(quote.lines.map(line => with_pick(line, picks)))
    }
    :remove(line) => _ = quote.lines.remove(quote.lines.find(line) else fail changed_elsewhere)
  }

  quote
}

pub fn check_name(name: Str) {
  if name.is_blank() { fail Refusal { message: "Give the quote a name." } }
}

spec fn names(change: Edit, line: Line) -> Bool {
  match change {
    :set_quantity(named, _) | :remove(named) => named == line
    :pick(picks, _) => any pick in picks { pick.line == line }
    :rename(_, _) | :set_model(_, _) | :add(_, _) => false
  }
}

spec fn brings(change: Edit, like: Line) -> Bool {
  match change {
    :add(lines, _) => any line in lines { is_like(line, like) }
    :set_quantity(line, _) => is_like(line, like)
    :pick(picks, _) => any pick in picks {
      pick.way.chain.part == like.number and like.list == list_for_one(pick.way)
    }
    :rename(_, _) | :set_model(_, _) | :remove(_) => false
  }
}

spec fn is_within(line: Line, lines: [Line]) -> Bool {
  any other in lines { is_like(other, line) and other.quantity >= line.quantity }
}

spec fn is_like(a: Line, b: Line) -> Bool { a.number == b.number and a.list == b.list }

// How many the lines ask for of one number with one list.
spec fn wanted(lines: [Line], like: Line) -> Int {
  lines.sum(line => if is_like(line, like) { line.quantity } else { 0 })
}

fn with_pick(line: Line, picks: [Pick]) -> Line {
  pick = picks.first_where(it => it.line == line) else return line
  Line { ..line, number: pick.way.chain.part, list: list_for_one(pick.way) }
}

fn with_unused_ids(lines: [Line], others: [Line]) -> List<Line> {
  claim every like: Line { wanted(result, like) == wanted(lines, like) }

  used = Set.of(others.map(line => line.id))
  var id = others.size, numbered = List<Line>()
  for line in lines {
    id += 1
    while used.has(id) { id += 1 }
    numbered.push(Line { ..line, id })
  }

  numbered
}

// The same number with the same list joins the first such line.
fn joined(lines: [Line]) -> List<Line> fails Refusal {
  claim if succeeds {
    every like: Line { wanted(result, like) == wanted(lines, like) }
  }

  claim if succeeds {
    every line in lines { is_within(line, result) }
  }

  claim if succeeds {
    every later in 0..result.size {
      every earlier in 0..later { not is_like(result[earlier], result[later]) }
    }
  }

  var kept = List<Line>()
  for done, line in lines {
    invariant every like: Line { wanted(kept, like) == wanted(lines[..done], like) }

    match kept.find_where(it => it.number == line.number and it.list == line.list) {
      none => kept.push(line)
      some(at) => kept[at].quantity = kept[at].quantity.checked_add(line.quantity)
        else fail Refusal { message: "That's too many of {line.number} to list exactly." }
    }
  }

  kept
}
