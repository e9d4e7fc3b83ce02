// How the page puts a quote into words, on the screen and when it's copied.
import ./rules/conflicts { stricter_on }
import ./rules/guide { Guide }
import ./rules/obstacles { obstacles }
import ./rules/quote { Line }
import ./rules/rows { has_huge_quantity }
import ./rules/short_answer { short_order }
import ./rules/tally { TalliedLine, Tally }
import ./views/one_line
import ./wording { amount }

pub fn line_name(tallied: TalliedLine) -> Text {
  "Line {tallied.place} ({amount(tallied.line.number, tallied.line.quantity)})"
}

// For a line that a change would take off its order, as it would stand afterward.
pub fn fate(tallied: TalliedLine) -> Text {
  outcome = if tallied.supply is :out_of_date(_) {
    "would be out of date"
  } else {
    "couldn't be supplied"
  }

  "{line_name(tallied)} {outcome}."
}

// The list that a line was given. It has no price, since its parts may have left the catalog.
pub fn old_list(line: Line) -> Text {
  list = line.list else return "nothing to order"
  list.map((part, each) => amount(part, i128(each) * line.quantity)).join(" + ")
}

// The sentences that stand under one heading, after the total.
pub data Notes { key heading: Text, sentences: List<Text> }

// Names each line that's left off the order, and each on it whose fit has to be checked.
pub fn notes(guide: Guide, tally: Tally) -> List<Notes> {
  fitted = guide.catalog.numbers_on(guide.model)
  var unsupplied = List<Text>(), outdated = List<Text>(), warnings = List<Text>()
  for tallied in tally.lines {
    name = line_name(tallied)
    too_large = "{name}: It's too large to list exactly."
    match tallied.supply {
      :on_order(order) => {
        number = order.chain.part
        if not fitted.has(number) {
          warnings.push("{name}: {wording.unlisted(number, guide.model)}")
        }

        warnings += wording.cautions(guide.catalog, order, guide.model).map(it => "{name}: {it}")
      }
      :out_of_date(best) => {
        short = short_order(stricter_on(guide.catalog, guide.model), best)
        today = "Today's best is {one_line.as_sentence(guide.catalog, short)}"
        outdated.push("{name}: It had {old_list(tallied.line)}. {today}")
      }
      :no_machine => unsupplied.push("{name}: The {guide.model} is no longer in the catalog.")
      :unknown if has_huge_quantity(guide.catalog, tallied.line.number) =>
        unsupplied.push(too_large)
      :unknown => unsupplied.push("{name}: It names no part in the catalog.")
      :no_answer(number) =>
        unsupplied.push("{name}: {obstacles(guide, number).map(wording.obstacle).join(" ")}")
      :too_large => unsupplied.push(too_large)
    }
  }

  [
    Notes { heading: "Can't be supplied", sentences: unsupplied },
    Notes { heading: "Out of date", sentences: outdated },
    Notes { heading: "Check the fit", sentences: warnings },
  ].filter(it => not it.sentences.is_empty())
}

// Those that the notes may name. A line's own numbers may have left the catalog.
pub fn numbers_with_spaces(guide: Guide, tally: Tally) -> List<Text> {
  var numbers = Set.of(guide.catalog.parts.keys())
  for tallied in tally.left_off {
    list = tallied.line.list else continue
    for number in [tallied.line.number] + list.keys() { numbers.add(number) }
  }

  numbers.keys().filter(number => number.has(' '))
}

// The quote as plain text, to paste into a message.
pub fn quote_text(guide: Guide, name: Str, tally: Tally) -> Text {
  adapters = tally.adapters()
  var text = "{name}\nQuote for the {guide.model}:\n"
  for part, quantity in tally.parts {
    text += "{wording.part_text(guide.catalog, part, quantity, adapters.get(part) else 0)}\n"
  }

  text += wording.total_text(tally.total(guide.catalog))
  for section in notes(guide, tally) {
    text += "\n\n{section.heading}:\n{section.sentences.join("\n")}"
  }

  text
}
