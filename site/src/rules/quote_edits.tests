import ../sample
import ./guide { Guide }
import ./rows { read_rows }
import ./ways { all_orders }

fn guide() -> Guide { Guide(sample.catalog(), "GT-12") }

fn with_rows(quote: Quote, rows: Str) -> Quote {
  edited(quote, :add(read_rows(guide(), rows), "GT-12"))
}

fn quote_of(rows: Str) -> Quote { with_rows(Quote { name: "Deck", model: "GT-12" }, rows) }

fn picking(line: Line, way: Int) -> Edit {
  :pick([Pick { line, way: all_orders(guide(), line.number, line.quantity)[way] }], "GT-12")
}

fn told(quote: Quote) -> List<Text> {
  quote.lines.map(line => "{line.quantity} {line.number}: {line.list?.keys().join(" ") else ""}")
}

test "the same number with the same list joins its line, and another number doesn't" {
  expect told(quote_of("45-0312\n75-0312\nZ\n2 x 45 0312\n4 x Z"))
    == ["3 45-0312: 75-0312", "1 75-0312: 75-0312", "5 Z: "]
}

test "another list keeps its own line, until a pick makes the two the same" {
  first = quote_of("2 x 18-5520\n49-2210")
  both = with_rows(edited(first, picking(first.lines[0], 1)), "18-5520")
  expect told(both) == ["2 18-5520: 68-5525 68-5530", "1 49-2210: 49-2210", "1 18-5520: 18-5520"]
  expect told(edited(both, picking(both.lines[2], 1)))
    == ["3 18-5520: 68-5525 68-5530", "1 49-2210: 49-2210"]
}

test "a new quantity keeps the list, and a removal takes just its line" {
  quote = quote_of("12-0448\n49-2210")
  expect told(edited(quote, :set_quantity(quote.lines[0], 7)))
    == ["7 12-0448: 12-0451", "1 49-2210: 49-2210"]
  expect told(edited(quote, :remove(quote.lines[0]))) == ["1 49-2210: 49-2210"]
}

test "lines whose sum is too large to list aren't joined" {
  quote = quote_of("{Int.max_value() - 1} x 49-2210")
  expect with_rows(quote, "49-2210").lines[0].quantity == Int.max_value()
  expect with_rows(quote, "12-0451\n2 x 49-2210") fails Refusal {
    message: "That's too many of 49-2210 to list exactly.",
  }
}

test "an edit of something that has changed since it was shown is refused" {
  shown = quote_of("18-5520")
  line = shown.lines[0]
  (now, change) = each(
    (Quote { ..shown, name: "Belts" }, Edit.rename("Blades", "Deck")),
    (Quote { ..shown, model: "RM-30" }, Edit.set_model("GT-16", "GT-12")),
    (Quote { ..shown, model: "RM-30" }, Edit.add([line], "GT-12")),
    (Quote { ..shown, model: "RM-30" }, picking(line, 1)),
    (with_rows(shown, "18-5520"), picking(line, 1)),
    (with_rows(shown, "18-5520"), Edit.set_quantity(line, 5)),
    (with_rows(shown, "18-5520"), Edit.remove(line)),
  )
  expect edited(shown, change) != shown
  expect edited(now, change) fails Refusal {
    message: "This has just been changed in another tab. Look at it again.",
  }
}

test "a quote keeps a name" {
  expect edited(quote_of(""), :rename(" ", "Deck")) fails Refusal { .. }
}

test "no two lines have one id, whatever is added and removed" (steps: List<(Bool, u8)>) {
  var quote = quote_of("")
  for (is_removal, choice) in steps {
    quote = if is_removal and not quote.lines.is_empty() {
      edited(quote, :remove(quote.lines[Int(choice) % quote.lines.size]))
    } else {
      rows = [choice % 9, choice / 9].map(it => Line { number: "{it}", quantity: 1, list: none })
      edited(quote, :add(rows, "GT-12"))
    }

    expect Set.of(quote.lines.map(line => line.id)).size == quote.lines.size
  }
}
