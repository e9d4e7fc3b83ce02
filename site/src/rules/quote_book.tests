import ../sample
import ./guide { Guide }
import ./rows { read_rows }

fn with_deck() -> Book {
  changed_book(Book(), "a", :create(Quote { name: "Deck", model: "GT-12" }))
}

test "a quote that another tab has changed or deleted isn't deleted or brought back" {
  renamed = changed_book(with_deck(), "a", :revise(:rename("Belts", "Deck")))
  expect changed_book(renamed, "a", :delete(with_deck()["a"])) fails Refusal { .. }
  expect changed_book(renamed, "a", :delete(renamed["a"])).is_empty()
  expect changed_book(Book(), "a", :revise(:rename("Belts", "Deck"))) fails Refusal { .. }
}

test "quotes read back, whatever rows they were given" (typed: Text) {
  rows = "{Int.max_value()} x 41-2207\n52-7740\n{typed}"
  lines = read_rows(Guide(sample.catalog(), "GT-12"), rows)
  change = BookChange.revise(:add(lines, "GT-12"))

  // A row may name the first one's number again, which is one too many.
  if lines[1..].any(line => line.number == "41-2207") {
    expect changed_book(with_deck(), "a", change) fails Refusal {
      message: "That's too many of 41-2207 to list exactly.",
    }

    return
  }

  book = changed_book(with_deck(), "a", change)
  expect read_book(json.encode(book)) == book
}

test "saved quotes that make no sense aren't read" {
  line = `{"id":1,"number":"A","quantity":2,"list":{"B":3}}`
  sound = "\{\"a\":\{\"name\":\"Deck\",\"model\":\"M\",\"lines\":[{line}]}}"
  (piece, slip) = each(
    ("]", ""),
    ("Deck", " "),
    (`"a"`, `".."`),
    ("list", "lists"),
    (":2", ":0"),
    (":3", ":0"),
    ("[", `[{"id":1,"number":"C","quantity":1},`),
  )
  expect read_book(sound) is not none and read_book(sound.replace(piece, slip)) is none
}
