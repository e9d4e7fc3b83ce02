import ../sample
import ./catalog { Part }

fn read_as(text: Str, catalog: Catalog = sample.catalog(), model: Str = "GT-12") -> List<Text> {
  read_rows(Guide(catalog, model), text).map(line => {
    parts = line.list.map(list => list.map((part, count) => "{count} {part}").join(" + "))
    "{line.quantity} of {line.number}: {parts else "none"}"
  })
}

test "a row is a number, with or without a quantity, and gets its best way" {
  row = each("3 x 12-0448", "3 × 120448", " 03\tx\u{a0} 12 0448\u{a0}\r\n")
  expect read_as(row) == ["3 of 12-0448: 2 12-0451"]
  expect read_as("18-5520\n\n \u{a0}\n52-7740") == ["1 of 18-5520: 1 18-5520", "1 of 52-7740: none"]
}

test "a row that names no part stays as it was typed" {
  row = each(
    "45-O312",
    "45-0313",
    "Shear pin",
    "---",
    "0 x 12-0451",
    "-2 x 12-0451",
    "+2 x 12-0451",
    "1.5 x 12-0451",
    "1,000 x 12-0451",
    "2x 12-0451",
    "2 x12-0451",
    "2 12-0451",
    "2 x",
    "2\u{feff}x 12-0451",
    "12-0451, 45-0312",
    "9223372036854775808 x 12-0451",
  )
  expect read_as(row) == ["1 of {row}: none"]
  expect has_huge_quantity(sample.catalog(), row) == row.starts_with("922")
}

test "an unknown number keeps its quantity" {
  expect read_as("3 x 45-O312") == ["3 of 45-O312: none"]
}

test "a row that's wholly a catalog number is that part, even if it reads as a quantity" {
  var catalog = sample.catalog()
  for number in ["4", "2 x 4"] {
    catalog.parts[number] = Part { name: "Stud", is_on_sale: true }
  }

  expect read_as("2 x 4\n3 x 4\n5 x 2 x 4", catalog: catalog)
    == ["1 of 2 x 4: 1 2 x 4", "3 of 4: 1 4", "5 of 2 x 4: 1 2 x 4"]
}

test "a row that's too large still gets a way, and one for a deleted machine gets none" {
  most = Int.max_value()
  expect read_as("{most} x 12-0448") == ["{most} of 12-0448: 2 12-0451"]
  expect read_as("12-0451", model: "Gone") == ["1 of 12-0451: none"]
}

test "no row is lost, whatever it says" (rows: List<Text>) {
  text = rows.join("\n")
  expect read_as(text).size == text.lines().count(row => not unicode.trim(row).is_empty())
}
