import unicode
import ../sample
import ./catalog { Part }

test "a number is found however it's punctuated, and ahead of longer ones" {
  typed = each("41-2207", "412207", " 41 2207 ", "41–2207", "4l-22O7")
  expect find_parts(sample.catalog(), typed) == ["41-2207", "41-2207B"]
}

test "a slip is suggested, but never taken for the number itself" {
  typed = each("41-2270", "41-2807")
  expect find_parts(sample.catalog(), typed) == ["41-2207"]
  expect exact_part(sample.catalog(), typed) is none
  expect exact_part(sample.catalog(), "41 2207b") == "41-2207B"
}

test "a name is found by its words in any order" {
  expect find_parts(sample.catalog(), "cable THROTTLE") == ["52-7701", "52-7740"]
  expect find_parts(sample.catalog(), "???").is_empty()
}

test "a whole number means no other part, even one that starts with it or mentions it" {
  var catalog = sample.catalog()
  catalog.parts["77-0901"].name = "Left tine 0455, which replaces 88-1234"
  expect is_meant(catalog, "41 2207", "41-2207") and is_meant(catalog, "41-220", "41-2207B")
  expect not is_meant(catalog, each("41-2207", "4l-22O7"), "41-2207B")
  expect find_parts(catalog, "88-1234") == ["77-0901"]
  expect not is_meant(catalog, "88-1234", "77-0901")
  expect is_meant(catalog, "0455", "77-0901") and is_meant(catalog, "left t", "77-0901")
}

fn sample_with(added: [Text]) -> Catalog {
  var catalog = sample.catalog()
  for number in added {
    catalog.parts[number] = Part { name: "Hose", is_on_sale: true }
  }

  catalog
}

test "a hose of one size isn't taken for another" {
  catalog = sample_with(["HOSE-½"])
  expect exact_part(catalog, "hose ½") == "HOSE-½"
  expect exact_part(catalog, each("HOSE-¾", "HOSE")) is none
}

test "a number is found in small letters, in any alphabet" {
  (number, typed) = each(("ÖL-12", "öl 12"), ("ЖК-12", "жк12"))
  expect exact_part(sample_with([number]), typed) == number
}

test "every letter and numeral tells numbers apart, and no change of case does" {
  for code in 0..0xd800 {
    letter = Char(code)
    if unicode.category(letter).label[0] is 'L' | 'N' { expect bare("A{letter}1") != bare("A1") }
    expect bare("A{letter}1") == bare("a{unicode.fold_char(letter)}1")
  }
}

test "what's found first and meant has the very text, whichever characters look alike" {
  var catalog = sample_with(["30-1120", "L0-55", "7-OIL"])
  catalog.parts["77-0901"].name = "Roll pin, 10 mm"
  letters: List<Text> = ["o", "0", "i", "l", "1", "5"]
  for typed in letters.flat_map(a => letters.flat_map(b => (letters + [""]).map(c => a + b + c))) {
    having = catalog.parts.keys().filter(number => {
      "{number.replace("-", "")} {catalog.name_of(number)}".lower_ascii().contains(typed)
    })

    for at, number in find_parts(catalog, typed) {
      expect having.has(number) == (at < having.size)
      expect is_meant(catalog, typed, number) == having.has(number)
    }
  }
}
