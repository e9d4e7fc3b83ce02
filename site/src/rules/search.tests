import ../sample

test "a number is found however it's punctuated, and ahead of longer ones" {
  typed = each("41-2207", "412207", " 41 2207 ", "41–2207", "4l-22O7")
  expect find_parts(sample.catalog(), typed) == ["41-2207", "41-2207B"]
}

test "a slip is suggested, but never taken for the number itself" {
  typed = each("41-2270", "41-2807")
  expect find_parts(sample.catalog(), typed) == ["41-2207"]
  expect exact_part(sample.catalog(), typed) is none
  expect exact_part(sample.catalog(), "41 2207b") == "41-2207B"
}

test "a name is found by its words in any order" {
  expect find_parts(sample.catalog(), "cable THROTTLE") == ["52-7701", "52-7740"]
  expect find_parts(sample.catalog(), "???").is_empty()
}

test "a whole number means no other part, even one that starts with it or mentions it" {
  var catalog = sample.catalog()
  catalog.parts["77-0901"].name = "Left tine 0455, which replaces 88-1234"
  expect is_meant(catalog, "41 2207", "41-2207") and is_meant(catalog, "41-220", "41-2207B")
  expect not is_meant(catalog, each("41-2207", "4l-22O7"), "41-2207B")
  expect find_parts(catalog, "88-1234") == ["77-0901"]
  expect not is_meant(catalog, "88-1234", "77-0901")
  expect is_meant(catalog, "0455", "77-0901") and is_meant(catalog, "left t", "77-0901")
}
