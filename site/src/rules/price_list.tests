import unicode
import ../sample
import ./fixtures { Pick, catalog_of, numbers }
import ./search { exact_part, exact_parts }

fn read_as(text: Str, catalog: Catalog = sample.catalog()) -> List<Text> {
  list = read_price_list(catalog, text)
  list.updates.map((number, it) => "{number} {it.was.cents} to {spelled(it.offer)}")
    + list.skipped.map(it => "{it.row.place} ({it.row.text}) {it.reason.name}")
}

fn spelled(offer: Offer) -> Text {
  if offer is :price(cents) { "{cents}" } else { "NLA" }
}

test "the last word is the price, and the rest is the number, however it's punctuated" {
  row = each("75-0312 9", "750312\t$9", "75 0312   9.0", "\u{feff} 75–0312\u{a0}9.00\t\r\n")
  expect read_as(row) == ["75-0312 1795 to 900"]
  expect read_as("").is_empty() and read_as("\n \t\n\u{a0}").is_empty()
}

test "each skipped row has its place and its reason, and the others still count" {
  expect read_as("12-O451 9\n\n20-6204 8.755\n77-0901\n24-1100 6\n12-0452 9\n17\nShear pin 3") == [
    "24-1100 560 to 600",
    "1 (12-O451 9) unknown_number",
    "3 (20-6204 8.755) unreadable_price",
    "4 (77-0901) one_word",
    "6 (12-0452 9) unknown_number",
    "7 (17) one_word",
    "8 (Shear pin 3) unknown_number",
  ]
}

test "rows that disagree are all skipped, even if one would change nothing" {
  (first, second) = each(("62-0451 22.80", "620451 23"), ("45-0312 NLA", "45-0312 9.99"))
  expect read_as("{first}\n{second}\n{first}")
    == ["1 ({first}) disagreement", "2 ({second}) disagreement", "3 ({first}) disagreement"]
}

test "a row that can't be read disagrees with nothing" {
  expect read_as("12-0451 17\n12-0451 call")
    == ["12-0451 1640 to 1700", "2 (12-0451 call) unreadable_price"]
}

test "numbers are found just as they are one at a time, even where two only differ by case" {
  var catalog = sample.catalog()
  for number in ["Ö1", "ö1", "10/77 #2"] { catalog.parts[number] = catalog.parts["49-2210"] }
  typed: List<Text> = ["Ö1", "ö1", "ö-1", "10772", "412207b", "41-2207", "41-22O7", "", "-"]
  expect exact_parts(catalog, typed) == typed.map(it => exact_part(catalog, it))
  expect read_as("ö1 3\n10/77 #2 4", catalog: catalog) == ["ö1 210 to 300", "10/77 #2 210 to 400"]
}

// Each part costs a dollar to begin with. A word's meaning is "" if it can't be read.
table Word   | text: Str | meaning: Str {
  same       | "1"       | "100"
  dearer     | "2.5"     | "250"
  respelled  | "$2.50"   | "250"
  gone       | "nla"     | "NLA"
  unreadable | "2,50"    | ""
  signed     | "- 2.5"   | ""
}

test "a list does what comparing each row with every other says" (rows: List<(Pick, Word)>) {
  var catalog = catalog_of("ABC", [])
  catalog.parts.retain((number, _) => number != "F")
  text = rows.map(((pick, word)) => "-{numbers[pick].lower_ascii()}. {word.text}").join("\n")
  var updates = Set<Text>(), skipped = List<Int>()
  for at, (pick, word) in rows {
    is_disputed =
      rows.any(it => it.0 == pick and it.1.meaning != "" and it.1.meaning != word.meaning)
    if numbers[pick] == "F" or word.meaning == "" or is_disputed {
      skipped.push(at + 1)
    } else if word != :same and (word != :gone or "ABC".contains(numbers[pick])) {
      updates.add("{numbers[pick]} 100 to {word.meaning}")
    }
  }

  expect read_as(text, catalog: catalog).filter(it => it.contains(" to ")) == updates.keys()
  expect read_price_list(catalog, text).skipped.map(it => it.row.place) == skipped
}

// What may stand between a number and its price.
table Mark | text: Str | is_sign: Bool {
  space    | " "       | false
  tab      | "\t"      | false
  dollar   | "$"       | false
  comma    | ","       | false
  dot      | "."       | false
  bracket  | ")"       | false
  plus     | "+"       | true
  hyphen   | "-"       | true
  en_dash  | "–"       | true
  minus    | "−"       | true
  percent  | "%"       | true
  cent     | "¢"       | true
  euro     | "€"       | true
}

type Gap = List<Mark> where it.size <= 4

fn catalog_with(number: Str) -> Catalog {
  var catalog = Catalog.empty()
  catalog.parts[number] = Part { name: "Kit", cents: 100, is_on_sale: true }
  catalog
}

test "a row gives its price just if it adds no sign to its number, whatever that ends in" (
  gap: Gap,
) {
  number = each("K7", "7-Ö", "K+7½") + each("", "+", "-", " %", "€", "(+)", "++", ".")
  row = "{unicode.lower(number)}{gap.map(mark => mark.text).join("")} {each("9", "$9.00")}"
  is_signed = gap.any(mark => mark.is_sign)
  expect read_as(row, catalog: catalog_with(number))
    == [if is_signed { "1 ({row}) unreadable_price" } else { "{number} 100 to 900" }]
}

test "each of Unicode's dashes and currency signs is a sign, as is any plus or percent sign" {
  var signs = "+±⁺₊➕﹢＋➖˗⁃⁒\u{ad}%٪﹪％‰‱".char_list()
  for property in ["Dash", "Sc"] {
    for range in (unicode.property_ranges(property) else panic("Unicode has it")).chunks(2) {
      for code in range[0]..=range[1] { signs.push(Char.of(u32(code)) else panic("it's assigned")) }
    }
  }

  for sign in signs {
    row = "K7 {sign} 9"
    expect read_as(row, catalog: catalog_with("K7"))
      == [if sign == '$' { "K7 100 to 900" } else { "1 ({row}) unreadable_price" }]
  }
}

test "a sign is only the number's own where the catalog has it" {
  row = each("K7- 9", "K7 + 9", "K7 +$ 9", "K7++ 9")
  expect read_as("{row}\nK7 8", catalog: catalog_with("K7+"))
    == ["K7+ 100 to 800", "1 ({row}) unreadable_price"]
}

test "a sign makes no difference to NLA, unless it's taken for part of the number" {
  expect read_as("12-0451 -% nla\n68-5525 € NLA")
    == ["12-0451 1640 to NLA", "2 (68-5525 € NLA) unknown_number"]
}

test "an unknown number's signed row is unreadable, even if its last word is no price" {
  expect read_as("99-9999 - call") == ["1 (99-9999 - call) unreadable_price"]
}

test "a byte order mark doesn't part a number from its price" {
  row = "12-0451\u{feff}17"
  expect read_as(row) == ["1 ({row}) one_word"]
}
