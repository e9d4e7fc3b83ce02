import test_tabs { BrowserTab, css }
import ../quote_steps { add_rows, open_deck, open_quote }
import ../rules/links { Link }
import ../sample
import ../steps { put_on_paper, store_catalog }

test "words are cut at spaces, except inside a number" {
  expect words("2 × 58-1152 for $49.00", ["58-1152"]) == ["2", "×", "58-1152", "for", "$49.00"]
  expect words("(Ö 1): 0 98 6 + Ö 1.", ["Ö 1", "0 98", "0 98 6", "9 9"])
    == ["(Ö 1):", "0 98 6", "+", "Ö 1."]
}

test "a text's words always add up to the text" (text: Text, numbers: List<Text>) {
  expect words(text, numbers).join(" ") == text
}

// One line of any of this text is less than 30 px high, and two are more.
fn is_each_on_one_line(tab: BrowserTab, target: Str) -> Bool {
  tab.bounding_boxes(target).all(box => box.height < 30.0)
}

// Whether each hyphen in the quote's lists and notes is in a word that's on one line.
fn has_whole_numbers(tab: BrowserTab) -> Bool {
  places = css(".slip li b, .notes p, .given, .had, .best, .ways button")
  drawn = css(":is(.slip, .given, .had, .best, .ways) .word")
  tab.texts(places).join(" ").count("-") == tab.texts(drawn).join(" ").count("-")
    and is_each_on_one_line(tab, css(".word, .quoted a"))
    and not tab.overflows_horizontally(css("html"))
}

test "no number in a quote is split, on a phone or on paper" with test_tabs {
  set_time_limit(120s)
  tab = open_deck()
  tab.resize(390, 800)
  expect has_whole_numbers(tab) and not is_each_on_one_line(tab, css(".given"))
  add_rows(tab, "900000000000000000 x 20-6203\n45-O312")
  tab.type("Machine", "RM-30")
  expect tab.count(css(".notes")) == 3 and tab.count(css(".had")) == 2
  for width in [390, 360, 930] {
    tab.resize(width, 800)
    expect tab.texts(css(".notes .word")).has("58-1152")
    expect is_each_on_one_line(tab, css(".word", text: "58-1152"))
  }

  tab.click("Remove line 5")
  tab.resize(390, 800)
  expect has_whole_numbers(tab)
  put_on_paper(tab)
  expect has_whole_numbers(tab)
}

test "a number with spaces isn't split, and only one longer than a line breaks" with test_tabs {
  set_time_limit(120s)
  (spaced, long) = ("0 986 452-041", "1234-".repeat(19) + "5")
  var catalog = sample.catalog()
  for number in [Text(spaced), long] { catalog.parts[number] = catalog.parts["49-2210"] }
  catalog.links.push(Link { id: 100, original: "52-7740", replacement: :one_way(spaced) })
  tab = open_quote()
  store_catalog(tab, catalog)
  add_rows(tab, "52-7740\n{long}")
  tab.resize(390, 800)
  expect tab.texts(css(".word")).count(word => word == spaced) == 2
  expect not is_each_on_one_line(tab, css(".given .word", text: long))
  expect not tab.overflows_horizontally(css("html"))

  // Its note still names it once it has left the catalog.
  catalog.parts.retain((number, _) => number != spaced)
  catalog.links[catalog.links.size - 1].replacement = :one_way("49-2210")
  store_catalog(tab, catalog)
  expect tab.texts(css(".had .word")) == [spaced]
    and tab.texts(css(".notes .word")).has("{spaced}.")
}
