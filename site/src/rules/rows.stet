// Reads the rows that are typed or pasted into a quote.
import unicode
import ./catalog { Catalog }
import ./guide { Guide }
import ./links { PartNumber, Quantity }
import ./order { Lines }
import ./quote { Line, list_for_one }
import ./search { exact_part }
import ./supply { best_way }

// A line for each row that isn't blank.
pub fn read_rows(guide: Guide, text: Str) -> List<Line> {
  rows = text.lines().map(row => unicode.trim(row)).filter(row => not row.is_empty())
  rows.map(row => read_row(guide, row))
}

fn read_row(guide: Guide, row: Str) -> Line {
  if exact_part(guide.catalog, row) is some(number) { return with_best_way(guide, number, 1) }
  unknown = Line { number: row, quantity: 1, list: none }
  (digits, typed) = count_and_rest(row) else return unknown
  quantity = Quantity.of(digits.to_int() else return unknown) else return unknown
  number = exact_part(guide.catalog, typed) else return Line { number: typed, quantity, list: none }
  with_best_way(guide, number, quantity)
}

// Splits a row such as "3 x 41-2207" at its sign. Pasted text may have any of Unicode's spaces, but
// `unicode.words` would also split it at a byte order mark, which can't be seen.
fn count_and_rest(row: Str) -> (Text, Text)? {
  words = unicode.split_where(row, letter => letter.is_space()).filter(it => not it.is_empty())
  [digits, "x" | "×", _, ..] = words else return none
  if digits.bytes.all(it => it.is_digit()) { (digits, words[2..].join(" ")) } else { none }
}

fn with_best_way(guide: Guide, number: PartNumber, quantity: Quantity) -> Line {
  Line { number, quantity, list: best_list(guide, number, quantity) }
}

fn best_list(guide: Guide, number: Str, quantity: Quantity) -> Lines? {
  if not guide.catalog.models.has(guide.model) or not guide.has_answer(number) { return none }

  // A line that's too large still gets a way, so that a smaller quantity is all that it needs.
  list_for_one(best_way(guide, number, quantity) else (try best_way(guide, number, 1)))
}

// Whether a row was only left unknown since its quantity doesn't fit in 64 bits.
pub fn has_huge_quantity(catalog: Catalog, row: Str) -> Bool {
  (digits, typed) = count_and_rest(row) else return false
  digits.to_int() is none and exact_part(catalog, typed) is not none
}
