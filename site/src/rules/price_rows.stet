// Reads each row of a supplier's pasted price list by itself.
import unicode
import ./catalog { Catalog }
import ./links { PartNumber }
import ./offers { Offer, read_offer }
import ./search { exact_parts }
import ./signs { has_stray_sign }

// Why a row is skipped. The last takes other rows to see, so it's for price_list.stet to give.
pub table Reason   | label: Str {
  one_word         | "It needs a number and then a price."
  unknown_number   | "Its number isn't in the catalog."
  unreadable_price | "Its price can't be read."
  disagreement     | "The rows for this part disagree."
}

pub type Reading = offer(number: PartNumber, offer: Offer) | faulty(Reason)

// A row that isn't blank. `place` counts from 1, and counts the blank rows too.
pub data Row { place: Int, text: Text, reading: Reading }

pub fn read_price_rows(catalog: Catalog, text: Str) -> List<Row> {
  lines = text.lines().map(line => unicode.trim(line))
  halves = lines.map(line => number_and_price(line))
  numbers = exact_parts(catalog, halves.map(it => it.0))
  rows = List.filled_by(lines.size, at => {
    (typed, word) = halves[at]
    Row { place: at + 1, text: lines[at], reading: read_row(typed, numbers[at], word) }
  })

  rows.filter(row => not row.text.is_empty())
}

// Splits a row before its last word. Pasted text may have any of Unicode's spaces there.
fn number_and_price(row: Str) -> (Text, Text) {
  (number, word) = unicode.split_suffix_where(row, letter => not letter.is_space())
  (unicode.trim(number), word)
}

// `number` is the catalog's own for what was `typed`, if it has one.
fn read_row(typed: Str, number: PartNumber?, word: Str) -> Reading {
  if typed.is_empty() { return :faulty(:one_word) }
  offer = read_offer(word)

  // This comes first, since a sign such as € may be all that keeps the number from being found.
  if offer != :no_longer_available and has_stray_sign(typed, number else "") {
    return :faulty(:unreadable_price)
  }

  known = number else return :faulty(:unknown_number)
  :offer(known, offer else return :faulty(:unreadable_price))
}
