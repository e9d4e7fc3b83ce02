// Works out what a supplier's pasted price list would change, and which of its rows are skipped.
import unicode
import ./catalog { Catalog, Part }
import ./links { PartNumber }
import ./offers { Offer, read_offer }
import ./search { exact_parts }

// A row that isn't blank. `place` counts from 1, and counts the blank rows too.
pub data Row { place: Int, text: Text, number: PartNumber?, offer: Offer? }

pub table Reason   | label: Str {
  one_word         | "It needs a number and then a price."
  unknown_number   | "Its number isn't in the catalog."
  unreadable_price | "Its price can't be read."
  disagreement     | "The rows for this part disagree."
}

pub data Skipped { row: Row, reason: Reason }

// `was` is the part as it stood in the preview.
pub data Update { was: Part, offer: Offer }

pub type Updates = Map<PartNumber, Update>

pub data PriceList { updates: Updates, skipped: List<Skipped> }

pub fn read_price_list(catalog: Catalog, text: Str) -> PriceList {
  sort_out(catalog, read_price_rows(catalog, text))
}

fn read_price_rows(catalog: Catalog, text: Str) -> List<Row> {
  lines = text.lines().map(line => unicode.trim(line))
  halves = lines.map(line => number_and_price(line))
  numbers = exact_parts(catalog, halves.map(it => it.0))
  rows = List.filled_by(lines.size, at => {
    Row { place: at + 1, text: lines[at], number: numbers[at], offer: read_offer(halves[at].1) }
  })

  rows.filter(row => not row.text.is_empty())
}

// Splits a row before its last word.
fn number_and_price(row: Str) -> (Text, Text) {
  var number = "", word = ""
  for letter in row.chars {
    word.push_char(letter)
    if letter.is_space() { number += replace(edit word, "") }
  }

  (unicode.trim(number), word)
}

fn sort_out(catalog: Catalog, rows: [Row]) -> PriceList {
  agreed = agreed_offers(rows)
  var updates = Updates()
  for number, only in agreed {
    if only is some(offer) and catalog.parts.get(number) is some(was) and given(was, offer) != was {
      updates[number] = Update { was, offer }
    }
  }

  skipped = rows.filter(row => not counts(row, agreed))
  PriceList { updates, skipped: skipped.map(row => Skipped { row, reason: reason_to_skip(row) }) }
}

// What the rows that can be read say of each part, which is none where they disagree.
fn agreed_offers(rows: [Row]) -> Map<PartNumber, Offer?> {
  var agreed = Map<PartNumber, Offer?>()
  for row in rows {
    (some(number), some(offer)) = (row.number, row.offer) else continue
    is_disputed = agreed.get(number) is some(earlier) and earlier != offer
    agreed[number] = if is_disputed { none } else { offer }
  }

  agreed
}

fn counts(row: Row, agreed: Map<PartNumber, Offer?>) -> Bool {
  row.offer is not none and row.number is some(number) and agreed.get(number) is some(some(_))
}

fn reason_to_skip(row: Row) -> Reason {
  if number_and_price(row.text).0.is_empty() { return :one_word }
  if row.number is none { return :unknown_number }
  if row.offer is none { :unreadable_price } else { :disagreement }
}

// The parts that the updates would take off sale.
pub fn going_off_sale(updates: Updates) -> List<PartNumber> {
  updates.keys().filter(number => updates[number].offer == :no_longer_available)
}

// The catalog as it would be with the updates made.
pub fn updated(catalog: Catalog, updates: Updates) -> Catalog {
  var after = catalog
  for number, update in updates {
    if edit after.parts.get(number) is some(part) { part = given(part, update.offer) }
  }

  after
}

fn given(part: Part, offer: Offer) -> Part {
  match offer {
    :price(cents) => Part { ..part, cents }
    :no_longer_available => Part { ..part, is_on_sale: false }
  }
}
