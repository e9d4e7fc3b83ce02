// Works out what a supplier's pasted price list would change, and which of its rows are skipped.
import unicode
import ./catalog { Catalog, Part }
import ./links { PartNumber }
import ./offers { Offer, read_offer }
import ./price_updates { Update, Updates, given, updated }
import ./search { exact_parts }
import ./signs { has_stray_sign }

// A row that isn't blank. `place` counts from 1, and counts the blank rows too.
pub data Row { place: Int, text: Text, number: PartNumber?, offer: Offer? }

pub table Reason   | label: Str {
  one_word         | "It needs a number and then a price."
  unknown_number   | "Its number isn't in the catalog."
  unreadable_price | "Its price can't be read."
  disagreement     | "The rows for this part disagree."
}

pub data Skipped { row: Row, reason: Reason }

pub data PriceList { updates: Updates, skipped: List<Skipped> }

pub fn read_price_list(catalog: Catalog, text: Str) -> PriceList {
  sort_out(catalog, read_price_rows(catalog, text))
}

fn read_price_rows(catalog: Catalog, text: Str) -> List<Row> {
  lines = text.lines().map(line => unicode.trim(line))
  halves = lines.map(line => number_and_price(line))
  numbers = exact_parts(catalog, halves.map(it => it.0))
  rows = List.filled_by(lines.size, at => {
    (typed, word) = halves[at]
    offer = read_offer(word)
    is_signed = offer is some(:price(_)) and has_stray_sign(typed, numbers[at] else "")
    Row {
      place: at + 1,
      text: lines[at],
      number: numbers[at],
      offer: if is_signed { none } else { offer },
    }
  })

  rows.filter(row => not row.text.is_empty())
}

// Splits a row before its last word.
fn number_and_price(row: Str) -> (Text, Text) {
  var number = "", word = ""
  for letter in row.chars {
    word.push_char(letter)
    if letter.is_space() { number += replace(edit word, "") }
  }

  (unicode.trim(number), word)
}

// A row counts if it can be read, and each other such row for its part says the same.
spec fn is_counted(row: Row, rows: [Row]) -> Bool {
  row.number is not none and row.offer is not none and every other in rows {
    if other.number == row.number and other.offer is not none { other.offer == row.offer }
  }
}

fn sort_out(catalog: Catalog, rows: [Row]) -> PriceList {
  // Each row either counts or is named.
  claim result.skipped.map(it => it.row) == rows.filter(row => not is_counted(row, rows))

  // Each update comes from a row that counts, and changes a part that's in the catalog.
  claim every number, update in result.updates {
    catalog.parts.get(number) == update.was
      and given(update.was, update.offer) != update.was
      and any row in rows {
        is_counted(row, rows) and row.number == number and row.offer == update.offer
      }
  }

  // Each row that counts has its update, unless it would change nothing.
  claim every row in rows {
    if is_counted(row, rows)
        and row.number is some(number)
        and row.offer is some(offer)
        and catalog.parts.get(number) is some(was)
        and given(was, offer) != was {
      result.updates.get(number) == Update { was, offer }
    }
  }

  agreed = agreed_offers(rows)
  prove every row in rows { counts(row, agreed) == is_counted(row, rows) }
  var updates = Updates()
  for number, only in agreed {
    invariant every other, update in updates {
      agreed.get(other) == some(some(update.offer))
        and catalog.parts.get(other) == update.was
        and given(update.was, update.offer) != update.was
    }

    invariant every other, said in agreed {
      if not _rest.has(other)
          and said is some(offer)
          and catalog.parts.get(other) is some(was)
          and given(was, offer) != was {
        updates.get(other) == Update { was, offer }
      }
    }

    if only is some(offer) and catalog.parts.get(number) is some(was) and given(was, offer) != was {
      updates[number] = Update { was, offer }
    }
  }

  skipped = rows.filter(row => not counts(row, agreed))
  PriceList { updates, skipped: skipped.map(row => Skipped { row, reason: reason_to_skip(row) }) }
}

// What the rows that can be read say of each part, which is none where they disagree.
fn agreed_offers(rows: [Row]) -> Map<PartNumber, Offer?> {
  claim sums_up(result, rows)

  var agreed = Map<PartNumber, Offer?>()
  for done, row in rows {
    invariant sums_up(agreed, rows[..done])

    (some(number), some(offer)) = (row.number, row.offer) else continue
    is_disputed = agreed.get(number) is some(earlier) and earlier != offer
    agreed[number] = if is_disputed { none } else { offer }
  }

  agreed
}

// Each row that can be read has an entry for its part, and some such row bears out each entry.
spec fn sums_up(agreed: Map<PartNumber, Offer?>, rows: [Row]) -> Bool {
  (every row in rows {
    if row.number is some(number) and row.offer is not none {
      agreed.get(number) is some(only) and (only is none or only == row.offer)
    }
  })
    and every number, only in agreed {
      any row in rows {
        row.number == number
          and row.offer is not none
          and if only is none { not is_counted(row, rows) } else { row.offer == only }
      }
    }
}

fn counts(row: Row, agreed: Map<PartNumber, Offer?>) -> Bool {
  row.offer is not none and row.number is some(number) and agreed.get(number) is some(some(_))
}

fn reason_to_skip(row: Row) -> Reason {
  typed = number_and_price(row.text).0
  if typed.is_empty() { return :one_word }

  // A sign such as € isn't punctuation, so it may be all that keeps the number from being found.
  if row.offer is none and has_stray_sign(typed, "") { return :unreadable_price }
  if row.number is none { return :unknown_number }
  if row.offer is none { :unreadable_price } else { :disagreement }
}

// From the pasted text to the catalog that it leaves.
pub proof fn does_what_its_rows_say(before: Catalog, text: Str) {
  spec rows = read_price_rows(before, text)
  spec after = updated(before, read_price_list(before, text).updates)

  // A price is exactly its row's, and puts nothing on or off sale. NLA keeps the last price.
  claim every row in rows {
    if is_counted(row, rows)
        and row.number is some(number)
        and before.parts.get(number) is some(part) {
      after.parts.get(number)
        == if row.offer is some(:price(cents)) {
          Part { ..part, cents }
        } else {
          Part { ..part, is_on_sale: false }
        }
    }
  }

  // A part that's only in skipped rows, or in none, doesn't change, and none is made.
  claim every number: Text {
    if every row in rows { row.number != number or not is_counted(row, rows) } {
      after.parts.get(number) == before.parts.get(number)
    }
  }
}
