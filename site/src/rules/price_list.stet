// Settles which rows of a supplier's price list count, where several may be about one part.
import ./catalog { Catalog, Part }
import ./links { PartNumber }
import ./offers { Offer }
import ./price_rows { Reason, Row, read_price_rows }
import ./price_updates { Update, Updates, given, updated }

pub data Skipped { row: Row, reason: Reason }

pub data PriceList { updates: Updates, skipped: List<Skipped> }

pub fn read_price_list(catalog: Catalog, text: Str) -> PriceList {
  sort_out(catalog, read_price_rows(catalog, text))
}

// A row counts if it can be read, and each other such row for its part says the same.
spec fn is_counted(row: Row, rows: [Row]) -> Bool {
  row.reading is :offer(number, offer) and every other in rows {
    if other.reading is :offer(part, said) and part == number { said == offer }
  }
}

fn sort_out(catalog: Catalog, rows: [Row]) -> PriceList {
  // Each row either counts or is named.
  claim result.skipped.map(it => it.row) == rows.filter(row => not is_counted(row, rows))

  // Each update comes from a row that counts, and changes a part that's in the catalog.
  claim every number, update in result.updates {
    catalog.parts.get(number) == update.was
      and given(update.was, update.offer) != update.was
      and any row in rows {
        is_counted(row, rows) and row.reading == :offer(number, update.offer)
      }
  }

  // Each row that counts has its update, unless it would change nothing.
  claim every row in rows {
    if is_counted(row, rows)
        and row.reading is :offer(number, offer)
        and catalog.parts.get(number) is some(was)
        and given(was, offer) != was {
      result.updates.get(number) == Update { was, offer }
    }
  }

  agreed = agreed_offers(rows)
  prove every row in rows { counts(row, agreed) == is_counted(row, rows) }
  var updates = Updates()
  for number, only in agreed {
    invariant every other, update in updates {
      agreed.get(other) == some(some(update.offer))
        and catalog.parts.get(other) == update.was
        and given(update.was, update.offer) != update.was
    }

    invariant every other, said in agreed {
      if not _rest.has(other)
          and said is some(offer)
          and catalog.parts.get(other) is some(was)
          and given(was, offer) != was {
        updates.get(other) == Update { was, offer }
      }
    }

    if only is some(offer) and catalog.parts.get(number) is some(was) and given(was, offer) != was {
      updates[number] = Update { was, offer }
    }
  }

  skipped = rows.filter(row => not counts(row, agreed))
  PriceList { updates, skipped: skipped.map(row => Skipped { row, reason: reason_to_skip(row) }) }
}

// What the rows that can be read say of each part, which is none where they disagree.
fn agreed_offers(rows: [Row]) -> Map<PartNumber, Offer?> {
  claim sums_up(result, rows)

  var agreed = Map<PartNumber, Offer?>()
  for done, row in rows {
    invariant sums_up(agreed, rows[..done])

    :offer(number, offer) = row.reading else continue
    is_disputed = agreed.get(number) is some(earlier) and earlier != offer
    agreed[number] = if is_disputed { none } else { offer }
  }

  agreed
}

// Each row that can be read has an entry for its part, and some such row bears out each entry.
spec fn sums_up(agreed: Map<PartNumber, Offer?>, rows: [Row]) -> Bool {
  (every row in rows {
    if row.reading is :offer(number, offer) {
      agreed.get(number) is some(only) and (only is none or only == offer)
    }
  })
    and every number, only in agreed {
      any row in rows {
        row.reading is :offer(part, offer)
          and part == number
          and if only is none { not is_counted(row, rows) } else { only == offer }
      }
    }
}

fn counts(row: Row, agreed: Map<PartNumber, Offer?>) -> Bool {
  row.reading is :offer(number, _) and agreed.get(number) is some(some(_))
}

fn reason_to_skip(row: Row) -> Reason {
  if row.reading is :faulty(reason) { reason } else { :disagreement }
}

// From the pasted text to the catalog that it leaves.
pub proof fn does_what_its_rows_say(before: Catalog, text: Str) {
  spec rows = read_price_rows(before, text)
  spec after = updated(before, read_price_list(before, text).updates)

  // A price is exactly its row's, and puts nothing on or off sale. NLA keeps the last price.
  claim every row in rows {
    if is_counted(row, rows)
        and row.reading is :offer(number, offer)
        and before.parts.get(number) is some(part) {
      after.parts.get(number)
        == if offer is :price(cents) {
          Part { ..part, cents }
        } else {
          Part { ..part, is_on_sale: false }
        }
    }
  }

  // A part that's only in skipped rows, or in none, doesn't change, and none is made.
  claim every number: Text {
    if every row in rows {
      if row.reading is :offer(part, _) { part != number or not is_counted(row, rows) }
    } {
      after.parts.get(number) == before.parts.get(number)
    }
  }
}
