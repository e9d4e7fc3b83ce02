// Reads the last word of a row in the supplier's price list.
import ./catalog { Cents }

pub type Offer = price(Cents) | no_longer_available

pub fn read_offer(word: Str) -> Offer? {
  claim if result is some(:price(cents)) { is_written_as(cents, word) }

  if word.upper_ascii() == "NLA" { return :no_longer_available }
  :price(try read_cents(word))
}

// The amount has just the word's digits, with the point in the same place, so nothing is rounded.
spec fn is_written_as(cents: Int, word: Str) -> Bool {
  number = value_of_digits(word.bytes.filter(it => it.is_digit()), 10)
  places = if word.bytes.find('.') is some(point) { word.size - point - 1 } else { 0 }
  (places == 0 and cents == number * 100)
    or (places == 1 and cents == number * 10)
    or (places == 2 and cents == number)
}

// Decimal.read won't do, since it also takes 1e3, +1 and 8.750.
fn read_cents(word: Str) -> Cents? {
  claim if result is some(cents) { is_written_as(cents, word) }

  (dollars, after_point) = word.trim_prefix("$").cut('.')
  decimals = after_point else ""
  if decimals.size > 2 or not is_well_grouped(dollars) { return none }
  digits = dollars.bytes.filter(it => it != ',') + decimals.bytes
  amount = Cents.of(try digits.parse_digits(10))

  // The word falls into four pieces, and `digits` has all the digits of each.
  spec sign = word.bytes[..word.size - word.trim_prefix("$").size]
  spec point = word.bytes[sign.size + dollars.size..word.size - decimals.size]
  prove word.bytes == sign + dollars.bytes + point + decimals.bytes
  prove every it in digits { it.is_digit() }
  prove every it in dollars.bytes { it.is_digit() == (it != ',') }
  prove every it in decimals.bytes { it.is_digit() }
  prove dollars.bytes.filter(it => it.is_digit()) == dollars.bytes.filter(it => it != ',')
  prove decimals.bytes.filter(it => it.is_digit()) == decimals.bytes
  prove sign.filter(it => it.is_digit()).is_empty() and point.filter(it => it.is_digit()).is_empty()
  prove word.bytes.filter(it => it.is_digit()) == digits
  prove word.bytes.find('.')
    == if after_point is none { none } else { some(sign.size + dollars.size) }

  Cents.of((try amount) * [100, 10, 1][decimals.size])
}

// A comma anywhere but between thousands may be meant as a decimal point, as in 24,50 or 0,500.
fn is_well_grouped(dollars: Str) -> Bool {
  (first, some(rest)) = dollars.cut(',') else return true
  1 <= first.size <= 3 and first[0] != '0' and rest.split(',').list().all(it => it.size == 3)
}
