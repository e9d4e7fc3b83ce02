// Reads the last word of a row in the supplier's price list.
import ./catalog { Cents }

pub type Offer = price(Cents) | no_longer_available

pub fn read_offer(word: Str) -> Offer? {
  if word.upper_ascii() == "NLA" { return :no_longer_available }
  :price(try read_cents(word))
}

// Decimal.read won't do, since it also takes 1e3, +1 and 8.750.
fn read_cents(word: Str) -> Cents? {
  (dollars, after_point) = word.trim_prefix("$").cut('.')
  decimals = after_point else ""
  if decimals.size > 2 or not is_well_grouped(dollars) { return none }
  digits = dollars.bytes.filter(it => it != ',') + decimals.bytes
  amount = Cents.of(try digits.parse_digits(10))
  Cents.of((try amount) * [100, 10, 1][decimals.size])
}

// A comma anywhere but between thousands may be meant as a decimal point, as in 24,50 or 0,500.
fn is_well_grouped(dollars: Str) -> Bool {
  (first, some(rest)) = dollars.cut(',') else return true
  1 <= first.size <= 3 and first[0] != '0' and rest.split(',').list().all(it => it.size == 3)
}
