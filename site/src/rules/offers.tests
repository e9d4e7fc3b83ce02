import ./catalog { max_cents }

test read_offer {
  "17"              => :price(1700)
  "$0.70"           => :price(70)
  "1,204.5"         => :price(120_450)
  "1,204"           => :price(120_400)
  "0"               => :price(0)
  "007.05"          => :price(705)
  "$.70"            => :price(70)
  "17."             => :price(1700)
  "$999,999,999.99" => :price(max_cents)
  "NLA"             => :no_longer_available
  "nLa"             => :no_longer_available
}

test "a word that isn't plainly a price is never guessed at" {
  odd_signs = "-1 -0 +1 $-1 $$1 1$ €1 1e3 0x10 1_000 1O ١٧ $ . $. , Price $NLA NLA. N/A"
  odd_marks = "8.755 8.750 1.2.3 1.,5 24,50 0,500 ,500 1, 1,2345 1234,567 1,234567 1,,234 1.204,50"
  too_large = "1000000000 1,000,000,000.00 92233720368547758.07 18446744073709551617"
  for word in "{odd_signs} {odd_marks} {too_large}".words() { expect read_offer(word) is none }
  expect read_offer("") is none
}

test "each price reads back to the cent, however it's written" (cents: Cents) {
  (dollars, rest) = (cents / 100, cents % 100)
  whole = each("", "$") + each("{dollars}", dollars.with_commas())
  expect read_offer("{whole}.{rest.zero_pad(2)}") == :price(cents)
  expect read_offer("{whole}.{rest / 10}") == :price(cents - rest % 10)
  expect read_offer(whole) == :price(cents - rest)
}
