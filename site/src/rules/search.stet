// Finds a part from a number that was read off a worn page or over the phone.
import text_search
import unicode
import ./catalog { Catalog }
import ./links { PartNumber }

const max_matches = 12

// A number without its punctuation or case. A new part can't have the same one as another.
pub fn bare(number: Str) -> Text { unicode.fold_simple(without_punctuation(number)) }

pub fn without_punctuation(number: Str) -> Text {
  var kept = ""
  for letter in number.chars {
    if not is_punctuation(letter) { kept.push_char(letter) }
  }

  kept
}

// Other letters and numerals count, but not the dashes and spaces that come with pasted text.
fn is_punctuation(letter: Char) -> Bool {
  if letter is 'A'..='Z' | 'a'..='z' | '0'..='9' { return false }
  if unicode.is_letter(letter) or unicode.category(letter) == :other_number { return false }
  Int(letter) is 0..=0xbf | 0x2000..=0x206f | 0x2212
}

// From the best match to the worst.
type Closeness = same | look_alike | start | inside | by_name | misread_piece | one_slip

// Returns the best matches first, apart from those that are already `chosen`.
pub fn find_parts(
  catalog: Catalog,
  typed: Str,
  only_on_sale: Bool = false,
  chosen: [PartNumber] = [],
) -> List<PartNumber> {
  passed_over = Set.of(chosen)
  var found = List<(Int, PartNumber)>()
  for number, part in catalog.parts {
    if passed_over.has(number) or (only_on_sale and not part.is_on_sale) { continue }
    if closeness(typed, number, part.name) is some(rank) { found.push((Int(rank), number)) }
  }

  found.sort()
  found.truncate(max_matches)
  found.map(((_, number)) => number)
}

// The part that has just this number, however it's punctuated.
pub fn exact_part(catalog: Catalog, typed: Str) -> PartNumber? {
  if catalog.parts.has(typed) { return typed }
  wanted = bare(typed)
  catalog.parts.keys().first_where(number => bare(number) == wanted)
}

// The same for a long list, which goes through the catalog only once.
pub fn exact_parts(catalog: Catalog, typed: [Text]) -> List<PartNumber?> {
  // No near miss is ever taken for a part.
  claim result.size == typed.size and every at in 0..typed.size {
    if result[at] is some(number) {
      catalog.parts.has(number) and bare(number) == bare(typed[at])
    }
  }

  var by_bare = Map<Text, PartNumber>()
  for number, _ in catalog.parts {
    if not by_bare.has(bare(number)) { by_bare[bare(number)] = number }
  }

  typed.map(it => if catalog.parts.has(it) { it } else { by_bare.get(bare(it)) })
}

// Whether the part may be taken for what was typed, without being chosen. A whole number only means
// itself, while a name or a piece of a number means any part that has it.
pub fn is_meant(catalog: Catalog, typed: Str, number: Str) -> Bool {
  wanted = as_digits(bare(typed))
  if catalog.parts.any((other, _) => as_digits(bare(other)) == wanted) {
    return exact_part(catalog, typed) == number
  }

  match closeness(typed, number, catalog.name_of(number)) else return false {
    :same | :start | :inside => true
    :look_alike | :misread_piece | :one_slip => false

    // A name may mention another part's number.
    :by_name => not typed.is_blank() and not has_form_of(bare(typed), bare(number))
  }
}

// Whether the two are as long as each other, and have digits in just the same places.
fn has_form_of(a: Str, b: Str) -> Bool {
  digits = a.bytes.map(it => it.is_digit())
  digits.has(true) and digits == b.bytes.map(it => it.is_digit())
}

fn closeness(typed: Str, number: Str, name: Str) -> Closeness? {
  (wanted, printed) = (bare(typed), bare(number))
  (wanted_digits, printed_digits) = (as_digits(wanted), as_digits(printed))
  if not wanted.is_empty() {
    if printed == wanted { return :same }
    if printed_digits == wanted_digits { return :look_alike }
    if printed.starts_with(wanted) { return :start }
    if printed.contains(wanted) { return :inside }
  }

  if typed.words().all(word => text_search.contains(name, word)) { return :by_name }
  if not wanted.is_empty() and printed_digits.contains(wanted_digits) { return :misread_piece }
  if is_one_slip(wanted_digits, printed_digits) { :one_slip } else { none }
}

fn as_digits(number: Str) -> Text { number.replace("o", "0").replace("i", "1").replace("l", "1") }

// One character is wrong, or two neighbors are swapped. Short numbers would match too much.
fn is_one_slip(a: Str, b: Str) -> Bool {
  if a.size != b.size or a.size < 5 { return false }
  var wrong = List<Int>()
  for at in 0..a.size {
    if a[at] != b[at] { wrong.push(at) }
  }

  match wrong {
    [_] => true
    [first, second] => second == first + 1 and a[first] == b[second] and a[second] == b[first]
    else => false
  }
}
