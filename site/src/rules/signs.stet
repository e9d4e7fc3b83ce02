// Finds a sign that stands apart from a price, which would pass for its number's punctuation.
import unicode

// Whether a sign follows the last letter or digit that was `typed`, other than one which the
// catalog's `own` number ends with, in the same place.
pub fn has_stray_sign(typed: Str, own: Str) -> Bool {
  own_ending = ending(own)
  for at, mark in ending(typed) {
    if is_sign(mark) and own_ending.get(at) != mark { return true }
  }

  false
}

fn ending(number: Str) -> List<Char> {
  unicode.split_suffix_where(number, mark => not is_letter_or_digit(mark)).1.char_list()
}

fn is_letter_or_digit(mark: Char) -> Bool {
  unicode.is_letter(mark)
    or unicode.category(mark) is :decimal_number | :letter_number | :other_number
}

fn is_sign(mark: Char) -> Bool {
  match unicode.category(mark) {
    :currency_symbol => mark != '$'
    :dash_punctuation => true
    else => "{pluses}{minuses}{percents}".contains("{mark}")
  }
}

// Unicode has no category for these. A hyphen that's copied from a PDF may be the soft one, U+00AD.
const pluses = "+±⁺₊➕﹢＋"
const minuses = "−⁻₋➖˗⁃⁒⁓\u{ad}"
const percents = "%٪﹪％‰‱"
