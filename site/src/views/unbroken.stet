// Text that only wraps between its words, so that a part number doesn't break at its hyphen. The
// characters aren't changed, and so what's copied from it can still be looked up.

// `numbers` needs to have those in the text that have a space of their own.
pub view Unbroken(text: Str, numbers: [Text] = []) {
  <span class="unbroken">
    for at, word in words(text, numbers) key at {
      if at > 0 { " " }
      <span class="word">{word}</span>
    }
  </span>
}

// Cuts the text at each space that isn't inside one of the numbers.
fn words(text: Str, numbers: [Text]) -> List<Str> {
  var is_in_number = List.filled(text.size, false)
  for number in numbers {
    if not number.has(' ') { continue }
    var from = 0
    while text.bytes[from..].find_bytes(number) is some(ahead) {
      is_in_number[from + ahead..from + ahead + number.size].fill(true)
      from += ahead + 1
    }
  }

  var found = List<Str>(), start = 0
  for at in 0..=text.size {
    if at == text.size or (text[at] == ' ' and not is_in_number[at]) {
      found.push(text[start..at])
      start = at + 1
    }
  }

  found
}
