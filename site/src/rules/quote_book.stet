// All the quotes, by their ids.
import json
import ./checks { Refusal, changed_elsewhere }
import ./quote { Quote }
import ./quote_edits { Edit, check_name, edited }

pub type Book = Map<Text, Quote>

pub type BookChange = create(Quote) | revise(Edit) | delete(was: Quote)

// Changes the one quote that has this id, or fails with the reason that it can't.
pub fn changed_book(before: Book, id: Str, change: BookChange) -> Book fails Refusal {
  claim if succeeds {
    every other: Text { other == id or result.get(other) == before.get(other) }
  }

  claim if succeeds {
    match change {
      :create(_) => not before.has(id) and result.has(id)
      :revise(revision) =>
        before.get(id) is some(quote) and result.get(id) == edited(quote, revision)
      :delete(was) => before.get(id) == was and not result.has(id)
    }
  }

  var book = copy before
  match change {
    :create(quote) => {
      if book.has(id) { fail changed_elsewhere }
      check_name(quote.name)
      book[id] = quote
    }
    :revise(revision) => book[id] = edited(before.get(id) else fail changed_elsewhere, revision)
    :delete(was) => {
      if book.get(id) != was { fail changed_elsewhere }
      book.retain((other, _) => other != id)
    }
  }

  book
}

// Unknown fields are refused, since the next save would lose them.
pub fn read_book(text: Str) -> Book? {
  book = json.decode_strict<Book>(text) catch _ { return none }
  if book.all((id, quote) => is_id(id) and is_well_formed(quote)) { book } else { none }
}

// An id has to make it through an address.
fn is_id(id: Str) -> Bool {
  not id.is_empty() and id.bytes.all(it => it is '0'..='9' | 'a'..='z' | '-')
}

fn is_well_formed(quote: Quote) -> Bool {
  not quote.name.is_blank() and Set.of(quote.lines.map(line => line.id)).size == quote.lines.size
}
