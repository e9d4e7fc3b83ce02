// A list in one line, with its total and any mark to check the fit. Only this file can put one into
// words, so that no screen forgets the mark.
import ../rules/catalog { Catalog }
import ../rules/conflicts { stricter_on }
import ../rules/order { Order, list_total }
import ../rules/short_answer { ShortAnswer, short_order }
import ../store
import ../wording { amount, money }
import ./unbroken { Unbroken }

const mark = "Check the fit"

// `catalog` has the prices. Keeping numbers whole takes an element for each word, so the screens
// that draw whole manuals do without that.
pub view OneLine(answer: ShortAnswer, catalog: Catalog, keeps_numbers_whole: Bool = true) {
  if keeps_numbers_whole {
    numbers = if answer is :found(list) { list.lines.keys() } else { [] }
    <Unbroken text={unmarked(catalog, answer)} numbers={numbers}/>
  } else {
    {unmarked(catalog, answer)}
  }
  if is_marked(answer) { " "<span class="badge warning fit-mark">{mark}</span> }
}

// For one of today's orders that stands by itself.
pub view OrderSummary(order: Order, model: Str) {
  <OneLine answer={short_order(stricter_on(store.catalog, model), order)} catalog={store.catalog}/>
}

// The same as plain text, which ends a sentence.
pub fn as_sentence(catalog: Catalog, answer: ShortAnswer) -> Text {
  "{unmarked(catalog, answer)}." + if is_marked(answer) { " {mark}." } else { "" }
}

// What a table orders its rows by. This isn't for showing.
pub fn sort_key(catalog: Catalog, answer: ShortAnswer) -> Text { unmarked(catalog, answer) }

fn is_marked(answer: ShortAnswer) -> Bool { answer is :found(list) and list.needs_fit_check }

fn unmarked(catalog: Catalog, answer: ShortAnswer) -> Text {
  lines = match answer {
    :found(list) => list.lines
    :nothing => return "Nothing to order"
    :too_large => return "Too large to list"
  }

  named = lines.map((part, quantity) => {
    amount(part, quantity) + if catalog.has_price(part) { "" } else { " (No price)" }
  })

  parts = named.join(" + ")
  match list_total(catalog, lines) {
    :complete(cents) => "{parts} for {money(cents)}"
    :incomplete(cents) => "{parts} for {money(cents)} (incomplete)"
  }
}
