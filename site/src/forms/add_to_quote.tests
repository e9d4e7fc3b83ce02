import test_tabs { css, open_tab }
import ../quote_steps { open_deck, open_pulleys, start_quote }
import ../steps { click_all, order_on, total_on }

with test_tabs

test "the quantity and way that are shown go into a new quote" {
  set_time_limit(120s)
  tab = open_pulleys()
  expect tab.texts(css(".quoted")) == ["2 × 18-5520", "1 × 18-5520"]
  expect order_on(tab) == "2 × 68-5525, 4 × 68-5530, 1 × 18-5520"
    and total_on(tab) == "Total $56.95"
}

test "only the chosen machine's quotes are offered, and the same list joins its line" {
  set_time_limit(120s)
  tab = open_deck()
  address = tab.address()
  start_quote(tab, "Belts", "GT-12")
  start_quote(tab, "Tines", "RT-5")
  tab.visit("/parts/12-0448?model=GT-12&quantity=4")
  tab.click("Add to quote")
  expect tab.texts(css("dialog option")) == ["Deck rebuild", "Belts", "A new quote"]
  tab.type("Quote for the GT-12", "Deck rebuild")
  tab.click("Add")
  expect tab.is_visible("Added 4 × 12-0448 to Deck rebuild")
  tab.click("Add to quote")
  tab.type("Quote for the GT-12", "A new quote")
  tab.type("Name", "Spares")
  click_all(tab, ["Add", "Quotes"])
  expect tab.texts(css("tbody a")) == ["Spares", "Tines", "Belts", "Deck rebuild"]
  tab.visit(address)
  expect tab.texts(css(".quoted")) == ["3 × 41-2207", "1 × 45-0310", "5 × 12-0448", "2 × 90-0820"]
}

test "a list doesn't go into a quote that has meanwhile been given another machine" {
  set_time_limit(120s)
  deck = open_deck()
  tab = open_tab("/parts/12-0451?model=GT-12")
  tab.click("Add to quote")
  deck.type("Machine", "GT-16")
  tab.click("Add")
  expect tab.has_text(css("dialog .alert"), "changed in another tab")
    and deck.count(css(".line")) == 4
}
