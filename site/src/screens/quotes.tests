import test_tabs { css, open_tab }
import ../quote_steps { open_quote, start_quote }
import ../steps { enter, saved_catalog }

with test_tabs

test "many quotes can be kept, renamed and given another machine, and outlast a reload" {
  tab = open_quote()
  start_quote(tab, "Tines", "RT-5")
  expect tab.texts(css("hgroup > *")) == ["Tines", "Quote for the RT-5 Rotary tiller"]
  enter(tab, "Name", " Blades ")
  tab.type("Machine", "RM-30")
  tab.reload()
  tab.click("Quotes")
  expect tab.texts(css("tbody td")) == [
    "Blades", "RM-30", "0", "$0.00", "Complete", "Deck rebuild", "GT-12", "0", "$0.00", "Complete",
  ]
  expect tab.is_disabled("Undo") and saved_catalog(tab) is none
}

test "a quote can't lose its name" {
  tab = open_quote()
  enter(tab, "Name", " ")
  expect tab.is_visible("Give the quote a name.") and tab.value("Name") == "Deck rebuild"
}

test "deleting a quote asks first" {
  tab = open_quote()
  address = tab.address()
  tab.click("Delete quote")
  tab.click("Cancel")
  tab.reload()
  tab.click("Delete quote")
  expect tab.is_visible("Delete Deck rebuild?")
  tab.click("Delete")
  expect tab.is_visible("There are no quotes yet.")
  tab.visit(address)
  expect tab.is_visible("This quote can't be found")
}

test "a quote that another tab changes while Delete is asking isn't deleted" {
  tab = open_quote()
  other = open_tab(tab.address())
  tab.click("Delete quote")
  enter(other, "Name", "Belts")
  tab.click("Delete")
  expect tab.has_text(css("body"), "changed in another tab") and tab.texts(css("h1")) == ["Belts"]
}
