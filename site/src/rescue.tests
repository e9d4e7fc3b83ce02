import test_tabs { css }
import ./quote_steps { store_quotes_text }
import ./steps { click_all, open_with_text, saved_catalog }

with test_tabs

test "an unreadable catalog and unreadable quotes are each replaced and set aside by themselves" {
  set_time_limit(120s)
  tab = open_with_text("one", "/quotes")
  store_quotes_text(tab, "two")
  tab.reload()
  warnings = tab.texts(css("main > .alert"))
  expect warnings.size == 2
  expect warnings[0].starts_with("The catalog that's saved in this browser can't be read")
  expect warnings[1].starts_with("The quotes that are saved in this browser can't be read")
  click_all(tab, ["Replace them…", "Replace"])
  expect tab.texts(css("main > .alert")) == warnings[..1] and saved_catalog(tab) == "one"
  click_all(tab, ["Catalog file", "Restore the sample", "Replace"])
  expect tab.count(css("main > .alert")) == 0
  tab.reload()
  tab.click("Download the quotes that can't be read")
  click_all(tab, ["Catalog file", "Download the one that can't be read"])
  expect tab.downloads().map(file => "{file.name}: {file.text()}")
    == ["unreadable-quotes.json: two", "unreadable-catalog.json: one"]
}
