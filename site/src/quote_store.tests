import test_tabs { BrowserTab, css, open_tab }
import ./quote_steps {
  add_rows, open_deck, open_quote, saved_quotes, start_quote, store_quotes_text,
}
import ./sample
import ./steps {
  click_all, dismiss_notices, download_catalog, enter, order_on, store_catalog_text, total_on,
}

with test_tabs

test "two tabs each add a line, and the quote outlasts the catalog" {
  set_time_limit(120s)
  first = open_deck()
  second = open_tab(first.address())
  add_rows(first, "52-7701")
  add_rows(second, "30-0815")
  first.reload()
  expect first.count(css(".line")) == 6 and total_on(first) == "Total $397.80"
  expect download_catalog(first) == json.pretty(json.encode(sample.catalog()))
  click_all(first, ["Catalog file", "Start empty", "Replace"])
  expect first.count(css(".notes p")) == 6 and order_on(first) == ""
  expect total_on(first) == "Total (incomplete) $0.00"
  click_all(first, ["Catalog file", "Restore the sample", "Replace"])
  expect total_on(first) == "Total $397.80" and total_on(second) == "Total $397.80"
}

// Another tab has made it four spindles, and this one hasn't heard.
fn open_stale_deck() -> BrowserTab {
  tab = open_deck()
  elsewhere = saved_quotes(tab).replace(`"quantity":3`, `"quantity":4`)
  store_quotes_text(tab, elsewhere, is_heard: false)
  tab
}

test "a tab that hasn't heard of another's save to a quote adds to that quote" {
  tab = open_stale_deck()
  add_rows(tab, "41-2207")
  tab.reload()
  expect tab.texts(css(".quoted"))[0] == "5 × 41-2207"
}

test "a tab that hasn't heard of another's save doesn't overwrite the line that was changed" {
  tab = open_stale_deck()
  elsewhere = saved_quotes(tab)
  if each(false, true) { tab.click("Remove line 1") } else { enter(tab, "How many on line 1", "9") }
  expect saved_quotes(tab) == elsewhere and tab.has_text(css("body"), "changed in another tab")
  expect tab.texts(css(".quoted"))[0] == "4 × 41-2207"
}

test "the page warns for just as long as it has changes to quotes that aren't saved" {
  tab = open_deck()
  before = saved_quotes(tab)
  tab.set_storage_full(true)
  for (row, total) in [("52-7701", "$381.60"), ("30-0815", "$397.80")] {
    dismiss_notices(tab)
    add_rows(tab, row)
    expect tab.is_visible("That change couldn't be saved in this browser.")
    expect not tab.is_visible("Added 1 row") and total_on(tab) == "Total {total}"
    expect tab.has_text(css("main > .alert"), "changes to quotes couldn't be saved")
  }

  expect saved_quotes(tab) == before
  tab.set_storage_full(false)
  add_rows(tab, "49-2210")
  expect tab.is_visible("Added 1 row") and tab.count(css("main > .alert")) == 0
  tab.reload()
  expect total_on(tab) == "Total $399.90"
}

test "nothing is saved over quotes that can't be read, even by a tab that hasn't heard" {
  tab = open_deck()
  damaged = each(Text("\{"), saved_quotes(tab).replace("list", "lsit"))
  store_quotes_text(tab, damaged, is_heard: false)
  add_rows(tab, "52-7701")
  expect saved_quotes(tab) == damaged and tab.value("Numbers to add") == "52-7701"
  expect tab.has_text(
    css("main > .alert"),
    "The quotes that are saved in this browser can't be read.",
  )
  tab.reload()
  start_quote(tab, "Belts", "GT-12")
  expect saved_quotes(tab) == damaged and tab.has_text(css("dialog .alert"), "can't be read")
}

fn open_damaged() -> BrowserTab {
  tab = open_tab("/quotes")
  store_quotes_text(tab, "\{")
  tab.reload()
  tab
}

test "unreadable quotes are only replaced after a warning, and download before and after" {
  tab = open_damaged()
  tab.click("Download the quotes that can't be read")
  click_all(tab, ["Replace them…", "Cancel"])
  expect saved_quotes(tab) == "\{"
  click_all(tab, ["Replace them…", "Replace"])
  expect tab.count(css(".alert")) == 0 and tab.is_visible("There are no quotes yet.")
  start_quote(tab, "Belts", "GT-12")
  tab.reload()
  click_all(tab, ["Quotes", "Download the quotes that can't be read"])
  expect tab.downloads().map(file => file.text()) == ["\{", "\{"] and tab.is_visible("Belts")
}

test "a tab that was open keeps the last quotes that it could read" {
  tab = open_deck()
  before = saved_quotes(tab)
  store_quotes_text(tab, "\{")
  click_all(tab, ["Quotes", "Replace them…", "Replace"])
  expect saved_quotes(tab) == before
}

test "unreadable quotes aren't replaced if there's no room, or another tab has mended them" {
  tab = open_damaged()
  tab.click("Replace them…")
  text = each(Text("\{"), Text(`{"a":{"name":"Deck","model":"GT-12"}}`))
  store_quotes_text(tab, text, is_heard: false)
  tab.set_storage_full(text == "\{")
  tab.click("Replace")
  expect saved_quotes(tab) == text
}

test "quotes that can't be read don't block an edit of the catalog" {
  tab = open_damaged()
  click_all(tab, ["Machines", "Edit machine", "Delete"])
  expect tab.count(css(".coverage")) == 4 and saved_quotes(tab) == "\{"
}

test "no quote takes its lists from the stand-in for a catalog that can't be read" {
  tab = open_quote()
  before = saved_quotes(tab)
  store_catalog_text(tab, "\{", is_heard: each(false, true))
  add_rows(tab, "12-0451")
  expect saved_quotes(tab) == before
  expect tab.is_visible("Nothing can be changed while the saved catalog can't be read.")
}
