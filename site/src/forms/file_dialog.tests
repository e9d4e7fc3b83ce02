import test_tabs { BrowserTab, css, open_tab }
import ../rules/changes { changed }
import ../rules/impact { without }
import ../steps { choose_file }

with test_tabs

fn open_file(text: Str) -> BrowserTab {
  tab = open_tab("/parts")
  tab.click("Catalog file")
  choose_file(tab, text)
  tab
}

test "a download reads back as the same catalog" {
  tab = open_tab("/parts")
  tab.click("Catalog file")
  tab.click("Download")
  expect read_catalog(tab.downloads()[0].text()) == sample.catalog()
}

test "a file that would strand a machine says so before it's used" {
  tab = open_file(json.encode(without(sample.catalog(), ["49-2210"])))
  expect tab.is_visible(
    "The new one has 43 parts, 22 links and 5 machines. It would leave no answer for 49-2210 on the SB-24."
  )
  (button, on_sale) = each(("Replace", 25), ("Cancel", 26))
  tab.click(button)
  tab.reload()
  expect tab.is_visible("43 numbers, with {on_sale} on sale")
}

test "a damaged file is refused" {
  (sound, damaged) = each(
    (`"links"`, `links`),
    (`"scope"`, `"scoop"`),
    (`"quantity":4`, `"quantity":0`),
    (`"part":"66-2310"`, `"part":"66-9999"`),
    (`"id":2,`, `"id":1,`),
  )
  tab = open_file(json.encode(sample.catalog()).replace(sound, damaged))
  expect tab.has_text(css("dialog .alert"), "That file can't be used.")
}

test "a file that lacks a number or a machine altogether says what that would strand" {
  var older = sample.catalog()
  older.parts.retain((number, _) => number != "49-2210")
  older.models["SB-24"].manual.retain(number => number != "49-2210")
  expect open_file(json.encode(older))
    .has_text(css(".confirm"), "It would leave no answer for 49-2210 on the SB-24.")
  expect open_file(json.encode(changed(sample.catalog(), :remove_model("RT-5")))).has_text(
    css(".confirm"),
    "It would leave no answer for 47-0900 on the RT-5, 27-3300 on the RT-5, 30-0816 on the RT-5,",
  )
}
