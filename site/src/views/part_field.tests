import test_tabs { BrowserTab, css, open_blank_tab, open_tab }
import ../rules/catalog { Catalog, Part }
import ../rules/checks { read_catalog }
import ../rules/impact { without }
import ../sample
import ../steps { chosen_parts, enter, saved_catalog, store_catalog }

with test_tabs

// The GT-12's manual starts with eight numbers, and a batch with none.
fn open_field(address: Str) -> BrowserTab {
  tab = open_tab(address)
  if address == "/machines" { tab.click("Edit machine") }
  tab
}

fn field() -> Text { css(".multi-select input") }

// A slip, a misreading, and then the number itself twice, since a chosen part is no longer listed.
fn spellings(number: Str) -> List<Text> {
  [
    "{number[..number.size - 1]}7",
    number.replace("0", "O").replace("1", "l"),
    number.replace("-", ""),
    number,
  ]
}

test "Enter on a whole number does just what pasting it does" {
  set_time_limit(300s)
  address = each("/discontinue", "/machines")
  (typing, pasting) = (open_field(address), open_field(address))
  for number, _ in sample.catalog().parts {
    for text in spellings(number) {
      enter(typing, field(), text)
      pasting.paste(field(), "{text}\n")
      expect chosen_parts(typing) == chosen_parts(pasting)
      expect typing.texts(css(".field .danger")) == pasting.texts(css(".field .danger"))
    }
  }

  expect chosen_parts(typing).size == if address == "/machines" { 43 } else { 26 }
}

test "a near miss is added by a click, or by moving to it" {
  tab = open_field(each("/discontinue", "/machines"))
  before = chosen_parts(tab)
  tab.type(field(), "77-0903")
  tab.press("down")
  tab.press("enter")
  tab.type(field(), "20-6205")
  tab.click(css("[role=option]", showing: "20-6204"))
  expect chosen_parts(tab) == before + ["77-0901", "20-6204"]
}

test "Enter on a name or a piece of a number adds the first match that isn't chosen" {
  tab = open_field("/discontinue")
  for text in ["77-09", "77-09", "2350", "washer cupped", "M10"] { enter(tab, field(), text) }
  expect chosen_parts(tab) == ["77-0901", "77-0902", "66-2350", "90-1031", "90-1030"]
}

fn add_hoses(tab: BrowserTab, numbers: [Text]) {
  var catalog = sample.catalog()
  for number in numbers {
    catalog.parts[number] = Part { name: "Hose", is_on_sale: true }
  }

  store_catalog(tab, catalog)
}

test "Enter on oil adds the oil seal, and not a number that has 011 in it" {
  tab = open_field("/discontinue")
  add_hoses(tab, ["30-1120"])
  enter(tab, field(), "oil")
  expect chosen_parts(tab) == ["24-1100"]
}

test "a thirteenth match can be added" {
  set_time_limit(120s)
  tab = open_field("/discontinue")
  hoses = List.filled_by(13, at => "99-{10 + at}")
  add_hoses(tab, hoses)
  tab.paste(field(), "{hoses[..12].join(",")},")
  enter(tab, field(), "hose")
  expect chosen_parts(tab) == hoses
}

test "the list has the best twelve that aren't chosen, however many are" {
  set_time_limit(120s)
  tab = open_field(each("/discontinue", "/machines"))
  hoses = List.filled_by(30, at => "99-{10 + at}")
  add_hoses(tab, hoses)
  for count in 6..=30 by 6 {
    tab.paste(field(), "{hoses[count - 6..count].join(",")},")
    tab.type(field(), "hose")
    expect tab.texts(css("[role=option] .part-number")).filter(it => hoses.has(it))
      == hoses[count..min(count + 12, 30)]
    tab.type(field(), "")
  }
}

// Types the text without entering it, and then presses the button. Returns what's saved.
fn press_after_typing(tab: BrowserTab, text: Str, button: Str, by_finger: Bool) -> Catalog {
  tab.type(field(), text)
  if tab.count(css("[role=option]")) > 0 { tab.press("escape") }
  if by_finger { tab.tap(button) } else { tab.click(button) }
  read_catalog(saved_catalog(tab) else return sample.catalog())
}

fn open_touch_screen(address: Str) -> BrowserTab {
  tab = open_blank_tab()
  tab.add_touch_screen()
  tab.visit(address)
  tab
}

test "whatever is still in the field, only parts that were shown go off sale" {
  set_time_limit(300s)
  tab = open_touch_screen("/discontinue")
  enter(tab, field(), "62-0451")
  text = each("68-5525", "12-0451", "99-9999")
  saved = press_after_typing(tab, text, "Discontinue 1 part", by_finger: each(false, true))
  expect saved == without(sample.catalog(), ["62-0451"])
  expect tab.value(field()) == text
}

test "whatever is still in the field at Save is in the manual, or is named as left out" {
  set_time_limit(300s)
  tab = open_touch_screen("/machines")
  tab.click("Edit machine")
  text = each("77-0902", "99-9999", "shear")
  saved = press_after_typing(tab, text, "Save", by_finger: each(false, true))
  expect tab.has_text(css("body"), "Left out as not in the catalog: {text}")
    == not saved.models["GT-12"].manual.has(text)
}
