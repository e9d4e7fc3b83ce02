// What makes an entry fit to be in the catalog, whether it comes from a form or from a file.
import json
import ./catalog { Catalog, Model, Part }
import ./links { Link }
import ./search { bare, without_punctuation }

pub data Refusal { message: Text }

// For a change to something that's no longer as the screen showed it.
pub const changed_elsewhere = Refusal {
  message: "This has just been changed in another tab. Look at it again.",
}

pub fn check_part(number: Str, part: Part) {
  check_code(number, "part number")
  if part.name.is_blank() { fail Refusal { message: "Give {number} a name." } }
}

pub fn check_model(catalog: Catalog, code: Str, model: Model) {
  check_code(code, "model code")
  if model.name.is_blank() { fail Refusal { message: "Give the {code} a name." } }
  check_known(catalog, model.manual)
  if first_repeat(model.manual) is some(number) {
    fail Refusal { message: "The {code}'s manual lists {number} twice." }
  }
}

pub fn check_link(catalog: Catalog, link: Link) {
  check_known(catalog, link.parts())
  if first_repeat(link.parts()) is some(number) {
    if number == link.original { fail Refusal { message: "{number} can't replace itself." } }
    fail Refusal { message: "{number} is in the link twice." }
  }

  if link.scope is :only(codes)
      and codes.first_where(it => not catalog.models.has(it)) is some(code) {
    fail Refusal { message: "There's no machine called {code}." }
  }
}

// Unknown fields are refused, since a misspelled "scope" would open a link to every machine.
pub fn read_catalog(text: Str) -> Catalog fails Refusal {
  catalog = json.decode_strict<Catalog>(text) catch error { fail Refusal { message: "{error}" } }
  check_catalog(catalog)
  catalog
}

pub fn check_catalog(catalog: Catalog) {
  for number, part in catalog.parts { check_part(number, part) }
  for code, model in catalog.models { check_model(catalog, code, model) }
  for link in catalog.links { check_link(catalog, link) }
  check_distinct(catalog.parts.keys().map(it => saved_form(it)), "parts have the number")
  check_distinct(catalog.models.keys().map(it => saved_form(it)), "machines have the code")
  check_distinct(catalog.links.map(link => "{link.id}"), "links have the id")
}

// This is laxer than `bare`, since a saved catalog may have both Ö1 and ö1, and has to open.
fn saved_form(code: Str) -> Text { without_punctuation(code).upper_ascii() }

// Commas are ruled out since they separate the numbers in a pasted list.
fn check_code(code: Str, what: Str) {
  if bare(code).is_empty() {
    fail Refusal { message: "A {what} needs a letter or a digit." }
  }

  if code.has(',') { fail Refusal { message: "A {what} can't have a comma." } }
  if code != code.trim() {
    fail Refusal { message: "A {what} can't begin or end with a space." }
  }
}

fn check_known(catalog: Catalog, numbers: [Text]) {
  for number in numbers {
    if number.is_blank() { fail Refusal { message: "Choose a part for each field." } }
    if not catalog.parts.has(number) {
      fail Refusal { message: "{number} isn't in the catalog. Add it as a part first." }
    }
  }
}

fn check_distinct(names: [Text], what: Str) {
  if first_repeat(names) is some(name) { fail Refusal { message: "Two {what} {name}." } }
}

fn first_repeat(names: [Text]) -> Text? {
  var seen = Set<Text>()
  for name in names {
    if seen.has(name) { return name }
    seen.add(name)
  }

  none
}
