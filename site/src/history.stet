// The catalogs that Undo and Redo can go to in this tab. Nothing here saves one.
import extra/undo
import ./rules/catalog { Catalog }

// `made_by` names the change that led to this catalog.
data Version { catalog: Catalog, made_by: Text }

var versions = undo.History<Version>.new(max_steps: 50)

// Names the change that Undo would take back, if there is one.
pub var made_by = ""

// Whether this tab's latest change was to a quote, which Undo can't take back.
pub var is_quote_latest = false

pub live has_earlier = @versions.can_undo()
pub live has_later = @versions.can_redo()

pub fn record(take before: Catalog, change_name: Str) {
  @versions.record(Version { catalog: before, made_by: @made_by })
  note_catalog_change(change_name)
}

pub fn go_back(take current: Catalog) -> Catalog? {
  var version = Version { catalog: current, made_by: @made_by }
  if not @versions.undo(edit version) { return none }
  note_catalog_change(version.made_by)
  version.catalog
}

pub fn go_forward(take current: Catalog) -> Catalog? {
  var version = Version { catalog: current, made_by: @made_by }
  if not @versions.redo(edit version) { return none }
  note_catalog_change(version.made_by)
  version.catalog
}

pub fn clear() { @versions.clear() }

pub fn note_quote_change() { @is_quote_latest = true }

fn note_catalog_change(name: Str) { (@made_by, @is_quote_latest) = (name, false) }
