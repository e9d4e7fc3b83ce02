// A link as it's being typed. Each kind has its own fields, so changing the kind loses nothing.
// The note isn't here, since each change to a draft starts a search of every machine's manual.
import ./catalog { Catalog }
import ./links { Item, Kind, Link, ModelCode, Replacement }
import ./search { exact_part }

pub data LinkDraft {
  original: Text = "",
  kind: Kind = :one_way,
  successor: Text = "",
  adapter: Item = Item { part: "" },
  pieces: List<Item> = [Item { part: "" }, Item { part: "" }],
  is_limited: Bool = false,
  models: List<ModelCode> = [],
}

pub fn LinkDraft.of(link: Link) -> LinkDraft {
  var draft = LinkDraft { original: link.original, kind: link.replacement.kind() }
  match link.replacement {
    :one_way(part) | :both_ways(part) => draft.successor = part
    :set(items) => draft.pieces = items
    :adapted(part, adapter) => (draft.successor, draft.adapter) = (part, adapter)
  }

  if link.scope is :only(models) { (draft.is_limited, draft.models) = (true, models) }
  draft
}

pub fn LinkDraft.toggle_model(edit self, code: Str) {
  if @models.has(code) { @models.retain(other => other != code) } else { @models.push(code) }
}

// Spells each number as the catalog does. One that's blank or unknown is refused when it's saved.
pub fn LinkDraft.link(self, catalog: Catalog) -> Link {
  models = catalog.models.keys().filter(code => @models.has(code))
  Link {
    id: 0,
    original: spelled(catalog, @original),
    replacement: @replacement(catalog),
    scope: if @is_limited { :only(models) } else { :all_models },
  }
}

fn LinkDraft.replacement(self, catalog: Catalog) -> Replacement {
  successor = spelled(catalog, @successor)
  match @kind {
    :one_way => :one_way(successor)
    :both_ways => :both_ways(successor)
    :adapted => :adapted(successor, spelled_item(catalog, @adapter))
    :set => {
      filled = @pieces.filter(it => not it.part.is_blank()).map(it => spelled_item(catalog, it))
      :set(if filled.is_empty() { [Item { part: "" }] } else { filled })
    }
  }
}

fn spelled(catalog: Catalog, typed: Str) -> Text { exact_part(catalog, typed) else typed.trim() }

fn spelled_item(catalog: Catalog, item: Item) -> Item {
  Item { ..item, part: spelled(catalog, item.part) }
}
