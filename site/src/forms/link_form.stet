import icons { Icon }
import ../rules/changes { Change }
import ../rules/link_draft { LinkDraft }
import ../rules/links { Item, Kind, Link }
import ../store
import ../views/labels { KindBadge }
import ../views/part_field { PartField }
import ./form_dialog { FormDialog }
import ./link_effect { LinkEffect }

// `was` is the link to edit, or none for a new one, which begins as `start`.
pub view LinkForm(was: Link?, start: LinkDraft = LinkDraft {}, on.close) {
  var draft = if was is some(link) { LinkDraft.of(link) } else { start }
  var note: Text = was?.note else ""

  // The effects are worked out with the note as it was, so that typing it starts no search.
  live drafted = Link { ..@draft.link(store.catalog), note: was?.note else "" }
  live save: Change = :save_link(Link { ..@drafted, note: @note.trim() }, was)

  <FormDialog
    title={if was is none { "New link" } else { "Edit link" }}
    name="the link"
    save={@save}
    delete={was.map(link => Change.remove_link(link))}
    on.close={on.close()}
  >
    <PartField id="original" label="Old part" text={edit @draft.original}/>
    <fieldset class="kinds">
      <legend>"How it's replaced"</legend>
      for kind in Kind.all {
        <label>
          <input
            type="radio"
            name="kind"
            aria-label={kind.label}
            checked={@draft.kind == kind}
            on.change={@draft.kind = kind}
          />
          <span><KindBadge kind={kind}/><small>{meaning(kind)}</small></span>
        </label>
      }
    </fieldset>
    <Successors draft={edit @draft}/>
    <Machines draft={edit @draft}/>
    <label>"Note for customers" <input value={edit @note}/></label>
    <LinkEffect change={:save_link(@drafted, copy was)} doing={:saving}/>
    if was is some(link) {
      <LinkEffect change={:remove_link(copy link)} doing={:deleting}/>
    }
  </FormDialog>
}

table meaning(kind: Kind) -> Str {
  :one_way   => "New for old, and never the reverse."
  :both_ways => "Either part can stand in for the other."
  :set       => "Several parts, which are all needed."
  :adapted   => "The new part only fits with an adapter."
}

view Successors(edit draft: LinkDraft) {
  if @draft.kind == :set {
    for at in 0..@draft.pieces.size {
      <ItemRow id="piece-{at}" label="Part {at + 1}" item={edit @draft.pieces[at]}>
        <button
          type="button"
          class="ghost icon"
          aria-label="Remove part {at + 1}"
          disabled={@draft.pieces.size == 1}
          on.click={_ = @draft.pieces.remove(at)}
        >
          <Icon name={icons.x}/>
        </button>
      </ItemRow>
    }
    <div>
      <button type="button" class="small" on.click={@draft.pieces.push(Item { part: "" })}>
        <Icon name={icons.plus}/>"Add to the set"
      </button>
    </div>
  } else {
    <PartField id="successor" label="New part" text={edit @draft.successor}/>
    if @draft.kind == :adapted {
      <ItemRow id="adapter" label="Adapter" item={edit @draft.adapter}/>
    }
  }
}

view ItemRow(id: HtmlName, label: Str, edit item: Item, children: view()) {
  <div class="item">
    <PartField id={id} label={label} text={edit @item.part}/>
    <label>
      "Quantity"
      <input
        type="number"
        min="1"
        required
        aria-label="{label} quantity"
        value={edit @item.quantity}
      />
    </label>
    children()
  </div>
}

view Machines(edit draft: LinkDraft) {
  <label>
    <input type="checkbox" role="switch" checked={edit @draft.is_limited}/>"Only for some machines"
  </label>
  if @draft.is_limited {
    <div class="row" role="group" aria-label="Machines">
      for code, _ in store.catalog.models {
        <label>
          <input
            type="checkbox"
            checked={@draft.models.has(code)}
            on.change={@draft.toggle_model(code)}
          />
          {code}
        </label>
      }
    </div>
  }
}
