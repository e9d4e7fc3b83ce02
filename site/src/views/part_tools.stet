// What an editor can do from a part's own screen.
import icons { Icon }
import ../batch
import ../forms/link_form { LinkForm }
import ../forms/part_form { PartForm }
import ../rules/link_draft { LinkDraft }
import ../store
import ./link_table { LinkTable }

pub view PartTools(number: Str) {
  var is_editing = false
  var is_linking = false

  live links = store.catalog.links.filter(link => link.parts().has(number))

  <section class="part-tools stack screen-only">
    <div class="row">
      <hgroup><p class="eyebrow">"For editors"</p><h2>"Links to and from {number}"</h2></hgroup>
      <button on.click={@is_linking = true}><Icon name={icons.plus}/>"Add a replacement"</button>
      <button on.click={@is_editing = true}><Icon name={icons.pencil}/>"Edit part"</button>
      if store.catalog.is_on_sale(number) {
        <button on.click={batch.add_and_review([number])}>
          <Icon name={icons.package_x}/>"Discontinue…"
        </button>
      }
    </div>
    <LinkTable links={@links} has_toolbar={false}/>
    if @is_editing {
      <PartForm existing={number} on.close={@is_editing = false}/>
    }
    if @is_linking {
      <LinkForm
        key={number}
        was={none}
        start={LinkDraft { original: number }}
        on.close={@is_linking = false}
      />
    }
  </section>
}
