// The editors' table of replacement links.
import icons { Icon }
import ../forms/link_form { LinkForm }
import ../frame { Frame }
import ../store
import ../views/link_table { LinkTable }

view Links() at "/links" in Frame {
  var is_adding = false

  <title>"Links · Successor"</title>
  <header>
    <hgroup>
      <h1>"Replacement links"</h1>
      <p>"Each link is one step. The catalog joins them into chains."</p>
    </hgroup>
    <button class="primary" on.click={@is_adding = true}>
      <Icon name={icons.plus}/>"Add a link"
    </button>
  </header>
  <LinkTable links={store.catalog.links} has_toolbar={true}/>
  if @is_adding {
    <LinkForm key="new" was={none} on.close={@is_adding = false}/>
  }
}
