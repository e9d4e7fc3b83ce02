// What goes round every screen.
import icons { Icon }
import router
import widgets/dialog
import widgets/toasts
import ./forms/file_dialog { FileDialog }
import ./quote_store
import ./store
import ./undo

pub view Frame(children: view()) {
  var shows_file = false

  <div class="shell">
    <header>
      <a class="brand" href={@home}><Icon name={icons.waypoints}/>"Successor"</a>
      <nav>
        <Section path=""><Icon name={icons.search}/>"Look up"</Section>
        <Section path="quotes"><Icon name={icons.receipt_text}/>"Quotes"</Section>
        <Section path="parts"><Icon name={icons.cog}/>"Parts"</Section>
        <Section path="links"><Icon name={icons.link}/>"Links"</Section>
        <Section path="machines"><Icon name={icons.tractor}/>"Machines"</Section>
        <Section path="discontinue"><Icon name={icons.package_x}/>"Discontinue"</Section>
      </nav>
      <div class="row screen-only">
        <button
          class="ghost icon"
          aria-label="Undo"
          disabled={not undo.can_undo}
          on.click={undo.step_back()}
        >
          <Icon name={icons.undo_2}/>
        </button>
        <button
          class="ghost icon"
          aria-label="Redo"
          disabled={not undo.can_redo}
          on.click={undo.step_forward()}
        >
          <Icon name={icons.redo_2}/>
        </button>
        <button class="ghost" aria-label="Catalog file" on.click={@shows_file = true}>
          <Icon name={icons.folder_open}/><span class="wide-only">"File"</span>
        </button>
      </div>
    </header>
    <main class="flow">
      if store.is_unreadable {
        shown = if store.is_stand_in { "the sample" } else { "the last one that could be" }
        <p class="alert danger">
          "The catalog that's saved in this browser can't be read, so this is {shown}. Nothing can be changed until you replace it under File, where you can download it first."
        </p>
      }
      if store.has_unsaved_changes {
        <p class="alert danger screen-only">
          "Your latest changes couldn't be saved in this browser. They'll be lost when this tab is reloaded or closed, or another one saves. To keep them, download the catalog under File."
        </p>
      }
      if quote_store.is_unreadable {
        <p class="alert danger screen-only">
          "The quotes that are saved in this browser can't be read. No quote can be changed until you replace them under Quotes, where you can download them first."
        </p>
      }
      if quote_store.has_unsaved_changes {
        <p class="alert danger screen-only">
          "Your latest changes to quotes couldn't be saved in this browser. They'll be lost when this tab is reloaded or closed, or another one saves a quote. To keep them, copy or print those quotes."
        </p>
      }
      children()
    </main>
    if @shows_file { <FileDialog on.close={@shows_file = false}/> }
    <dialog.ConfirmDialog/>
    <toasts.ToastList/>
  </div>
}

// The machine comes along, or the next number would quietly be looked up for another one.
live home: Href = if router.query("model") is some(model) { "/?model={model}" } else { "/" }

view Section(path: Str, children: view()) {
  // A part's own screen belongs to looking up, and not to the editors' list of parts.
  live current: Text = match router.segments() {
    [] | ["parts", _] => ""
    ["prices"] => "parts"
    [first, ..] => first
  }

  live address: Href = if path.is_empty() { @home } else { "/{path}" }

  <a href={@address} aria-current={if path == @current { "page" }}>
    children()
  </a>
}
