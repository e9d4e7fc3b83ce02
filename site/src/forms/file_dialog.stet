// Takes the whole catalog out of the browser, or puts another in its place.
import browser
import icons { Icon }
import json
import uploads
import widgets/dialog
import ../notices { try_or_tell }
import ../rules/catalog { Catalog }
import ../rules/checks { read_catalog }
import ../rules/impact { losses }
import ../sample
import ../store
import ../wording

pub view FileDialog(on.close) {
  var problem = ""
  var offered: Catalog? = none
  var has_unreadable = store.rescue.unreadable_text() is not none

  action open(file: File) {
    skip if running

    @problem = ""
    text = (await Files.read_text(file)) else {
      @problem = "That file can't be read as text."
      return
    }

    opened = read_catalog(text) catch refusal {
      @problem = "That file can't be used. {refusal.message}"
      return
    }

    @offered = opened
  }

  <dialog.Dialog aria-label="The catalog as a file" on.close={on.close()}>
    <div class="stack">
      <h2>"The catalog as a file"</h2>
      if store.is_stand_in {
        <p>
          "The saved one can't be read. You can download it as it is, mend it and open it again."
        </p>
      } else {
        <p>
          "It has {wording.contents(store.catalog)}, and is kept only in this browser. Download it to back it up or pass it on."
        </p>
      }
      <div class="row">
        // The sample mustn't be taken for a backup.
        if not store.is_stand_in {
          <button class="primary" on.click={download()}>
            <Icon name={icons.download}/>"Download"
          </button>
        }
        if store.is_unreadable or @has_unreadable {
          <button on.click={store.rescue.download()}>
            <Icon name={icons.download}/>"Download the one that can't be read"
          </button>
        }
        <uploads.FileButton
          accept=".json"
          multiple={false}
          on.files={for file in value { open(file) }}
        >
          <Icon name={icons.upload}/>"Open a file"
        </uploads.FileButton>
      </div>
      if not @problem.is_empty() { <p class="alert danger" role="alert">{@problem}</p> }
      <div class="row">
        <button on.click={@offered = Catalog.empty()}>"Start empty"</button>
        <button on.click={@offered = sample.catalog()}>"Restore the sample"</button>
        <button class="ghost end" on.click={on.close()}>"Close"</button>
      </div>
    </div>
  </dialog.Dialog>
  if @offered is some(other) {
    <Question other={other} on.cancel={@offered = none} on.replaced={on.close()}/>
  }
}

// This isn't dialog.confirm, since its warning has to follow any change from another tab.
view Question(other: Catalog, on.cancel, on.replaced) {
  fn accept() {
    if try_or_tell(() => store.apply(:replace_all(other), "Replaced the catalog")) { on.replaced() }
  }

  <dialog.AlertDialog
    class="confirm"
    aria-label="Replace the whole catalog?"
    on.close={on.cancel()}
  >
    <h2>"Replace the whole catalog?"</h2>
    <p>{consequences(other)}</p>
    <div class="confirm-buttons">
      <button autofocus on.click={on.cancel()}>"Cancel"</button>
      <button class="danger" on.click={accept()}>"Replace"</button>
    </div>
  </dialog.AlertDialog>
}

fn download() {
  Files.download(File([json.pretty(json.encode(store.catalog))], "catalog.json"))
}

fn consequences(other: Catalog) -> Text {
  lost = losses(store.catalog, other)
  warning = if store.is_unreadable {
    " It takes the place of the saved catalog that can't be read, and Undo won't bring that back. Download that first."
  } else if lost.is_empty() {
    ""
  } else {
    " It would leave no answer for {wording.places(lost)}."
  }

  "The new one has {wording.contents(other)}.{warning}"
}
