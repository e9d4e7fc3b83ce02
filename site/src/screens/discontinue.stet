// Takes a batch of parts off sale, but only after what that would do has been shown.
import ../batch
import ../frame { Frame }
import ../notices { try_or_tell }
import ../rules/impact { Loss, losses, without }
import ../rules/review { reviews }
import ../rules/sparing { harmless_share }
import ../sample
import ../store
import ../views/loss_warning { LossWarning }
import ../views/part_field { PartsField }
import ../views/quote_losses { QuoteLosses }
import ../views/review_card { ReviewCard }

view Discontinue() at "/discontinue" in Frame {
  live after = without(store.catalog, batch.numbers)
  live lost = losses(store.catalog, @after)

  <title>"Discontinue · Successor"</title>
  <header>
    <hgroup>
      <h1>"Discontinue parts"</h1>
      <p>"See which machines would be left without an answer, before anything changes."</p>
    </hgroup>
  </header>
  <div class="workbench">
    <div class="batch card stack">
      <PartsField
        id="batch"
        label="Parts to discontinue"
        chosen={batch.numbers}
        only_on_sale={true}
        on.change={batch.set(value)}
      />
      if batch.numbers.is_empty() {
        <Suggestion/>
      } else {
        <Decision lost={@lost}/>
      }
    </div>
    <div class="stack">
      if not batch.numbers.is_empty() { <QuoteLosses after={@after}/> }
      for review in reviews(store.catalog, @after, @lost) {
        <ReviewCard review={review} after={@after}/>
      }
    </div>
  </div>
}

view Suggestion() {
  <p class="muted">
    "Pick parts by number or name. Each machine's tiles are the numbers in its manual, and one turns red if it would lose its answer."
  </p>
  if sample.closing_supplier.all(number => store.catalog.is_on_sale(number)) {
    <button on.click={batch.set(sample.closing_supplier)}>"Try it: a supplier closes"</button>
  }
}

view Decision(lost: List<Loss>) {
  var accepted = List<Loss>()

  live parts = batch.numbers.size.with_noun("part", "parts")

  fn confirm() {
    if try_or_tell(
      () => store.apply(:discontinue(batch.numbers, @accepted), "Discontinued {@parts}")
    ) {
      batch.set([])
    }
  }

  <LossWarning lost={lost} accepted={edit @accepted}>
    <button on.click={batch.set(harmless_share(store.catalog, batch.numbers))}>
      "Spare the parts that they need"
    </button>
  </LossWarning>

  // If a press took the focus, a number that's still in the field would join the batch unseen.
  <button
    class="danger"
    on.mousedown={event.prevent_default()}
    disabled={not lost.is_empty() and @accepted != lost}
    on.click={confirm()}
  >
    "Discontinue {@parts}"
  </button>
}
