// Takes the supplier's price list, and shows all that it would do before it's applied.
import router
import ../frame { Frame }
import ../notices { try_or_tell }
import ../rules/impact { Loss, losses, without }
import ../rules/price_list { read_price_list }
import ../rules/price_updates { going_off_sale, updated }
import ../rules/review { reviews }
import ../store
import ../views/loss_warning { LossWarning }
import ../views/price_tables { SkippedTable, UpdatesTable }
import ../views/quote_losses { QuoteLosses }
import ../views/review_card { ReviewCard }

// This outlasts the screen, so that a part can be looked up before the list is applied.
var pasted = ""

view Prices() at "/prices" in Frame {
  var accepted = List<Loss>()

  live list = read_price_list(store.catalog, @pasted)
  live parts = @list.updates.size.with_noun("part", "parts")
  live after = updated(store.catalog, @list.updates)

  // No answer depends on a price, so typing one doesn't start these searches again.
  live batch = going_off_sale(@list.updates)
  live remaining = without(store.catalog, @batch)
  live lost = if @batch.is_empty() { [] } else { losses(store.catalog, @remaining) }
  live machines = if @batch.is_empty() { [] } else { reviews(store.catalog, @remaining, @lost) }

  fn apply() {
    if try_or_tell(() => store.apply(:price_list(@list.updates, @accepted), "Changed {@parts}")) {
      @pasted = ""
      router.push("/parts")
    }
  }

  <title>"Paste prices · Successor"</title>
  <header>
    <hgroup>
      <h1>"Paste the supplier's price list"</h1>
      <p>"See each part that would change, before anything does."</p>
    </hgroup>
  </header>
  <div class="workbench">
    <div class="list-entry card stack">
      <label>
        "Price list"
        <textarea
          autofocus
          spellcheck="false"
          placeholder="12-0451 17.00"
          value={edit @pasted}
        ></textarea>
      </label>
      <small class="muted">
        "Each row has a number and then its price, or NLA for a part that's no longer available."
      </small>
      if not @list.skipped.is_empty() {
        <p class="alert warning" role="status">
          "{@list.skipped.size.with_noun("row is", "rows are")} skipped."
        </p>
      }
      if not @batch.is_empty() {
        <LossWarning lost={@lost} accepted={edit @accepted}>
          <small class="muted">"To keep a part on sale, take its NLA row out of the list."</small>
        </LossWarning>
      }
      if not @list.updates.is_empty() {
        <button
          class="primary"
          disabled={not @lost.is_empty() and @accepted != @lost}
          on.click={apply()}
        >
          "Apply to {@parts}"
        </button>
      } else if not @pasted.is_blank() {
        <p class="alert" role="status">"Nothing would change, so there's nothing to apply."</p>
      }
    </div>
    <div class="stack">
      // What would be lost comes first, since the tables may have hundreds of rows.
      for review in @machines if review.count(:lost) > 0 {
        <ReviewCard review={review} after={@after}/>
      }
      if not @batch.is_empty() { <QuoteLosses after={@remaining}/> }
      if not @list.skipped.is_empty() { <SkippedTable skipped={@list.skipped}/> }
      <UpdatesTable updates={@list.updates}/>
      for review in @machines if review.count(:lost) == 0 and review.has_changes() {
        <ReviewCard review={review} after={@after}/>
      }
    </div>
  </div>
}
