// Names the machines that taking parts off sale would leave without an answer, and asks for a tick.
import ../rules/impact { Loss, stranded }
import ../store

// The tick holds the losses that it was given for, so it lapses when they change. The children
// offer a way to avoid them.
pub view LossWarning(lost: List<Loss>, edit accepted: List<Loss>, children: view()) {
  live codes = stranded(store.catalog, lost)

  if lost.is_empty() {
    <p class="alert success" role="status">"No number in any manual would lose its answer."</p>
  } else {
    machines = @codes.size.with_noun("machine", "machines")
    <p class="alert danger" role="status">
      "{machines} would be left without an answer: {@codes.join(", ")}"
    </p>
    children()
    <label>
      <input
        type="checkbox"
        checked={@accepted == lost}
        on.change={@accepted = if checked { lost } else { [] }}
      />
      "Leave them without an answer"
    </label>
  }
}
