// What a customer sees in place of an order, when there's none to give.
import ../rules/guide { Guide }
import ../rules/obstacles { obstacles }
import ../wording

pub view DeadEnd(guide: Guide, number: Str) {
  <section class="dead-end">
    <div class="card stack">
      <h2>"Nothing can be ordered in place of {number} for the {guide.model}."</h2>
      <ul>
        for at, obstacle in obstacles(guide, number) key at {
          <li>
            <span>{wording.obstacle(obstacle)}</span>
            match obstacle {
              :other_machines(step) => <i>{step.link.note}</i>
              :wrong_way(link) => <i>{link.note}</i>
              else => {}
            }
          </li>
        }
      </ul>
    </div>
  </section>
}
