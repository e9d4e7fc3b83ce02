// A map of every link from a number, which shows the roads that weren't taken too.
import extra/zoomable { Zoomable }
import ../rules/chain { Chain }
import ../rules/family { Joint, Node, family_of }
import ../store
import ../wording
import ./labels { part_address }

const margin = 12
const node_width = 140
const gap = 104
const row_height = 58

pub view FamilyMap(number: Str, model: Str, chain: Chain?) {
  live family = family_of(store.catalog, model, number, chain)
  live width = left_of(@family.columns) - gap + 2 * margin
  live height = @family.rows * row_height + 2 * margin

  if @family.joints.is_empty() { return }
  <section class="family stack screen-only">
    <header class="row">
      <h2>"Every link from this number"</h2>
      if chain is not none { <span class="key chosen">"The chain above"</span> }
      <span class="key open">"Not taken"</span>
      if @family.joints.any(joint => joint.standing == :ruled_out) {
        <span class="key ruled_out">"Ruled out, or beyond a link that is"</span>
      }
      if @family.joints.any(joint => joint.standing == :barred) {
        <span class="key barred">"Not for the {model}"</span>
      }
    </header>
    <Zoomable label="Map of links">
      <svg class="map" viewBox="0 0 {@width} {@height}" style.max-height="{@height * 5 / 4 + 80}px">
        for at, joint in @family.joints key at { <JointShape joint={joint}/> }
        for at, node in @family.nodes key at { <NodeShape node={node} model={model}/> }
      </svg>
    </Zoomable>
    <small class="muted">
      "A quantity here is for one of the part to its left. Shaded parts are discontinued."
    </small>
  </section>
}

fn left_of(column: Int) -> Int { margin + column * (node_width + gap) }
fn middle_of(row: F64) -> F64 { F64(margin) + (row + 0.5) * F64(row_height) }

view JointShape(joint: Joint) {
  start = left_of(joint.column) + node_width
  (center, y) = (start + gap / 2, middle_of(joint.row()))

  <g class="joint {joint.standing.name}">
    <Bend x={start} from={middle_of(joint.from_row)} to={y}/>
    for at, row in joint.to_rows key at {
      <Bend x={start + gap - 16} from={y} to={middle_of(row)}/>
    }
    <rect x={start + 16} y={y - 10.0} width={gap - 32} height="20" rx="10"/>
    <text x={center} y={y + 3.5}>{joint.link.replacement.kind().label}</text>
    if joint.is_ruled_out { <text x={center} y={y - 15.0}>"Ruled out"</text> }
    if joint.link.scope is :only(models) {
      <text x={center} y={y + 23.0}>{wording.shortened(models.join(", "), 13)}</text>
    }
  </g>
}

view Bend(x: Int, from: F64, to: F64) {
  <path d="M{x} {from} C{x + 14} {from} {x + 2} {to} {x + 16} {to}"/>
}

view NodeShape(node: Node, model: Str) {
  (number, x, y) = (node.item.part, left_of(node.column), middle_of(node.row))

  // Without the group, the link would be HTML's and not SVG's, and wouldn't be drawn.
  <g>
    <a
      class="node {node.standing.name}"
      class.on-sale={store.catalog.is_on_sale(number)}
      href={part_address(number, model)}
    >
      <rect x={x} y={y - 22.0} width={node_width} height="44" rx="6"/>
      <text class="part-number" x={x + 9} y={y - 3.0}>
        {wording.shortened(wording.amount(number, node.item.quantity), 15)}
      </text>
      <text x={x + 9} y={y + 13.0}>{wording.shortened(store.catalog.name_of(number), 23)}</text>
      if node.has_more { <text x={x + node_width + 4} y={y + 2.0}>"…"</text> }
    </a>
  </g>
}
