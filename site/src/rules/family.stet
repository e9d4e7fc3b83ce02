// Lays out every link that leads on from a number, on any machine, as a tree from left to right.
// A part's links are drawn just once, so no lines cross and a circle of links comes to an end.
import ./catalog { Catalog }
import ./chain { Chain }
import ./conflicts { Restrictions, restrictions_on, ruled_out_by }
import ./links { Item, Link, PartNumber, Step }

// A branch is `barred` if any link on the way to it is for other machines, and otherwise
// `ruled_out` if any is.
pub type Standing = chosen | open | ruled_out | barred

// `has_more` says that the part has links which aren't drawn here.
pub data Node { item: Item, column: Int, row: F64, standing: Standing, has_more: Bool }

// A link, which is drawn to the right of its source's column.
pub data Joint {
  link: Link,
  column: Int,
  from_row: F64,
  to_rows: List<F64>,
  standing: Standing,
  is_ruled_out: Bool,
}

pub fn Joint.row(self) -> F64 { middle(@to_rows) }

pub data Family {
  nodes: List<Node> = [],
  joints: List<Joint> = [],
  rows: Int = 0,
  columns: Int = 0,
}

// A map with more links than this is too fine to read.
const max_links = 40

pub fn family_of(catalog: Catalog, model: Str, number: Str, chain: Chain?) -> Family {
  var layout = Layout {
    catalog,
    steps: catalog.steps_by_source(),
    restrictions: restrictions_on(catalog, model),
    model,
    on_chain: Set.of(chain?.parts() else []),
  }

  _ = layout.place(
    Item { part: number },
    0,
    if chain is none { :open } else { :chosen },
    chain,
    none,
  )
  layout.family
}

type Layout {
  catalog: read Catalog,
  steps: Map<PartNumber, List<Step>>,
  restrictions: Restrictions,
  model: Text,
  on_chain: Set<PartNumber>,
  opened: Set<PartNumber> = Set(),
  links_drawn: Int = 0,
  family: Family = Family {},
}

// Places a part and all that follows it, and returns its row. `chain` is the chosen chain from
// here.
fn Layout.place(
  edit self,
  item: Item,
  column: Int,
  standing: Standing,
  chain: Chain?,
  came_by: Int?,
) -> F64 {
  steps = (@steps.get(item.part) else []).filter(step => step.link.id != came_by)
  is_opened = not steps.is_empty() and @may_open(item.part, standing)
  var row = F64(@family.rows)
  if is_opened {
    @opened.add(item.part)
    row = @place_links(steps, column, standing, chain)
  } else {
    @family.rows += 1
  }

  has_more = not steps.is_empty() and not is_opened
  @family.nodes.push(Node { item, column, row, standing, has_more })
  @family.columns = max(@family.columns, column + 1)
  row
}

// A part of the chosen chain is opened where that chain reaches it, so the chain is drawn unbroken.
fn Layout.may_open(self, part: Str, standing: Standing) -> Bool {
  @links_drawn < max_links
    and not @opened.has(part)
    and (standing == :chosen or not @on_chain.has(part))
}

fn Layout.place_links(
  edit self,
  steps: [Step],
  column: Int,
  above: Standing,
  chain: Chain?,
) -> F64 {
  @links_drawn += steps.size
  var joints = List<Joint>()

  // A link that's ruled out comes last, so that its part is opened along the stricter one.
  for step in steps.sorted_by(step => @is_ruled_out(step)) {
    is_ruled_out = @is_ruled_out(step)
    standing = standing_of(step.link, @model, is_ruled_out, above, chain)
    var to_rows = List<F64>()
    for at, item in step.items {
      rest: Chain? = if standing == :chosen { copy chain?.next.get(at) } else { none }
      to_rows.push(@place(item, column + 1, standing, rest, step.link.id))
    }

    joints.push(Joint { link: step.link, column, from_row: 0.0, to_rows, standing, is_ruled_out })
  }

  from_row = middle(joints.map(joint => joint.row()))
  for joint in joints { @family.joints.push(Joint { ..joint, from_row }) }
  from_row
}

fn Layout.is_ruled_out(self, step: Step) -> Bool {
  step.link.applies_to(@model) and ruled_out_by(@catalog, @restrictions, step) is not none
}

fn standing_of(
  link: Link,
  model: Str,
  is_ruled_out: Bool,
  above: Standing,
  chain: Chain?,
) -> Standing {
  if above == :barred or not link.applies_to(model) { return :barred }
  if above == :ruled_out or is_ruled_out { return :ruled_out }
  if chain?.link?.id == link.id { :chosen } else { :open }
}

fn middle(rows: [F64]) -> F64 { (rows[0] + rows[rows.size - 1]) / 2.0 }
