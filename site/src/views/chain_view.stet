// The chain from a quoted number to the parts to order, read from the top down.
import ../rules/chain { Chain }
import ../rules/links { Item, Kind, Link }
import ../store
import ../wording
import ./drawing { Drawing }
import ./labels { KindBadge, PartLink, SaleStatus }

// Past this many links, a chain is drawn as a flat list. Nesting it further would run off a sheet,
// and in the end out of stack.
const max_nesting = 15

// One part of a chain. `replaced` is the part above it, and how many there were of that.
data Entry { wanted: Item, link: Link?, replaced: Item? = none, is_adapter: Bool = false }

fn entry_at(chain: Chain, at: Int) -> Entry {
  branch = chain.next[at]
  Entry {
    wanted: item_of(branch),
    link: branch.link,
    replaced: item_of(chain),
    is_adapter: chain.link is some(link) and link.replacement.is_adapter_at(at),
  }
}

fn item_of(chain: Chain) -> Item { Item { part: chain.part, quantity: chain.quantity } }

fn entries_below(chain: Chain) -> List<Entry> {
  var entries = List<Entry>()
  for at, branch in chain.next { entries += [entry_at(chain, at)] + entries_below(branch) }
  entries
}

pub view ChainView(chain: Chain, model: Str) {
  <div class="chain">
    <Branch
      chain={chain}
      top={Entry { wanted: item_of(chain), link: chain.link }}
      model={model}
      depth={0}
    />
  </div>
}

view Branch(chain: Chain, top: Entry, model: Str, depth: Int) {
  <Stop entry={top} model={model}/>
  if depth == max_nesting {
    for at, entry in entries_below(chain) key at {
      <Stop entry={entry} model={model} names_replaced={true}/>
    }
  } else if chain.next is [only] {
    <Branch chain={only} top={entry_at(chain, 0)} model={model} depth={depth + 1}/>
  } else if not chain.next.is_empty() {
    <ul class="fork">
      for at, branch in chain.next key at {
        <li><Branch chain={branch} top={entry_at(chain, at)} model={model} depth={depth + 1}/></li>
      }
    </ul>
  }
}

view Stop(entry: Entry, model: Str, names_replaced: Bool = false) {
  (number, quantity) = (entry.wanted.part, entry.wanted.quantity)
  part = store.catalog.parts.get(number) else return

  <div class="stop" class.ordered={entry.link is none}>
    <Drawing category={part.category}/>
    <div class="what">
      <span>
        <PartLink number={number} model={model}/>
        if entry.is_adapter { <span class="badge warning">"Required adapter"</span> }
      </span>
      <span>{part.name}</span>
      if names_replaced and entry.replaced is some(above) { <small>"For {above.part}"</small> }
    </div>
    <SaleStatus is_on_sale={part.is_on_sale}/>
    <div class="count">
      <b>"×{quantity.with_commas()}"</b>
      if entry.replaced is some(above) and 1 < above.quantity < quantity {
        <small>
          "{above.quantity.with_commas()} × {(quantity / above.quantity).with_commas()}"
        </small>
      }
    </div>
  </div>
  if entry.link is some(link) { <Hop link={link}/> }
}

view Hop(link: Link) {
  <p class="hop">
    <KindBadge kind={link.replacement.kind()}/>
    <span>{verb(link.replacement.kind())}</span>
    if link.scope is :only(_) { <span class="badge">{wording.machines(link.scope)}</span> }
    if not link.note.is_empty() { <i>{link.note}</i> }
  </p>
}

table verb(kind: Kind) -> Str {
  :one_way   => "is replaced by"
  :both_ways => "interchanges with"
  :set       => "splits into"
  :adapted   => "is replaced by both of"
}
