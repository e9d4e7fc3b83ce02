// The chain from a quoted number to the parts to order, read from the top down.
import ../rules/chain { Chain }
import ../rules/links { Kind, Link }
import ../store
import ../wording
import ./drawing { Drawing }
import ./labels { KindBadge, PartLink, SaleStatus }

pub view ChainView(chain: Chain, model: Str) {
  <div class="chain"><Branch chain={chain} model={model}/></div>
}

// `replaced` is how many there were of the part above.
view Branch(chain: Chain, model: Str, replaced: Int = 1, is_adapter: Bool = false) {
  <Stop chain={chain} model={model} replaced={replaced} is_adapter={is_adapter}/>

  link = chain.link else return

  <Hop link={link}/>
  if chain.next is [only] {
    <Branch chain={only} model={model} replaced={chain.quantity}/>
  } else {
    <ul class="fork">
      for at, branch in chain.next key at {
        <li>
          <Branch
            chain={branch}
            model={model}
            replaced={chain.quantity}
            is_adapter={link.replacement.is_adapter_at(at)}
          />
        </li>
      }
    </ul>
  }
}

view Stop(chain: Chain, model: Str, replaced: Int, is_adapter: Bool) {
  part = store.catalog.parts.get(chain.part) else return

  <div class="stop" class.ordered={chain.link is none}>
    <Drawing category={part.category}/>
    <div class="what">
      <span>
        <PartLink number={chain.part} model={model}/>
        if is_adapter { <span class="badge warning">"Required adapter"</span> }
      </span>
      <span>{part.name}</span>
    </div>
    <SaleStatus is_on_sale={part.is_on_sale}/>
    <div class="count">
      <b>"×{chain.quantity.with_commas()}"</b>
      if 1 < replaced < chain.quantity {
        <small>"{replaced.with_commas()} × {(chain.quantity / replaced).with_commas()}"</small>
      }
    </div>
  </div>
}

view Hop(link: Link) {
  <p class="hop">
    <KindBadge kind={link.replacement.kind()}/>
    <span>{verb(link.replacement.kind())}</span>
    if link.scope is :only(_) { <span class="badge">{wording.machines(link.scope)}</span> }
    if not link.note.is_empty() { <i>{link.note}</i> }
  </p>
}

table verb(kind: Kind) -> Str {
  :one_way   => "is replaced by"
  :both_ways => "interchanges with"
  :set       => "splits into"
  :adapted   => "is replaced by both of"
}
