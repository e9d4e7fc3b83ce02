// A machine's parts list, as it would look in its old manual. Each entry opens its number.
import ../store
import ./drawing { Drawing }
import ./labels { part_address }

pub view ManualPage(code: Str) {
  model = store.catalog.models.get(code) else return

  <figure class="manual">
    <figcaption>
      <span>"Illustrated parts list"</span>
      <strong>"{code} {model.name}"</strong>
      <span>{model.years}</span>
    </figcaption>
    if model.manual.is_empty() { <p>"This manual lists no parts yet."</p> }
    <ol>
      for number in model.manual {
        part = store.catalog.parts.get(number) else continue
        <li>
          <a href={part_address(number, code)}>
            <Drawing category={part.category}/>
            <span class="part-number">{number}</span>
            <span>{part.name}</span>
          </a>
        </li>
      }
    </ol>
  </figure>
}
