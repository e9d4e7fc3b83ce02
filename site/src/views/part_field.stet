// Fields that pick parts by their numbers or names.
import widgets/combobox { Combobox, MultiSelect, Option }
import ../rules/search { exact_part, find_parts, is_meant }
import ../store
import ./labels { SaleStatus }

pub view PartField(
  edit text: Text,
  id: HtmlName,
  label: Str,
  placeholder: Str = "Number or name",
  on.pick: Text,
) {
  live options = if @text.is_blank() { [] } else { find_parts(store.catalog, @text) }

  <div class="field">
    <div class="field-top">
      <label for={id}>{label}</label>
      if exact_part(store.catalog, @text) is some(number) {
        <small class="muted">{store.catalog.name_of(number)}</small>
      }
    </div>
    <Combobox
      id={id}
      placeholder={placeholder}
      text={@text}
      options={@options}
      on.input={@text = value}
      on.pick={
        @text = value
        on.pick(value)
      }
    >
      view row(number) { <PartOption number={number}/> }
    </Combobox>
  </div>
}

// Parts can be picked from the list, or typed or pasted with commas or line breaks between them.
// `on.warn` is given the line that names what was left out, which is empty if nothing was.
pub view PartsField(
  id: HtmlName,
  label: Str,
  chosen: [Text],
  only_on_sale: Bool = false,
  on.change: List<Text>,
  on.warn: Text,
) {
  var typed = ""
  var warning = ""

  live matches = find_parts(store.catalog, @typed, only_on_sale: only_on_sale, chosen: chosen)
  live options = options_for(@typed, @matches)

  fn choose(picked: [Option]) {
    if picked.any(option => option.value.is_blank()) { return }
    var numbers = List<Text>(), left_out = List<Text>()
    for option in picked {
      match exact_part(store.catalog, option.value) {
        some(number) if numbers.has(number) => {}
        some(number) if not only_on_sale or store.catalog.is_on_sale(number) => numbers.push(number)
        else => left_out.push(option.value.trim())
      }
    }

    reason = if only_on_sale { "not on sale" } else { "not in the catalog" }
    @warning = if left_out.is_empty() { "" } else { "Left out as {reason}: {left_out.join(", ")}" }
    on.warn(@warning)
    on.change(numbers)
  }

  <div class="field">
    <label for={id}>{label}</label>
    <MultiSelect
      id={id}
      placeholder="Number or name"
      allows_custom={true}
      chosen={chosen.map(number => option_for(number))}
      options={@options}
      on.search={@typed = value}
      on.change={choose(value)}
    >
      view row(option) { <OptionRow text={option.value.trim()}/> }
    </MultiSelect>
    if not @warning.is_empty() { <small class="danger" role="alert">{@warning}</small> }
  </div>
}

// MultiSelect gives Enter its first option, so what was typed goes ahead of a match that it didn't
// mean. The space after it keeps that from being hidden if the number is already chosen.
fn options_for(typed: Str, matches: [Text]) -> List<Option> {
  options = matches.map(number => option_for(number))
  if matches.first() is some(best) and not is_meant(store.catalog, typed, best) {
    return [Option { value: "{typed} ", label: typed }] + options
  }

  options
}

fn option_for(number: Str) -> Option {
  Option { value: number, label: "{number} {store.catalog.name_of(number)}" }
}

view OptionRow(text: Str) {
  if exact_part(store.catalog, text) is some(number) {
    <PartOption number={number}/>
  } else if text.is_empty() {
    <span class="part-name muted">"Type a number or a name"</span>
  } else {
    <span class="part-number">{text}</span>
    <span class="part-name muted">"Not in the catalog"</span>
  }
}

view PartOption(number: Str) {
  part = store.catalog.parts.get(number) else return

  <span class="part-number">{number}</span>
  <span class="part-name">{part.name}</span>
  <SaleStatus is_on_sale={part.is_on_sale}/>
}
