// Fields that pick parts by their numbers or names.
import widgets/combobox { Combobox }
import ../rules/search { find_parts }
import ../store
import ./labels { SaleStatus }

pub view PartField(
  edit text: Text,
  id: HtmlName,
  label: Str,
  placeholder: Str = "Number or name",
  on.pick: Text,
) {
  live options = if @text.is_blank() { [] } else { find_parts(store.catalog, @text) }

  <div class="field">
    <label for={id}>{label}</label>
    <Combobox
      id={id}
      placeholder={placeholder}
      text={@text}
      options={@options}
      popup_class="part-options"
      on.input={@text = value}
      on.pick={
        @text = value
        on.pick(value)
      }
    >
      view row(number) { <PartOption number={number}/> }
    </Combobox>
  </div>
}

view PartOption(number: Str) {
  part = store.catalog.parts.get(number) else return

  <span class="part-number">{number}</span>
  <span class="part-name">{part.name}</span>
  <SaleStatus is_on_sale={part.is_on_sale}/>
}
