// The bench sheet's field for a sample's product, which can be typed or chosen from a list.
import extra/data_table/grid
import widgets/combobox
import ./lab
import ./product_names
import ./rows { Row }

pub view ProductField(cursor: grid.cursor<Row>, edited: grid.Editing<Row>) {
  // It opens empty, unless a key opened it, so that typing replaces the product.
  var typed: Text = if edited.text == edited.record.product { "" } else { edited.text }

  live titles = product_names.beginning(@typed, lab.current.products).map(it => it.title())
  live list = combobox.choices(@titles, on.pick: choose(value))

  // Text that doesn't fit just one product goes to the grid as it is, which refuses it.
  fn offer(text: Str) {
    @typed = text
    cursor.set_text(match product_names.meant(text, lab.current.products) {
      _ if text.is_blank() => edited.record.product
      [only] => only.title()
      else => text
    })

    @list.start_over()
  }

  fn choose(title: Str) {
    cursor.set_text(title)
    if cursor.keep() { Window.focus(cursor.id) }
  }

  fn press(event: KeyEvent) {
    if event.key is "ArrowUp" | "ArrowDown" and @list.press(event) { return }
    if event.key is "Enter" | "Tab" and @list.active is some(at) { cursor.set_text(@titles[at]) }
    cursor.press_in_editor(event)
  }

  <input
    id={cursor.editor_id}
    role="combobox"
    autocomplete="off"
    aria-label="Product"
    aria-autocomplete="list"
    aria-expanded={@list.is_showing}
    aria-controls={@list.id}
    aria-activedescendant={@list.active_id}
    aria-invalid={edited.problem is not none}
    placeholder={edited.record.product_name}
    value={@typed}
    on.focus={offer(copy @typed)}
    on.input={offer(value)}
    on.keydown={press(event)}
    on.blur={_ = cursor.keep()}
  />
  <combobox.Listbox list={@list} popup_label="Products">
    view row(title) { {title} }
  </combobox.Listbox>
}
