// A field for typing a term, on keyboards that have no λ.
import browser

const keys: List<Text> = ["λ", ".", "(", ")", "′", "let", "=", "in"]

// A backslash turns into λ as it's typed.
pub view TermField(id: HtmlName, text: Str, on.edit: Text, ...input) {
  fn take_input(typed: Str, selection: (Int, Int)?) {
    on.edit(typed.replace("\\", "λ"))
    if typed.has('\\') and selection is some((caret, _)) {
      Window.place_caret(id, typed.first_bytes(caret).replace("\\", "λ"))
    }
  }

  <input
    id={id}
    class="term-field"
    autocomplete="off"
    autocapitalize="off"
    autocorrect="off"
    spellcheck="false"
    value={text}
    on.input={take_input(value, event.selection)}
    ...
  />
}

// A keyword comes with spaces, since it's only letters if a name touches it.
fn typed_after(before: Str, symbol: Str) -> Text {
  if symbol is not "let" | "in" { return before + symbol }

  is_apart = before.is_empty() or before.ends_with(" ") or before.ends_with("(")
  if is_apart { "{before}{symbol} " } else { "{before} {symbol} " }
}

// Buttons that type into the field with this id, at its caret.
pub view Keypad(field: HtmlName, text: Str, on.edit: Text) {
  fn insert(symbol: Str) {
    input = document.get_element_by_id(field)?.as<HTMLInputElement>() else return
    size = text.utf16_size()
    before = typed_after(String.slice(text, 0, input.selection_start else size), symbol)
    on.edit(before + String.slice(text, input.selection_end else size, size))
    Window.focus(field)
    Window.place_caret(field, before)
  }

  <div class="keypad" role="group" aria-label="Symbols">
    for symbol in keys {
      // Keeping the focus in the field keeps a phone's keyboard up.
      <button
        type="button"
        aria-label="Type {symbol}"
        on.pointerdown.prevent={}
        on.click={insert(symbol)}
      >
        {symbol}
      </button>
    }
  </div>
}
