// The field for a pattern's name, which takes nothing past the limit.
import ./rules/naming

pub view NameField(id: HtmlName, text: Str, on.type: Text, ...input) {
  // A field's own maxlength would count 🧵 as two characters, and count the spaces round a name.
  fn take_typing(typed: Str, event: TextEvent) {
    caret = event.selection?.1 else typed.size
    kept = naming.kept_before_caret(typed[..caret], typed[caret..])
    on.type("{kept}{typed[caret..]}")
    if kept.size < caret { Window.place_caret(id, kept) }
  }

  <label>
    "Name"
    <input
      id={id}
      value={text}
      on.input={if event.is_composing { on.type(value) } else { take_typing(value, event) }}
      on.compositionend={take_typing(value, event)}
      ...
    />
  </label>
}
