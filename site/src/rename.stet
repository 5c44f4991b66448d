// Renaming a painted pattern, with the button and the dialog for that.
import widgets/dialog
import ./address
import ./chest
import ./name_field { NameField }
import ./rules/link
import ./rules/naming { longest_name }
import ./rules/pattern { Pattern }

// Moves the work that's on the frame to its pattern's new id, and goes to that address. Returns
// false, and leaves the pattern as it was, if that id is taken or the move can't be saved.
fn rename_to(renamed: Pattern) -> Bool {
  if renamed.id == address.pattern.id { return true }
  if not chest.move(copy address.pattern.id, renamed) { return false }
  address.replace_with(renamed)
  Window.scroll_to("top")  // On a phone, the name is well below the frame.
  true
}

pub view Rename() {
  var is_open = false

  // Back can change the pattern while the dialog is open.
  task follow_pattern {
    restart on address.pattern.id

    @is_open = false
  }

  <button class="small" on.click={@is_open = true}>"Rename"</button>
  if @is_open { <NameDialog on.close={@is_open = false}/> }
}

view NameDialog(on.close) {
  var typed = address.pattern.name
  var unsaved_id: Text? = none
  live renamed = link.renamed(address.pattern.id, @typed)
  live is_taken = @renamed is some(it) and it.id != address.pattern.id and chest.has_work(it)
  live has_failed = @renamed is some(it) and it.id == @unsaved_id

  fn save() {
    pattern = @renamed else return
    if rename_to(pattern) { on.close() } else { @unsaved_id = pattern.id }
  }

  <dialog.Dialog aria-label="Rename this pattern" on.close={on.close()}>
    <form on.submit={save()}>
      <NameField id="new-name" autofocus autocomplete="off" text={@typed} on.type={@typed = value}/>
      <p role="status" class={if @is_taken or @has_failed { "danger" } else { "muted" }}>
        if @is_taken {
          "This very puzzle already has work under that name. Choose another."
        } else if @has_failed {
          "The new name couldn't be saved on this device, so the pattern keeps its old one."
        } else {
          "A name has 1 to {longest_name} characters. Links that you've sent go on working."
        }
      </p>
      <footer>
        <button type="button" on.click={on.close()}>"Cancel"</button>
        <button class="primary" disabled={@renamed is none or @is_taken}>"Save"</button>
      </footer>
    </form>
  </dialog.Dialog>
}
