// The dialog in which to paint a motif, and have a thread dyed for it.
import widgets/dialog
import ../address
import ../chest
import ../name_field { NameField }
import ../rules/design { fewest_rows }
import ../rules/dyer { Difficulty }
import ../rules/link
import ../rules/naming { default_name }
import ../rules/thread { Dye }
import ./draft
import ./grid { Grid }

pub view Studio(edit is_open: Bool) {
  var dye = Dye.indigo
  var is_mirrored = true
  var difficulty = Difficulty.steady
  live pattern = link.from_design(draft.drawing, draft.name, @difficulty)

  fn dye_thread() {
    dyed = @pattern else return
    chest.add(dyed.id)
    address.go_to(dyed)
    @is_open = false
  }

  if not @is_open { return }
  <dialog.Dialog class="studio" aria-label="Dye your own thread" on.close={@is_open = false}>
    <h2 tabindex="-1" autofocus>"Dye your own thread"</h2>
    <p class="muted">
      "Paint a motif at least {fewest_rows} rows tall. Then wind it, or send its link to a friend."
    </p>
    <div class="bench">
      <div class="stack">
        <Grid dye={@dye} is_mirrored={@is_mirrored}/>
        <Vats chosen={edit @dye}/>
      </div>
      <form on.submit={dye_thread()}>
        <div class="row">
          <button
            type="button"
            disabled={not draft.history.can_undo()}
            on.click={draft.step_back()}
          >
            "Undo stroke"
          </button>
          <button type="button" on.click={draft.clear()}>"Clear"</button>
        </div>
        <label><input type="checkbox" role="switch" checked={edit @is_mirrored}/>"Mirror"</label>
        <NameField
          id="draft-name"
          placeholder={default_name}
          text={draft.name}
          on.type={draft.rename(value)}
        />
        <label>
          "Detours"
          <select value={edit @difficulty}>
            for level in Difficulty.all { <option value={level.name}>{level.label}</option> }
          </select>
        </label>
        <footer>
          <button type="button" on.click={@is_open = false}>"Close"</button>
          <button class="primary" disabled={@pattern is none}>"Dye the thread"</button>
        </footer>
      </form>
    </div>
  </dialog.Dialog>
}

view Vats(edit chosen: Dye) {
  <div class="vats" role="group" aria-label="Dyes">
    for dye in Dye.all {
      <button class="plain" aria-pressed={@chosen == dye} on.click={@chosen = dye}>
        <span style.background-color={dye.color}></span>
        {dye.label}
      </button>
    }
  </div>
}
