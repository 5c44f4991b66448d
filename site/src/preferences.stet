import storage

live by_eye = storage.slot("by-eye", false)
live sound = storage.slot("sound", false)

// Someone who winds by eye isn't told how long each turn should be.
pub live is_by_eye = @by_eye.value
pub live has_sound = @sound.value

pub view Switches() {
  <label>
    <input type="checkbox" role="switch" checked={@is_by_eye} on.change={@by_eye.set(checked)}/>
    "Wind by eye"
  </label>
  <label>
    <input type="checkbox" role="switch" checked={@has_sound} on.change={@sound.set(checked)}/>
    "Sound"
  </label>
}
