// The card beside the frame, with the motif, the score and the buttons.
import browser
import icons { Icon }
import widgets/toasts
import ./address
import ./drawing/lengths { Lengths }
import ./drawing/shapes { MotifPicture }
import ./history
import ./play
import ./preferences { Switches }
import ./rename { Rename }
import ./rules/score

pub view Panel() {
  <aside class="panel">
    <Tools/>
    <div class="summary">
      <div class="name">
        <hgroup>
          <h2>{address.pattern.name}</h2>
          <p>{address.pattern.difficulty.label}</p>
        </hgroup>
        if address.is_painted { <Rename/> }
      </div>
      <div class="motif">
        <MotifPicture motif={address.pattern.motif} role="img" aria-label="The motif to make"/>
      </div>
      <dl>
        <div>
          <dt>"Rows lined up"</dt>
          <dd>"{score.rows_lined_up(play.game)} of {play.frame.row_count}"</dd>
        </div>
        <div><dt>"Match"</dt><dd>"{score.percent(play.game)}%"</dd></div>
      </dl>
    </div>
    <div class="key">
      <Lengths width={84}/>
      <p>"Each step uses this much thread, and moves every band that comes after it."</p>
    </div>
    <div class="extras">
      <div class="switches"><Switches/></div>
      <button on.click={copy_link()}><Icon name={icons.link}/>"Copy link"</button>
    </div>
  </aside>
}

action copy_link() {
  skip if running

  path: Href = "/?pattern={address.pattern.id}"
  if await Clipboard.write("{window.location.origin}{path}") {
    toasts.show("Copied. Whoever opens it gets this thread and these pegs.", kind: :success)
  } else {
    toasts.show("This browser wouldn't copy the link.", kind: :error)
  }
}

view Tools() {
  <div class="tools">
    <button
      disabled={not play.can_chalk}
      aria-pressed={play.is_chalking}
      on.click={play.toggle_chalking()}
    >
      <Icon name={icons.pencil}/>"Chalk"
    </button>
    <button disabled={not play.plan.can_follow()} on.click={play.follow_chalk()}>
      <Icon name={icons.route}/>"Follow the chalk"
    </button>
    <button disabled={not history.can_undo} on.click={play.step_back()}>
      <Icon name={icons.undo_2}/>"Undo"
    </button>
    <button disabled={not history.can_redo} on.click={play.step_forward()}>
      <Icon name={icons.redo_2}/>"Redo"
    </button>
    <button disabled={play.plan.is_bare()} on.click={play.start_over()}>
      <Icon name={icons.rotate_ccw}/>"Start over"
    </button>
    <button disabled={not play.has_hint} on.click={play.ask_for_hint()}>
      <Icon name={icons.lightbulb}/>"Hint"
    </button>
  </div>
}
