// The thread that's still to be wound, laid out straight, with the length of each band.
import ../play
import ../rules/thread { bands }

const shown_length = 110

pub view Skein() {
  live all_bands = bands(play.puzzle.thread.units)

  <figure class="skein">
    <figcaption>
      <span>"The thread to come"</span>
      <span class="thread-left">
        "{play.game.thread_left()} of {play.puzzle.thread.length()} left"
      </span>
    </figcaption>
    <svg viewBox="0 0 {shown_length} 4" preserveAspectRatio="xMinYMin slice" aria-hidden="true">
      <g style.translate="{-play.game.winding.used()}px">
        <use href="#thread" transform="scale(1 0.55)"/>
        for band in @all_bands key band.start {
          <text x={F64(band.start + band.end()) / 2.0} y="3.5">"{band.length}"</text>
        }
      </g>
    </svg>
  </figure>
}
