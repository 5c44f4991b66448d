import widgets/dialog
import widgets/shortcuts
import ./keys

pub view Help(on.close) {
  <dialog.Dialog class="help" aria-label="How to play" on.close={on.close()}>
    <h2 tabindex="-1" autofocus>"How to play"</h2>
    <p>
      "In ikat weaving, the thread is dyed before it's woven, and the design only appears when the "
      "strands line up. This thread was dyed on these very pegs, and then taken off. Wind it again."
    </p>
    <div class="pair">
      <ol>
        <li>"Choose a ringed peg, or drag the thread over it. Each peg holds the thread once."</li>
        <li>
          "At the gold peg, the thread crosses the picture. Its number is how much thread to use on the way there."
        </li>
        <li>"Look ahead, since later turns need pegs too. Choose a wound peg to unwind to it."</li>
      </ol>
      <Lengths/>
    </div>
    <p>"Only the strands that cross the picture are scored. Any finished winding can be woven."</p>
    <details>
      <summary>"Keys"</summary>
      <shortcuts.Sheet commands={keys.commands}/>
    </details>
    <footer><button class="primary" on.click={on.close()}>"Got it"</button></footer>
  </dialog.Dialog>
}

view Lengths() {
  <svg
    viewBox="-1.4 -1.8 6.8 6.2"
    role="img"
    aria-label="A step uses 4 across, 3 up or down, and 5 on the slant"
  >
    <path d="M0 0H4V3z"/>
    for (x, y) in [(0, 0), (4, 0), (4, 3)] key (x, y) { <circle cx={x} cy={y} r="0.45"/> }
    <text x="2" y="-0.5">"4"</text>
    <text x="4.7" y="1.85">"3"</text>
    <text x="1.4" y="2.5">"5"</text>
  </svg>
}
