import widgets/dialog
import widgets/shortcuts
import ./drawing/lengths { Lengths }
import ./keys

pub view Help(on.close) {
  <dialog.Dialog class="help" aria-label="How to play" on.close={on.close()}>
    <h2 tabindex="-1" autofocus>"How to play"</h2>
    <p>
      "In ikat weaving, the thread is dyed before it's woven, and the design only appears when the "
      "strands line up. This thread was dyed on these very pegs, and then taken off. Wind it again."
    </p>
    <div class="pair">
      <ol>
        <li>"Choose a ringed peg, or drag the thread over it. Each peg holds the thread once."</li>
        <li>
          "At the gold peg, the thread crosses the picture. Its number is how much thread to use on the way there."
        </li>
        <li>"Look ahead, since later turns need pegs too. Choose a wound peg to unwind to it."</li>
      </ol>
      <Lengths width={144}/>
    </div>
    <p>
      "To plan ahead, press Chalk, choose the first peg of any unwound row, and mark out its turn. "
      "Chalk uses no thread, and a peg that two turns need is crossed out. Follow the chalk winds "
      "along your lines. Rows that you unwind are left in chalk, so you can put them back."
    </p>
    <p>
      "Only the strands that cross the picture are scored. The match counts each spot where the "
      "motif or a wound strand is dyed, and is the share of those that you've wound in the right "
      "color. Any finished winding can be woven."
    </p>
    <p>
      "You can also steer with the eight keys round S. Those, and S, H and F, go by their places on "
      "an English (QWERTY) keyboard, whatever letters are on yours. Undo and Redo go by the letter Z."
    </p>
    <details>
      <summary>"Keys"</summary>
      <shortcuts.Sheet commands={keys.commands}/>
    </details>
    <footer><button class="primary" on.click={on.close()}>"Got it"</button></footer>
  </dialog.Dialog>
}
