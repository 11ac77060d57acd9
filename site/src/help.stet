import widgets/dialog
import widgets/shortcuts
import ./commands
import ./rules/duel { strokes_each }

pub view HelpDialog(on.close) {
  <dialog.Dialog class="help" aria-label="How to play" on.close={on.close()}>
    <h2 tabindex="-1" autofocus>"Catching blue"</h2>
    <ul>
      <li>"Paint anywhere inside the dotted ring, even under water."</li>
      <li>
        "When you lift the brush, the turtle rolls until the land’s weight hangs lowest. " "The little weight on the ring shows which side that will be."
      </li>
      <li>
        "Whatever goes under gets wet. Cups and hooks scoop water as they rise, " "and a closed loop comes up full."
      </li>
      <li>"Only land and the shell hold water. The turtle’s head, flippers and tail leak."</li>
      <li>"To raise something, paint more land opposite it. Land pulls harder further out."</li>
    </ul>
    <h2>"Choosing what’s blue"</h2>
    <ul>
      <li>
        "Hold still lets you draw upright. Your strokes stay as pale wet ink, and nothing rolls. " "Let go turns them all into land, with one roll."
      </li>
      <li>
        "Choose Blot, and press on a pool. All of it that’s above the sea goes back, leaving bare paper. " "A blotted loop fills again when it next goes under."
      </li>
      <li>"Blot and Print are off while there’s wet ink. A match has neither Hold nor Blot."</li>
    </ul>
    <h2>"Matching halves"</h2>
    <ul>
      <li>
        "With Mirror on, all that you paint has a twin on the other side of the faint line. " "The pair is one stroke, with one roll."
      </li>
      <li>"Start and end on the line to join the halves. Blot isn’t mirrored."</li>
      <li>
        "In a match, the two halves share the stroke’s ink, and both stop if either would foul."
      </li>
    </ul>
    <h2>"A match"</h2>
    <ul>
      <li>"Solid and Stripy take turns, with {strokes_each} strokes each, of limited length."</li>
      <li>"After every roll, you both score a point for each drop that you hold above the sea."</li>
      <li>
        "A pool is yours if you painted more of its shore. Water that’s sealed in scores nothing."
      </li>
      <li>"You can’t paint on your rival’s land or water, or seal their water in. Tip it out!"</li>
    </ul>
    <h2>"Keys"</h2>
    <p>
      "Tab to the picture, and move the brush with the arrow keys. Hold Shift for small steps. "
      "Space lowers and lifts the brush, and Escape takes the stroke back. "
      "With Blot chosen, Space blots."
    </p>
    <shortcuts.Sheet commands={commands.keys}/>
    <footer><button on.click={on.close()}>"Close"</button></footer>
  </dialog.Dialog>
}
