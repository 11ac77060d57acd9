import ./easel { Easel }
import ./rules/stroke { Width }
import ./session

view Page() {
  <main>
    <Easel/>
    <div class="segmented" role="group" aria-label="Brush width">
      for width in Width.all {
        <button aria-pressed={session.width == width} on.click={session.choose_width(width)}>
          {width.label}
        </button>
      }
    </div>
    <button disabled={not session.game.can_undo()} on.click={session.undo()}>"Undo"</button>
    <button disabled={not session.game.can_redo()} on.click={session.redo()}>"Redo"</button>
    <button on.click={session.start_over(:solo)}>"New picture"</button>
  </main>
}
