// The buttons under the picture.
import icons { Icon }
import ./rules/stroke { Width }
import ./session

pub view Widths() {
  <div class="widths" role="group" aria-label="Brush width">
    for width in Width.all {
      <button aria-pressed={session.width == width} on.click={session.choose_width(width)}>
        <span class="dab" style.width="{width.radius * 4 / 9}px"></span>
        {width.label}
      </button>
    }
  </div>
}

pub view Actions(on.print) {
  <div class="actions">
    <button disabled={not session.can_undo} on.click={session.undo()}>
      <Icon name={icons.undo_2}/>"Undo"
    </button>
    <button disabled={not session.game.can_redo()} on.click={session.redo()}>
      <Icon name={icons.redo_2}/>"Redo"
    </button>
    <button on.click={on.print()}><Icon name={icons.stamp}/>"Print"</button>
  </div>
}
