// The buttons under the picture.
import icons { Icon }
import ./commands
import ./noises
import ./rules/stroke { Width }
import ./session

pub view Widths() {
  <div class="widths" role="group" aria-label="Brush width">
    for width in Width.all {
      <button aria-pressed={session.width == width} on.click={commands.run(:choose(width))}>
        <span class="dab" style.width="{width.radius * 4 / 9}px"></span>
        {width.label}
      </button>
    }
  </div>
}

pub view Actions(on.print, on.help) {
  <div class="actions">
    <button disabled={not session.can_undo} on.click={commands.run(:undo)}>
      <Icon name={icons.undo_2}/>"Undo"
    </button>
    <button disabled={not session.game.can_redo()} on.click={commands.run(:redo)}>
      <Icon name={icons.redo_2}/>"Redo"
    </button>
    <button disabled={session.is_repainting} on.click={on.print()}>
      <Icon name={icons.stamp}/>"Print"
    </button>
    <button aria-pressed={not noises.is_on} on.click={noises.toggle()}>
      <Icon name={icons.volume_x}/>"Mute"
    </button>
    <button on.click={on.help()}><Icon name={icons.life_buoy}/>"Help"</button>
  </div>
}
