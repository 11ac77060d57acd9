// The buttons under the picture.
import icons { Icon }
import ./commands
import ./noises
import ./rules/stroke { Width }
import ./session
import ./tools

pub view Tools() {
  <div class="tools" role="group" aria-label="Tools">
    for width in Width.all {
      <button
        aria-pressed={tools.width == width and not tools.is_blotting}
        on.click={commands.run(:choose(width))}
      >
        <span class="dab" style.width="{F64(width.radius) / 72.0}em"></span>
        {width.label}
      </button>
    }
    <button
      aria-pressed={tools.is_blotting}
      disabled={not tools.can_blot}
      on.click={commands.run(:choose_blot)}
    >
      <Icon name={icons.droplet_off}/>"Blot"
    </button>
    <button
      class="hold"
      class.holding={session.game.is_holding}
      disabled={not session.can_hold}
      on.click={commands.run(:hold)}
    >
      if session.game.is_holding {
        <Icon name={icons.hand}/>"Let go"
      } else {
        <Icon name={icons.hand_grab}/>"Hold still"
      }
    </button>
    <button class="mirror" aria-pressed={tools.is_mirroring} on.click={commands.run(:mirror)}>
      <Icon name={icons.flip_vertical_2}/>"Mirror"
    </button>
  </div>
}

pub view Actions(on.print, on.help) {
  <div class="actions">
    <button disabled={not session.can_undo} on.click={commands.run(:undo)}>
      <Icon name={icons.undo_2}/>"Undo"
    </button>
    <button disabled={not session.game.can_redo()} on.click={commands.run(:redo)}>
      <Icon name={icons.redo_2}/>"Redo"
    </button>
    <button disabled={not session.can_print} on.click={on.print()}>
      <Icon name={icons.stamp}/>"Print"
    </button>
    <button aria-pressed={not noises.is_on} on.click={noises.toggle()}>
      <Icon name={icons.volume_x}/>"Mute"
    </button>
    <button on.click={on.help()}><Icon name={icons.life_buoy}/>"Help"</button>
  </div>
}
