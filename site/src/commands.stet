// What the buttons and keys do to the picture.
import widgets/shortcuts
import ./demo
import ./painting
import ./rules/sheet { Mode }
import ./rules/stroke { Width }
import ./session
import ./tools

pub type Command = undo | redo | start(Mode) | choose(Width) | choose_blot | hold | mirror

pub const keys: List<shortcuts.Command<Command>> = [
  shortcuts.Command { id: :undo, label: "Undo", keys: "mod+z" },
  shortcuts.Command { id: :redo, label: "Redo", keys: "mod+shift+z" },
  shortcuts.Command { id: :choose(:fine), label: "Fine line", keys: "1" },
  shortcuts.Command { id: :choose(:bold), label: "Bold line", keys: "2" },
  shortcuts.Command { id: :choose(:huge), label: "Huge line", keys: "3" },
  shortcuts.Command { id: :choose_blot, label: "Blot", keys: "4" },
  shortcuts.Command { id: :hold, label: "Hold still, or let go", keys: "h" },
  shortcuts.Command { id: :mirror, label: "Mirror", keys: "m" },
]

// Any command takes the brush back from Show me. In the middle of a person's stroke, Undo takes
// back just that stroke, and a tool that's chosen waits for the next press.
pub fn run(command: Command) {
  demo.stop()
  match command {
    :undo if painting.is_brush_down => painting.drop_stroke()
    :redo | :hold | :mirror if painting.is_brush_down => {}
    :undo => session.undo()
    :redo => session.redo()
    :hold => session.hold_or_let_go()
    :mirror => tools.switch_mirror()
    :choose(width) => tools.choose_width(width)
    :choose_blot => tools.choose_blot()
    :start(mode) => {
      painting.drop_stroke()
      session.start_over(mode)
    }
  }
}
