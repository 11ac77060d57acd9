// What the buttons do to the picture.
import ./demo
import ./rules/sheet { Mode }
import ./rules/stroke { Width }
import ./session

pub type Command = undo | redo | start(Mode) | choose(Width)

// Any command takes the brush back from the demonstration.
pub fn run(command: Command) {
  demo.stop()
  match command {
    :undo => session.undo()
    :redo => session.redo()
    :start(mode) => session.start_over(mode)
    :choose(width) => session.choose_width(width)
  }
}
