// Shows a run on standard output.
import io
import tasks
import terminal
import ./picture { Screen }
import ./stage { Stage }
import ./world { World }

// Which moments of a run are drawn. The landmarks are the start, the turning point and the end.
pub type Frames = nothing | landmarks | every_step

pub data Display { frames: Frames, delay: Duration }

// An animation stays on each landmark for this many frames.
const landmark_frames = 25

const go_home = "\u{1b}[H"
const erase_line_end = "\u{1b}[K"
const erase_below = "\u{1b}[J"

pub fn Display.show(self, world: World, stage: Stage) {
  is_shown = match @frames {
    :nothing => false
    :landmarks => is_landmark(stage)
    :every_step => true
  }

  if is_shown { @print_frame(world, stage) }
}

fn is_landmark(stage: Stage) -> Bool { stage is :start | :turning | :home }

fn Display.print_frame(self, world: World, stage: Stage) {
  screen = find_screen()
  frame = picture.draw(world, stage, screen)
  if not (@frames == :every_step and Terminal.is_terminal(:output)) {
    io.write_stdout(frame + "\n")
    return
  }

  // Scrolling first keeps what was on the screen. No terminal mode is changed, so there's nothing
  // to restore after Ctrl-C.
  if stage == :start { io.write_stdout("\n".repeat(screen.rows)) }

  // A window that's too short shows the top of the frame, since more would scroll it.
  lines = frame.lines().first_items(screen.rows - 1).map(line => "{line}{erase_line_end}\n")
  io.write_stdout(go_home + lines.join("") + erase_below)
  _ = tasks.sleep(if is_landmark(stage) { @delay * landmark_frames } else { @delay })
}

fn find_screen() -> Screen {
  has_color = terminal.palette(:output) is not (:plain | :no_color)
  match Terminal.size(:output) {
    // Erasing to the end of a line that fills the last column would erase that column too.
    :ok(columns, rows) => Screen { columns: columns - 1, rows, has_color }
    :unknown => Screen { has_color }
  }
}
