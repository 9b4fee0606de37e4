// What the tests of several modules use.
import system { FakeStdin }
import tasks
import ./loader { Mistake }
import ./world { World }

pub type Few = Int where 1 <= it <= 60
pub type NearStep = Int where -60 <= it <= 60

// trip.tests shows that this leaves no room for a log of one byte a step.
pub const little_memory = tasks.Limits { memory: 16 << 10 }

// Loads the text just as `--load -` would.
pub fn load_text(text: Str) -> World fails Mistake {
  with Stdin = FakeStdin.new(text) { loader.load(none) }
}
