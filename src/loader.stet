// Reads a snapshot from a file or standard input, a line at a time, and refuses the first line that
// makes it wrong.
import io
import ./ball { Axis, Ball, Cargo, Color, Number, fuse_length, max_number }
import ./heap { Address }
import ./limits { Step, max_blocks, max_cells, max_line_bytes, max_side, max_step }
import ./table_size { TableSize }
import ./world { Clash, Draft, Seat, World }

pub data Mistake { reason: LogLine }

// Reads standard input if there's no path. It lets no io.Error out, since main takes that to mean
// lost output.
pub fn load(path: Path?) -> World fails Mistake {
  {
    loading = if path is some(named) { read_file(named) } else { read_lines(io.stdin()) }
    loading.finish()
  } catch io.Error(error) {
    fail Mistake { reason: "can't read the snapshot: {error}" }
  }
}

// Refuses a regular file that changes meanwhile. A pipe or a device can't be checked.
fn read_file(path: Path) -> Loader {
  file = io.open(path)
  if file.stat().kind is not :file { return read_lines(file.reader()) }

  file.fail_if_changed(() => read_lines(file.reader())) catch io.Error(error) {
    // A read fails with :busy if it finds that the file has become shorter.
    if error.reason is not (:changed | :busy) { fail error }
    fail Mistake { reason: "the snapshot changed while it was being read" }
  }
}

fn read_lines(take input: io.Reader) -> Loader {
  var loading = Loader(), line_number = 0
  input.each_line(max_line_bytes, line => {
    line_number += 1
    loading.read(line)
  }) catch e {
    match e {
      Mistake(mistake) => fail Mistake { reason: "line {line_number}: {mistake.reason}" }
      io.Error { reason: :too_large, .. } => fail Mistake {
        reason: "line {line_number + 1}: a line may have at most {max_line_bytes} bytes",
      }
      io.Error(error) => fail error
    }
  }

  loading
}

// Which line comes next, and what the earlier ones said.
type Loader =
  | wants_table
  | wants_step(TableSize)
  | wants_blocks(TableSize, Step)
  | wants_ball_or_free(Draft)
  | wants_nothing(WholeDraft)

type WholeDraft = Draft where it.unnamed_block() is none

fn Loader.new() -> Loader { :wants_table }

// Takes a line without its LF. A CR may be left, as when a shell's `$(…)` has cut off the last LF.
fn Loader.read(edit self, line: [u8]) fails Mistake {
  claim never panics
  claim terminates

  var words = Words((line.strip_suffix("\r") else line).cut('#').0)
  if words.is_empty() { return }

  keyword = words.next()
  match edit self {
    :wants_table if keyword == "table" => self = :wants_step(read_table_size(edit words))
    :wants_step(size) if keyword == "step" => {
      step = number_in(words.next(), -max_step, max_step, "the step")
      self = :wants_blocks(size, step)
    }
    :wants_blocks(size, step) if keyword == "blocks" => {
      capacity = number_in(words.next(), 1, max_blocks, "the number of blocks")
      self = :wants_ball_or_free(Draft(size, step, capacity))
    }
    :wants_ball_or_free(draft) if keyword == "ball" => {
      seat = read_seat(edit words, draft)
      draft.add_ball(seat) catch clash { fail used_twice(clash) }
    }
    :wants_ball_or_free(draft) if keyword == "free" => {
      read_free_list(edit words, edit draft)

      // This search is here so that the compiler knows the draft is whole, and doesn't repeat it.
      if draft.unnamed_block() is some(block) {
        fail Mistake { reason: "block {block} has no ball, and isn't free" }
      }

      self = :wants_nothing(draft)
    }
    else => fail Mistake { reason: "expected {@wanted()}" }
  }

  if not words.is_empty() { fail Mistake { reason: "there are too many words" } }
}

// Call this after the last line.
fn Loader.finish(self) -> World fails Mistake {
  claim never panics
  claim terminates

  :wants_nothing(draft) = self
    else fail Mistake { reason: "the snapshot ends early: expected {@wanted()}" }
  draft.build()
}

fn Loader.wanted(self) -> LogLine {
  match self {
    :wants_table => "a `table` line"
    :wants_step(_) => "a `step` line"
    :wants_blocks(_, _) => "a `blocks` line"
    :wants_ball_or_free(_) => "a `ball` or `free` line"
    :wants_nothing(_) => "nothing after `free`"
  }
}

fn read_table_size(edit words: Words) -> TableSize fails Mistake {
  width = number_in(words.next(), 1, max_side, "the width")
  height = number_in(words.next(), 1, max_side, "the height")
  TableSize(width, height) catch _ {
    fail Mistake { reason: "a table may have at most {max_cells} cells" }
  }
}

fn read_seat(edit words: Words, draft: Draft) -> Seat fails Mistake {
  block = block_in(words.next(), draft)
  x = number_in(words.next(), 0, draft.size.width - 1, "the column")
  y = number_in(words.next(), 0, draft.size.height - 1, "the row")
  number = Number(number_in(words.next(), 0, max_number, "the ball's number"))
  color = Color.from_name(words.next().utf8_lossy())
    else fail Mistake { reason: "the color must be red, yellow, green or blue" }
  cargo: Cargo? = if words.is_empty() { none } else { read_cargo(edit words, number) }
  Seat { block, x, y, ball: Ball { number, color, cargo } }
}

fn read_cargo(edit words: Words, carrier: Number) -> Cargo fails Mistake {
  passenger = Number(number_in(words.next(), 0, max_number, "the passenger's number"))
  if passenger <= carrier {
    fail Mistake { reason: "passenger {passenger} isn't higher than its carrier, {carrier}" }
  }

  axis = Axis.from_name(words.next().utf8_lossy())
    else fail Mistake { reason: "the axis must be across or down" }
  Cargo { passenger, axis, fuse: u8(number_in(words.next(), 0, fuse_length - 1, "the fuse")) }
}

fn read_free_list(edit words: Words, edit draft: Draft) fails Mistake {
  while not words.is_empty() {
    (before, after) = words.next().cut('-')
    first = block_in(before, draft)
    last = if after is some(word) { block_in(word, draft) } else { first }
    if after is not none and last <= first {
      fail Mistake { reason: "the run {first}-{last} doesn't rise" }
    }

    for block in first..=last {
      draft.add_free(Address(block)) catch clash { fail used_twice(clash) }
    }
  }
}

fn used_twice(clash: Clash) -> Mistake {
  match clash {
    :block(block) => Mistake { reason: "block {block} is named twice" }
    :cell(x, y) => Mistake { reason: "the cell at column {x}, row {y} is used twice" }
    :number(number) => Mistake { reason: "the number {number} is used twice" }
  }
}

fn block_in(word: [u8], draft: Draft) -> Address fails Mistake {
  Address(number_in(word, 0, draft.capacity - 1, "a block"))
}

fn number_in(word: [u8], low: Int, high: Int, what: Literal) -> Int fails Mistake {
  has_stray_sign = word.starts_with("+") or (word.starts_with("-") and low >= 0)
  if not has_stray_sign and word.to_int() is some(number) and low <= number <= high {
    return number
  }

  fail Mistake { reason: "{what} must be {low} to {high}" }
}

const blanks = ascii_set(" \t")

// What's left of a line, from the start of its next word.
type Words { rest: [u8] }

fn Words.new(text: [u8]) -> Words { Words { rest: text[text.skip(0, blanks)..] } }

fn Words.is_empty(self) -> Bool { @rest.is_empty() }

// Past the end of the line, the word is empty, which no value may be.
fn Words.next(edit self) -> [u8] {
  text = @rest
  end = text.find_in(blanks) else text.size
  @rest = text[text.skip(end, blanks)..]
  text[..end]
}
