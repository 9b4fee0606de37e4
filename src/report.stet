// What a round trip found, and the words that it's printed in.
import ./world { Traffic }

pub data Report {
  // The table's own number for the step where the trip began.
  start_step: Int,

  // There are fewer steps than were asked for only if the heap was full.
  steps: Int,
  traffic: Traffic,
  heap_size: Int,

  // How many bytes differed from the start, at the turning point and after the return.
  changed_bytes: Int,
  wrong_bytes: Int,
}

pub fn Report.is_restored(self) -> Bool { @wrong_bytes == 0 }

pub fn Report.summary(self, steps_wanted: Int) -> Text {
  steps = @steps.with_noun("step", "steps")
  splits = @traffic.splits.with_noun("split", "splits")
  merges = @traffic.merges.with_noun("merge", "merges")
  size = @heap_size.with_commas()

  var text = ""
  if @steps < steps_wanted {
    not_reached = (@start_step + @steps + 1).with_commas()
    text.add("The heap was too full for step {not_reached}, so the run turned back early.\n")
  }

  text.add("Forward:  {steps}, with {splits} and {merges}.\n")
  text.add("          {@changed_bytes.with_commas()} of the heap's {size} bytes had changed.\n")
  text.add("Backward: {steps}, by the inverse rules.\n")
  text.add(
    if @is_restored() {
      "OK: all {size} bytes match the start, free list included.\n"
    } else {
      "MISMATCH: {@wrong_bytes.with_commas()} of {size} bytes didn't return to the start.\n"
    }
  )

  text
}
