// Draws the table and the heap as text.
import ./ball { Ball, Color }
import ./stage { Stage }
import ./world { World }

// The room that a picture may take, with a line to spare for the cursor. Even so, the table always
// gets one row, so a picture is too tall for a screen of under 9.
pub data Screen { columns: Int = 80, rows: Int = 24, has_color: Bool = false }

const heap_rows = 3

// These are the title, the two cushions, the heap's caption and the cursor's line.
const other_rows = 5

pub fn draw(world: World, stage: Stage, screen: Screen) -> Text {
  caption("{title(stage)}, at step {world.time.with_commas()}", screen)
    + draw_table(world, screen)
    + draw_heap(world, screen)
}

table title(stage: Stage) -> Str {
  :start     => "The start"
  :going     => "Running forward"
  :turning   => "The turning point"
  :returning => "Running backward"
  :home      => "Back again"
}

// Returns one line. If it's too wide it loses whole words, since part of a number would mislead.
fn caption(text: Str, screen: Screen) -> Text {
  if text.char_count() <= screen.columns { return "{text}\n" }

  (whole_words, some(_)) = text.first_chars(screen.columns - 1).cut_last(' ') else return "…\n"
  "{whole_words} …\n"
}

// A table that's too large for the screen is shrunk, so that a character stands for many cells.
fn draw_table(world: World, screen: Screen) -> Text {
  if screen.columns <= 2 { return "" }  // The cushions alone would fill it.

  across = world.size.width.ceil_div(screen.columns - 2)
  down = world.size.height.ceil_div(max(screen.rows - heap_rows - other_rows, 1))
  cushion = "─".repeat(world.size.width.ceil_div(across))

  var text = "┌{cushion}┐\n"
  for top in 0..world.size.height by down {
    text.add("│")
    for left in 0..world.size.width by across {
      var tally = Tally {}
      for y in top..min(top + down, world.size.height) {
        for x in left..min(left + across, world.size.width) { tally.add(world.ball_at(x, y)) }
      }

      text.add(tally.draw(empty: " ", is_shrunk: across * down > 1, screen.has_color))
    }

    text.add("│\n")
  }

  text + "└{cushion}┘\n"
}

// Shows the blocks in address order, each as the ball that lives in it.
fn draw_heap(world: World, screen: Screen) -> Text {
  capacity = world.heap.capacity()
  per_character = capacity.ceil_div(heap_rows * max(screen.columns, 1))
  characters = capacity.ceil_div(per_character)
  per_row = characters.ceil_div(characters.ceil_div(max(screen.columns, 1)))

  var map = "", in_use = 0
  for index in 0..characters {
    var tally = Tally {}
    for address in index * per_character..min((index + 1) * per_character, capacity) {
      tally.add(world.seat(u32(address))?.ball)
    }

    in_use += tally.balls()
    map.add(tally.draw(empty: "_", is_shrunk: per_character > 1, screen.has_color))
    if (index + 1) % per_row == 0 or index + 1 == characters { map.add("\n") }
  }

  usage = "{in_use.with_commas()} of {capacity.with_commas()} in use"
  caption("Heap: {usage}. {free_list(world)}", screen) + map
}

fn free_list(world: World) -> Text {
  shown = 3
  addresses = world.heap.next_free(shown + 1)
  if addresses.is_empty() { return "No block is free." }

  top = addresses.first_items(shown).map(address => "{address}").join(" → ")
  "Free list: {top}{if addresses.size > shown { " …" } else { "" }}"
}

// Counts the balls in the cells or blocks that one character stands for.
type Tally { places: Int = 0, by_color: [Int; 4] = [0; 4], has_merged: Bool = false }

fn Tally.add(edit self, place: Ball?) {
  @places += 1
  ball = place else return
  @by_color[Int(ball.color)] += 1
  if ball.cargo is not none { @has_merged = true }
}

fn Tally.balls(self) -> Int { @by_color.sum() }

fn Tally.draw(self, empty: Str, is_shrunk: Bool, has_color: Bool) -> Text {
  if @balls() == 0 { return empty }

  glyph = if is_shrunk { shade(100 * @balls() / @places) } else if @has_merged { "@" } else { "o" }
  commonest = Color.all.max_by(color => @by_color[Int(color)]) else panic("there are colors")
  if has_color { "\u{1b}[{ansi_code(commonest)}m{glyph}\u{1b}[m" } else { glyph }
}

table shade(percent_full: Int) -> Str {
  0..=4   => "·"
  5..=14  => "░"
  15..=39 => "▒"
  40..=79 => "▓"
  else    => "█"
}

table ansi_code(color: Color) -> Int {
  :red    => 91
  :yellow => 93
  :green  => 92
  :blue   => 94
}
