// What several of this folder's files use.
import server/scenarios { run_command }

pub const six_at_150 = """
  table 7 4
  step 150
  blocks 12
  ball 0 3 3 0 red 1 down 12
  ball 1 0 3 2 yellow 6 across 14
  ball 2 0 1 4 yellow 5 across 10
  ball 4 5 3 8 green 9 across 6
  ball 5 2 1 10 green 11 across 13
  free 7-8 3 6 9-11

  """

pub fn expect_report(arguments: Str, lines: [Str]) {
  result = run_command(arguments)
  expect result.exit_code == 0 and result.stderr == ""
  expect result.stdout.lines().last_items(lines.size) == lines
}

pub fn titles(output: Str) -> List<Str> {
  output.lines().filter(line => line.contains(", at step "))
}
