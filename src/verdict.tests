import ./route_file
import ./samples { long_tail, prairie }
import ./solutions

fn line_for(file: Str) -> Text {
  level = route_file.read_levels(file)[0]
  of(level.start()).line(0, level.name)
}

test "a level that's ok has the moves that the hints would give, with its waits first" {
  set_time_limit(120s)
  expect line_for(prairie(1)) == "1. Prairie: ok ............eee."
}

test "a level with more than 200,000 positions is too large, unless standing still wins it" {
  set_time_limit(120s)
  expect line_for(prairie(3)) == "1. Prairie: too large to check"
  expect line_for(prairie(3).replace("O", "_")) == "1. Prairie: won by standing still"
}

test "being too large comes before not being winnable" {
  set_time_limit(120s)
  walled_in = prairie(3).replace("...O........\nK...", "..#O#.......\nK..#")
  expect line_for(walled_in) == "1. Prairie: too large to check"
  expect line_for(walled_in.replace("panels: 3", "panels: 0")) == "1. Prairie: can't be won"
}

test "each move has its letter" {
  expect Verdict.ok(solutions.moves_of(".neswNESW"), Margins {}).line(9, "All")
    == "10. All: ok .neswNESW"
}

test "a level that's ok has margins for as far as any play takes a weed" {
  expect line_for(long_tail) == "1. Long Tail: ok ..eee."
  :ok(_, margins) = of(route_file.read_levels(long_tail)[0].start()) else panic("it isn't ok")
  expect margins == Margins { bottom: 3 }
}
