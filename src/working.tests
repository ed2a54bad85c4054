import ./sky { Color, Sky, Wind }

expect bearing(Square { x: 5, y: 5 }, Square { x: 4, y: 2 }) == "3 north and 1 west"
expect bearing(Square { x: 5, y: 5 }, Square { x: 7, y: 6 }) == "1 south and 2 east"
expect bearing(Square { x: 5, y: 5 }, Square { x: 5, y: 9 }) == "4 south"
expect bearing(Square { x: 5, y: 5 }, Square { x: 2, y: 5 }) == "3 west"

// chart.tests has a drawing of this map.
test "all four towns are explained in order, with a blank line between them" {
  expect explain(Sky(7, 1, Color.all[..3]).seen_by(:green), none) == """
    Storms that can wet Ashby:
    R7, 3 north and 1 west: 47%
    R5, 4 north: 33%
    Together they give 64%.

    The map shows no storm that can wet Corfe.

    Storms that can wet Dover:
    R8, 2 north and 1 east: 36%
    Together they give 36%.

    Storms that can wet Elgin:
    B5, 3 north: 50%
    B5, 3 north and 1 east: 33%
    R8, 3 north and 2 west: 27%
    Together they give 76%.
    """
}

// These come to exactly 37.5%. As floats, multiplied in the order that's shown, they'd give 37%.
test "a half is rounded as the presenter's own odds are" {
  view = Sky(17_303, 1, Color.all[..3]).seen_by(:red)
  expect view.odds()[2] == 38
  expect explain(view, 2) == """
    Storms that can wet Dover:
    G5, 1 south: 17%
    B5, 5 south: 17%
    G9, 5 south and 2 west: 10%
    Together they give 38%.
    """
}

// The table in `rules`, in ninths.
const ninths_table = [
  [1, 2, 3, 2, 1],
  [2, 4, 6, 4, 2],
  [3, 6, 9, 6, 3],
  [2, 4, 6, 4, 2],
  [1, 2, 3, 2, 1],
]

// Reads a line such as "R7, 3 north and 1 west: 47%" as a player would, and returns its unrounded
// chance in ninetieths.
fn chance_by_the_rules(line: Str, wind: Wind) -> Int {
  var x = 3 * wind.dx, y = 3 * wind.dy
  for leg in line[4..].cut(':').0.split_text(" and ") {
    squares = Int(leg[0] - '0')
    way = Wind.from_name(leg[2..]) else panic("that isn't a direction")
    x += squares * way.dx
    y += squares * way.dy
  }

  Int(line[1] - '0') * ninths_table[y + 2][x + 2]
}

fn percent_in(line: Str) -> Int {
  line.words().last()?.trim_chars(ascii_set("%.")).to_int() else panic("it has no percentage")
}

// This is in whole numbers, so that it shares no rounding error with the real code.
fn is_nearest(percent: Int, wet: Int, days: Int) -> Bool {
  2 * (percent * days - 100 * wet).abs() <= days
}

test "the last line is just what the storms listed above it give together" (
  seed: u64,
  jacket: Color,
  town: Town,
) {
  for players in 3..=6 {
    view = Sky(seed, 1, Color.all[..players]).seen_by(jacket)
    answer = explain(view, town)
    lines = answer.lines()
    if lines.size == 1 {
      expect view.odds()[town] == 0
      continue
    }

    var dry = 1, days = 1
    for line in lines[1..lines.size - 1] {
      chance = chance_by_the_rules(line, view.wind)
      expect is_nearest(percent_in(line), chance, 90) and not line.starts_with(jacket.letter)
      dry *= 90 - chance
      days *= 90
    }

    expect is_nearest(percent_in(lines[lines.size - 1]), days - dry, days)
  }
}
