import random
import ./sky { Color, Sky }

// Just what's inside the frame, since the words around it have capitals too.
fn squares_of(chart: Str) -> Text {
  chart.lines().filter_map(line => line.split('|').get(1)).join("\n")
}

test "a map shows every color but the jacket's, before and after the storms move" (seed: u64) {
  for players in 3..=6 {
    jackets = Color.all[..players]
    whole = Sky(seed, 1, jackets)
    var dice = random.new(seed)
    moved = whole.move_storms(edit dice).sky
    for jacket in jackets {
      view = whole.seen_by(jacket)
      drawn = squares_of(before(view))
      for color in jackets {
        expect drawn.contains(color.letter) == (color != jacket)
        expect drawn.count(color.letter) == view.storms.count(storm => storm.color == color)
      }

      expect not squares_of(after(moved.seen_by(jacket))).contains(jacket.letter)
    }
  }
}

test "the results show each storm that lasted once, unless it's in the jacket's color" (seed: u64) {
  for players in 3..=6 {
    var dice = random.new(seed)
    moved = Sky(seed, 1, Color.all[..players]).move_storms(edit dice).sky
    for jacket in Color.all[..players] {
      view = moved.seen_by(jacket)
      for color in Color.all {
        expect after(view).count("/{color.letter}/")
          == view.storms.count(storm => storm.color == color)
      }
    }
  }
}

fn cell_at(chart: Str, x: Int, y: Int) -> Str { chart.lines()[y + 1][3 * x + 1..3 * x + 4] }

test "each square shows what's on it, and nothing else" (seed: u64, jacket: Color) {
  whole = Sky(seed, 1, Color.all)
  var dice = random.new(seed)
  (view, moved) = (whole.seen_by(jacket), whole.move_storms(edit dice).sky.seen_by(jacket))
  (studied, shown) = (before(view), after(moved))
  for storm in view.storms {
    expect cell_at(studied, storm.at.x, storm.at.y) == "{storm.color.letter}{storm.strength} "
  }

  for y in 0..height {
    for x in 0..width {
      if view.town_squares.find(Square { x, y }) is some(town) {
        expect cell_at(studied, x, y) == ["[A]", "[C]", "[D]", "[E]"][town]
        expect cell_at(shown, x, y) == cell_at(studied, x, y)
        continue
      }

      expect (cell_at(studied, x, y) == " . ")
        == view.storms.all(storm => storm.at != Square { x, y })
      near =
        moved.storms.filter(storm => (storm.at.x - x).abs() <= 1 and (storm.at.y - y).abs() <= 1)
      here = near.filter(storm => storm.at == Square { x, y })
      if here.is_empty() {
        expect cell_at(shown, x, y) == if near.is_empty() { " . " } else { "///" }
      } else {
        expect here.any(storm => cell_at(shown, x, y) == "/{storm.color.letter}/")
      }
    }
  }
}

test "a storm that the grid can't show is said to be where it is" (seed: u64, jacket: Color) {
  var dice = random.new(seed)
  view = Sky(seed, 1, Color.all).move_storms(edit dice).sky.seen_by(jacket)
  for color in Color.all {
    squares = view.storms.filter(storm => storm.color == color).map(storm => storm.at)
    expect after(view).count("/{color.letter}/ is off the map.")
      == squares.count(at => at.x < 0 or at.x > 16 or at.y < 0 or at.y > 10)
    for town, name in town_names {
      expect after(view).count("/{color.letter}/ is over {name}.")
        == squares.count(at => at == view.town_squares[town])
    }
  }
}

test "a seeded map is drawn square by square" {
  whole = Sky(7, 1, Color.all[..3])
  var dice = random.new(1)
  expect before(whole.seen_by(:green)) == """
    +---------------------------------------------------+
    | .  .  .  .  .  .  .  .  .  .  .  .  .  .  .  .  . |  [A] Ashby
    | .  .  .  .  .  .  .  .  .  .  .  .  .  .  .  .  . |  [C] Corfe
    | .  .  . R5  .  .  .  .  .  .  .  .  .  .  .  .  . |  [D] Dover
    | .  . R7  .  .  .  .  .  .  .  .  .  .  .  .  .  . |  [E] Elgin
    | .  .  .  .  .  .  .  .  .  .  .  .  .  .  .  .  . |
    | .  .  .  .  .  .  .  .  .  . R8  . B5 B5  .  .  . |
    | .  .  . [A] .  .  .  .  .  .  .  .  .  .  .  .  . |
    | .  .  .  .  .  .  .  .  . [D] .  .  .  .  .  .  . |
    | .  .  .  .  .  . [C] .  .  .  .  . [E] .  .  .  . |
    | .  .  .  .  .  .  .  .  .  .  .  .  .  .  .  .  . |
    | .  .  .  .  .  .  .  .  .  .  .  .  .  .  .  .  . |
    +---------------------------------------------------+
    The wind will carry each storm 3 squares south (down) vvv
    Your jacket is green, so you can't see green storms.
    """
  expect after(whole.move_storms(edit dice).sky.seen_by(:green)) == """
    +---------------------------------------------------+
    | .  .  .  .  .  .  .  .  .  .  .  .  .  .  .  .  . |  [A] Ashby
    | .  .  .  .  .  .  .  .  .  .  .  .  .  .  .  .  . |  [C] Corfe
    | .  .  .  .  .  .  .  .  .  .  .  .  .  .  .  .  . |  [D] Dover
    | .  .  .  .  .  .  .  .  .  .  .  .  .  .  .  .  . |  [E] Elgin
    | .  .  .  .  .  .  .  .  .  .  .  .  .  .  .  .  . |
    | .  .  .  .  .  .  .  .  .  .  .  .  .  .  .  .  . |
    | .  .  . [A] .  .  .  .  .  .  .  .  .  .  .  .  . |
    | .  .  .  .  .  .  .  . ///[D]/// .  .  .  .  .  . |
    | .  .  .  .  .  . [C] . ////R//// . [E] .  .  .  . |
    | .  .  .  .  .  .  .  . ///////// .  .  .  .  .  . |
    | .  .  .  .  .  .  .  .  .  .  .  .  .  .  .  .  . |
    +---------------------------------------------------+
    Rain (///) falls around each storm that lasted.
    Your jacket is green, so you can't see green storms.
    """
}

test "a storm that's blown off the map is still shown to have lasted" {
  var dice = random.new(12)
  view = Sky(12, 1, Color.all[..3]).move_storms(edit dice).sky.seen_by(:red)
  greens = view.storms.filter(storm => storm.color == :green)
  expect greens.map(storm => storm.at.x) == [width + 1, width]
  expect after(view).count("/G/") == 2
}
