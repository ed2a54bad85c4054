import random
import ./sky { Color, Sky }

// Just what's inside the frame, since the words around it have capitals too.
fn squares_of(chart: Str) -> Text {
  chart.lines().filter_map(line => line.split('|').get(1)).join("\n")
}

test "a map shows every color but the jacket's, before and after the storms move" (seed: u64) {
  for players in 3..=6 {
    jackets = Color.all[..players]
    whole = Sky(seed, 1, jackets)
    var dice = random.new(seed)
    moved = whole.move_storms(edit dice).sky
    for jacket in jackets {
      view = whole.seen_by(jacket)
      drawn = squares_of(before(view))
      for color in jackets {
        expect drawn.contains(color.letter) == (color != jacket)
        expect drawn.count(color.letter) == view.storms.count(storm => storm.color == color)
      }

      expect not squares_of(after(moved.seen_by(jacket))).contains(jacket.letter)
    }
  }
}

test "a seeded map is drawn square by square" {
  whole = Sky(7, 1, Color.all[..3])
  var dice = random.new(1)
  expect before(whole.seen_by(:green)) == """
    +---------------------------------------------------+
    | .  .  .  .  .  .  .  .  .  .  .  .  .  .  .  .  . |  [A] Ashby
    | .  .  .  .  .  .  .  .  .  .  .  .  .  .  .  .  . |  [C] Corfe
    | .  .  . R5  .  .  .  .  .  .  .  .  .  .  .  .  . |  [D] Dover
    | .  . R7  .  .  .  .  .  .  .  .  .  .  .  .  .  . |  [E] Elgin
    | .  .  .  .  .  .  .  .  .  .  .  .  .  .  .  .  . |
    | .  .  .  .  .  .  .  .  .  . R8  . B5 B5  .  .  . |
    | .  .  . [A] .  .  .  .  .  .  .  .  .  .  .  .  . |
    | .  .  .  .  .  .  .  .  . [D] .  .  .  .  .  .  . |
    | .  .  .  .  .  . [C] .  .  .  .  . [E] .  .  .  . |
    | .  .  .  .  .  .  .  .  .  .  .  .  .  .  .  .  . |
    | .  .  .  .  .  .  .  .  .  .  .  .  .  .  .  .  . |
    +---------------------------------------------------+
    The wind will carry each storm 3 squares south (down) vvv
    Your jacket is green, so you can't see green storms.
    """
  expect after(whole.move_storms(edit dice).sky.seen_by(:green)) == """
    +---------------------------------------------------+
    | .  .  .  .  .  .  .  .  .  .  .  .  .  .  .  .  . |  [A] Ashby
    | .  .  .  .  .  .  .  .  .  .  .  .  .  .  .  .  . |  [C] Corfe
    | .  .  .  .  .  .  .  .  .  .  .  .  .  .  .  .  . |  [D] Dover
    | .  .  .  .  .  .  .  .  .  .  .  .  .  .  .  .  . |  [E] Elgin
    | .  .  .  .  .  .  .  .  .  .  .  .  .  .  .  .  . |
    | .  .  .  .  .  .  .  .  .  .  .  .  .  .  .  .  . |
    | .  .  . [A] .  .  .  .  .  .  .  .  .  .  .  .  . |
    | .  .  .  .  .  .  .  . ///[D]/// .  .  .  .  .  . |
    | .  .  .  .  .  . [C] . ////R//// . [E] .  .  .  . |
    | .  .  .  .  .  .  .  . ///////// .  .  .  .  .  . |
    | .  .  .  .  .  .  .  .  .  .  .  .  .  .  .  .  . |
    +---------------------------------------------------+
    Rain (///) falls around each storm that lasted.
    Your jacket is green, so you can't see green storms.
    """
}
