// Shows the working behind a presenter's own odds. It's given only a View, which has none of their
// color.
import ./chart
import ./sky { Square, Storm, View }
import ./town { Town, town_count, town_names }

// The answer to `why`, for one town or with none for all of them.
pub fn explain(view: View, asked: Town?) -> Text {
  if asked is some(town) { return explain_town(view, town) }
  List.filled_by(town_count, town => explain_town(view, town)).join("\n\n")
}

fn explain_town(view: View, town: Town) -> Text {
  (name, square) = (town_names[town], view.town_squares[town])
  storms = threats(view, square)
  if storms.is_empty() { return "The map shows no storm that can wet {name}." }

  var text = "Storms that can wet {name}:\n"
  for storm in storms {
    percent = (100 * storm.chances_in_90(view.wind, square) + 45) / 90  // to the nearest
    text.add("{chart.symbol(storm)}, {bearing(square, storm.at)}: {percent}%\n")
  }

  // The view's other storms add nothing to its odds. Multiplying the listed chances in their own
  // order could round a half the other way, and disagree with the odds that learning is judged by.
  text + "Together they give {view.odds()[town]}%."
}

// The storms that can wet this square. The likeliest is first, and a tie goes in reading order.
fn threats(view: View, square: Square) -> List<Storm> {
  claim every storm in view.storms {
    result.has(storm) == (storm.chances_in_90(view.wind, square) > 0)
  }

  claim every storm in result { view.storms.has(storm) and storm.color != view.jacket }

  view.storms
    .filter(storm => storm.chances_in_90(view.wind, square) > 0)
    .sorted_by(storm => (-storm.chances_in_90(view.wind, square), storm.at.y, storm.at.x))
}

// Where one square is from another, as in "3 north and 1 west".
fn bearing(from: Square, to: Square) -> Text {
  (down, right) = (to.y - from.y, to.x - from.x)
  var legs = List<Text>()
  if down != 0 {
    legs.push("{down.abs()} {if down < 0 { "north" } else { "south" }}")
  }

  if right != 0 {
    legs.push("{right.abs()} {if right < 0 { "west" } else { "east" }}")
  }

  legs.join(" and ")
}
