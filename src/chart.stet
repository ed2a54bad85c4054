// Draws a presenter's map in plain text. It's given only a View, which has none of their color.
import ./sky { Square, Storm, View, height, width, wind_speed }
import ./town { Town, town_letter, town_names }

// The map to study.
pub fn before(view: View) -> Text {
  grid = draw(view, square => {
    storm = view.storms.first_where(storm => storm.at == square) else return " . "
    "{symbol(storm)} "
  })

  "{grid}\n{wind_line(view)}\n{jacket_line(view)}"
}

// The map once the storms have moved, with the rain that falls around each.
pub fn after(view: View) -> Text {
  grid = draw(view, square => {
    if view.storms.first_where(storm => storm.at == square) is some(storm) {
      return moved_marker(storm)
    }

    if view.storms.any(storm => storm.rains_on(square)) { "///" } else { " . " }
  })

  var text = "{grid}\nRain (///) falls around each storm that lasted.\n"
  for i, storm in view.storms {
    if hiding_place(view, i) is some(place) { text.add("{moved_marker(storm)} is {place}.\n") }
  }

  text + jacket_line(view)
}

// A storm is drawn as its color's letter and its strength, as in R7.
pub fn symbol(storm: Storm) -> Text { "{storm.color.letter}{storm.strength}" }

fn moved_marker(storm: Storm) -> Text { "/{storm.color.letter}/" }

// Where the storm at this index is, if the grid can't show it.
fn hiding_place(view: View, index: Size) -> Text? {
  at = view.storms[index].at
  if not at.is_on_map() { return "off the map" }
  if view.town_squares.find(at) is some(town) { return "over {town_names[town]}" }
  if view.storms[..index].any(storm => storm.at == at) { "under another storm" } else { none }
}

// `cell` gives the three characters for a square that has no town.
fn draw(view: View, cell: fn(Square) -> Text) -> Text {
  border = "+{"---".repeat(width)}+"
  var text = "{border}\n"
  for y in 0..height {
    text.add("|")
    for x in 0..width {
      square = Square { x, y }
      text.add(
        if view.town_squares.find(square) is some(town) { marker(town) } else { cell(square) }
      )
    }

    text.add("|")
    if Town.of(y) is some(town) { text.add("  {marker(town)} {town_names[town]}") }
    text.add("\n")
  }

  text + border
}

fn marker(town: Town) -> Text { "[{town_letter(town)}]" }

fn wind_line(view: View) -> Text {
  direction = match view.wind {
    :east => "east (right) >>>"
    :west => "west (left) <<<"
    :south => "south (down) vvv"
    :north => "north (up) ^^^"
  }

  "The wind will carry each storm {wind_speed} squares {direction}"
}

fn jacket_line(view: View) -> Text {
  "Your jacket is {view.jacket.name}, so you can't see {view.jacket.name} storms."
}
