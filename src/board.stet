// Lays forecasts out as text, with a column for each town.
import ./round { Card }
import ./scoring { Forecast, Rainfall }
import ./town { Town, town_count, town_names }

const label_width = 21  // the longest name, and the longest color in brackets
const column_width = 9

pub fn row(label: Str, cells: [Text]) -> Text {
  label.pad_end(label_width) + cells.map(cell => cell.pad_start(column_width)).join("")
}

pub fn towns() -> List<Text> { town_names.map(name => "{name}") }

pub fn percents(forecast: Forecast?) -> List<Text> {
  chances = forecast else return town_names.map(_ => "-")
  chances.map(percent => "{percent}%")
}

pub fn weather(rainfall: Rainfall) -> List<Text> {
  rainfall.map(rained => if rained { "RAIN" } else { "dry" })
}

// Each town's announced chance and final one, as in 70>85.
pub fn changes(card: Card) -> List<Text> {
  if card.final is none { return percents(none) }
  List.filled_by(town_count, town => "{chance(card.announced, town)}>{chance(card.final, town)}")
}

fn chance(forecast: Forecast?, town: Town) -> Text {
  if forecast is some(chances) { "{chances[town]}" } else { "-" }
}

pub fn sentence(forecast: Forecast) -> Text {
  List.filled_by(forecast.size, town => "{town_names[town]} {forecast[town]}%").join(", ")
}
