// Lays forecasts out as text, with a column for each town.
import ./scoring { Forecast }
import ./sky { town_names }

const label_width = 21  // the longest name, and the longest color in brackets
const column_width = 9

pub fn row(label: Str, cells: [Text]) -> Text {
  label.pad_end(label_width) + cells.map(cell => cell.pad_start(column_width)).join("")
}

pub fn towns() -> List<Text> { town_names.map(name => "{name}") }

pub fn percents(forecast: Forecast?) -> List<Text> {
  chances = forecast else return town_names.map(_ => "-")
  chances.map(chance => "{chance}%")
}

pub fn sentence(forecast: Forecast) -> Text {
  List.filled_by(forecast.size, town => "{town_names[town]} {forecast[town]}%").join(", ")
}
