const own_odds: Forecast = [81, 0, 53, 100]

test "sunny announces half of its own odds, rounded down, and keeps that" (heard: List<Forecast?>) {
  expect Style.sunny.announcement(own_odds) == [40, 0, 26, 50]
  expect Style.sunny.final(own_odds, heard) == [40, 0, 26, 50]
}

test "stubborn announces its own odds, and keeps them" (odds: Forecast, heard: List<Forecast?>) {
  expect Style.stubborn.announcement(odds) == odds and Style.stubborn.final(odds, heard) == odds
}

test "careful announces its own odds, and goes halfway to each town's highest, rounded down" {
  heard: List<Forecast?> = [[100, 7, 0, 0], own_odds, none, [90, 99, 54, 99]]
  expect Style.careful.announcement(own_odds) == own_odds
  expect Style.careful.final(own_odds, heard) == [90, 49, 53, 100]
}

test "careful stays put if nobody announces more than it did" (odds: Forecast) {
  heard: List<Forecast?> = [none, [0, 0, 0, 0], odds]
  expect Style.careful.final(odds, heard) == odds
}
