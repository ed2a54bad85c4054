test town_points {
  100, true  => 10_000
  0, false   => 10_000
  70, true   => 9_100
  70, false  => 5_100
  50, true   => 7_500
  100, false => 0
}

test "the final counts three times, and a missing forecast earns nothing" {
  rainfall: Rainfall = [true, false, true, false]
  perfect: Forecast = [100, 0, 100, 0]
  shrug: Forecast = [50, 50, 50, 50]
  expect round_points(perfect, perfect, rainfall) == 160_000
  expect round_points(shrug, perfect, rainfall) == 30_000 + 120_000
  expect round_points(none, shrug, rainfall) == 90_000
  expect round_points(none, none, rainfall) == 0
}

// The points for 100 rounds, of which `wet_days` have rain in the second town.
fn season_points(chance: Percent, wet_days: Percent) -> Int {
  var total = 0
  for day in 0..100 {
    total += round_points([9, 9, 9, 9], [20, chance, 40, 60], [true, day < wet_days, false, true])
  }

  total
}

test "over a season, the honest chance beats each of the other hundred" {
  for belief in 0..=100 {
    honest = season_points(belief, belief)
    for chance in 0..=100 {
      if chance != belief { expect season_points(chance, belief) < honest }
    }
  }
}
