const three_jackets: [Color; 3] = [:red, :green, :blue]

fn sky_with(wind: Wind, storms: [Storm]) -> Sky {
  town_squares = [
    Square { x: 8, y: 5 },
    Square { x: 0, y: 0 },
    Square { x: 16, y: 0 },
    Square { x: 0, y: 10 },
  ]
  Sky { wind, town_squares, storms: copy storms }
}

fn red(strength: Strength, x: Int, y: Int) -> Storm {
  Storm { color: :red, strength, at: Square { x, y } }
}

test "a seed repeats its maps, and each round has its own" {
  expect Sky(7, 1, three_jackets) == Sky(7, 1, three_jackets)
  expect Sky(7, 1, three_jackets) != Sky(7, 2, three_jackets)
  expect Sky(7, 1, three_jackets) != Sky(8, 1, three_jackets)
}

test "everything has its own square on the map, and everyone misses a fair share" (seed: u64) {
  for players in 3..=6 {
    jackets = Color.all[..players]
    sky = Sky(seed, 1, jackets)
    squares = sky.storms.map(storm => storm.at) + sky.town_squares.map(square => square)
    expect squares.all(square => square.is_on_map())
    expect Set.of(squares).size == 12
    for jacket in jackets {
      missed = 8 - sky.seen_by(jacket).storms.size
      expect 8 / players <= missed <= 8.ceil_div(players)
    }
  }
}

test "the true odds follow the rules that players are given" {
  expect sky_with(:east, []).true_odds() == [0, 0, 0, 0]
  expect sky_with(:east, [red(9, 5, 5)]).true_odds() == [90, 0, 0, 0]
  expect sky_with(:west, [red(9, 11, 4)]).true_odds()[0] == 60
  expect sky_with(:south, [red(9, 9, 3)]).true_odds()[0] == 40
  expect sky_with(:north, [red(9, 10, 8)]).true_odds()[0] == 30
  expect sky_with(:east, [red(9, 5, 8)]).true_odds()[0] == 0
  expect sky_with(:east, [red(5, 5, 5), red(6, 5, 6)]).true_odds()[0] == 70
}

// Over 10,000 moves, the share of wet ones has a standard error of half a percent at most.
test "it rains as often as the true odds say" {
  sky = Sky(u64(each(0..6)), 1, three_jackets)
  var dice = random.new(1), wet = [0; town_count]
  for _ in 0..10_000 {
    for town, rained in sky.move_storms(edit dice).rainfall {
      if rained { wet[town] += 1 }
    }
  }

  for town, odds in sky.true_odds() { expect (wet[town] - 100 * odds).abs() <= 200 }
}

// Eight storms can't be shared evenly on one map. Over 1,200, a jacket's total has a standard error
// of 17 at most.
test "no jacket misses more storms than another in the long run" {
  jackets = Color.all[..each(3..=6)]
  storms = List.filled_by(1200, seed => Sky(u64(seed), 1, jackets)).flat_map(sky => sky.storms)
  for jacket in jackets {
    expect (storms.count(storm => storm.color == jacket) - 9600 / jackets.size).abs() <= 70
  }
}
