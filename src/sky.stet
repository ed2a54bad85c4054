// The weather map: how a seed lays it out, what each presenter sees of it, and how it moves.
import random { Rng }
import ./scoring { Forecast, Percent, Rainfall }
import ./town { town_count }

pub const width = 17
pub const height = 11
pub const wind_speed = 3
const storm_count = 8
const town_gap = 3

pub table Color | letter: Str {
  red           | "R"
  green         | "G"
  blue          | "B"
  yellow        | "Y"
  purple        | "P"
  orange        | "O"
}

// The way that the wind carries the storms. North is up.
pub table Wind | dx: Int | dy: Int {
  east         | 1       | 0
  west         | -1      | 0
  south        | 0       | 1
  north        | 0       | -1
}

pub data Square { x: Int, y: Int }

// A storm's chance, in tenths, of lasting until it arrives.
pub type Strength = Int where 1 <= it <= 9

pub data Storm { color: Color, strength: Strength, at: Square }

// The whole map. Its storms are private, so that other modules can only get at them by a View.
pub type Sky { wind: Wind, town_squares: [Square; town_count], storms: List<Storm> }

// The map as one presenter sees it.
pub type View {
  pub readonly jacket: Color,
  pub readonly wind: Wind,
  pub readonly town_squares: [Square; town_count],
  pub readonly storms: List<Storm>,
}
  claim every storm in @storms { storm.color != @jacket }

pub fn Sky.seen_by(self, jacket: Color) -> View {
  claim result.jacket == jacket and result.wind == @wind and result.town_squares == @town_squares
  claim every storm in @storms { result.storms.has(storm) == (storm.color != jacket) }
  claim every storm in result.storms { @storms.has(storm) }

  View {
    jacket,
    wind: @wind,
    town_squares: @town_squares,
    storms: @storms.filter(storm => storm.color != jacket),
  }
}

// Two maps that are the same but for their storms of this color.
pub spec fn Sky.differs_only_in(self, color: Color, other: Sky) -> Bool {
  @wind == other.wind
    and @town_squares == other.town_squares
    and @storms.filter(storm => storm.color != color)
      == other.storms.filter(storm => storm.color != color)
}

// A view doesn't give its hidden storms away, even by a count or an order.
pub proof fn views_keep_secrets(a: Sky, b: Sky, jacket: Color) {
  require a.differs_only_in(jacket, b)

  claim a.seen_by(jacket) == b.seen_by(jacket)
}

// The storms' colors are dealt in turn from `jackets`, so that everyone misses some.
pub fn Sky.new(seed: u64, round_number: Int, jackets: [Color]) -> Sky {
  require not jackets.is_empty()

  var rng = random.stream(seed, round_number)
  wind = Wind.all[rng.below(Wind.all.size)]
  var town_squares = place_towns(edit rng, wind)
  first_jacket = rng.below(jackets.size)
  var storms = List<Storm>()
  while storms.size < storm_count {
    // Each storm starts near enough to some town's upwind square to threaten that town.
    upwind = town_squares[rng.below(town_count)].blown(wind, -wind_speed)
    at = upwind.wobbled(edit rng).wobbled(edit rng)
    if town_squares.has(at) or storms.any(storm => storm.at == at) { continue }
    color = jackets[(first_jacket + storms.size) % jackets.size]
    storms.push(Storm { color, strength: rng.between(4, 9), at })
  }

  town_squares.sort_by(square => square.x)  // A forecast then reads across the map.
  Sky { wind, town_squares, storms }
}

// Leaves two squares around each town's upwind square, so that its storms start on the map.
fn place_towns(edit rng: Rng, wind: Wind) -> [Square; town_count] {
  loop {
    var squares = [Square { x: 0, y: 0 }; town_count]
    for edit square in squares {
      upwind = Square { x: rng.between(2, width - 3), y: rng.between(2, height - 3) }
      square = upwind.blown(wind, wind_speed)
    }

    is_spread =
      squares.all(square => squares.count(other => square.distance(other) < town_gap) == 1)
    if is_spread and squares.all(square => square.is_on_map()) { return squares }
  }
}

pub fn Square.is_on_map(self) -> Bool { 0 <= @x < width and 0 <= @y < height }

// A diagonal step counts as one.
fn Square.distance(self, other: Square) -> Int { max((@x - other.x).abs(), (@y - other.y).abs()) }

fn Square.blown(self, wind: Wind, squares: Int) -> Square {
  Square { x: @x + wind.dx * squares, y: @y + wind.dy * squares }
}

// This square or one of the eight around it, all equally likely.
fn Square.wobbled(self, edit rng: Rng) -> Square {
  Square { x: @x + rng.between(-1, 1), y: @y + rng.between(-1, 1) }
}

pub fn Storm.rains_on(self, square: Square) -> Bool { @at.distance(square) <= 1 }

// What happened when the storms moved. `sky` has those that lasted, where they ended up.
pub type Weather { pub readonly sky: Sky, pub readonly rainfall: Rainfall }

pub fn Sky.move_storms(self, edit dice: Rng) -> Weather {
  var storms = List<Storm>()
  for storm in @storms {
    if dice.below(10) >= storm.strength { continue }
    storms.push(Storm { ..storm, at: storm.at.blown(@wind, wind_speed).wobbled(edit dice) })
  }

  var rainfall: Rainfall = [false; town_count]
  for town, square in @town_squares { rainfall[town] = storms.any(storm => storm.rains_on(square)) }
  Weather { sky: Sky { wind: @wind, town_squares: @town_squares, storms }, rainfall }
}

// What someone who saw every storm would forecast, to the nearest percent.
pub fn Sky.true_odds(self) -> Forecast {
  var odds: Forecast = [0; town_count]
  for town, square in @town_squares { odds[town] = @chance_of_rain(square) }
  odds
}

// A presenter's own odds: what the true odds would be if their map had all of the storms.
pub fn View.odds(self) -> Forecast {
  Sky { wind: @wind, town_squares: @town_squares, storms: @storms }.true_odds()
}

fn Sky.chance_of_rain(self, square: Square) -> Percent {
  var dry = 1.0
  for storm in @storms { dry *= 1.0 - F64(storm.chances_in_90(@wind, square)) / 90.0 }
  (100.0 * (1.0 - dry)).round().to_int(0, 100) else panic("a chance is between 0 and 1")
}

// The chance that it lasts and wets this square: tenths for lasting, times ninths for where it
// lands.
pub fn Storm.chances_in_90(self, wind: Wind, square: Square) -> Int {
  aim = @at.blown(wind, wind_speed)
  @strength * wobbles_in_reach(aim.x - square.x) * wobbles_in_reach(aim.y - square.y)
}

// Of the three wobbles along one axis, how many leave a storm near enough to wet that square.
fn wobbles_in_reach(offset: Int) -> Int { max(3 - offset.abs(), 0) }
