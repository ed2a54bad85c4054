// The scoring rule, and the proof that it rewards honest odds.
import ./town { Town, town_count }

pub type Percent = Int where 0 <= it <= 100

// A chance of rain for each town.
pub type Forecast = [Percent; town_count]

// Whether it rained in each town.
pub type Rainfall = [Bool; town_count]

// The announcement counts too, or it would cost nothing to mislead colleagues.
const final_weight = 3

// The Brier score, turned so that more is better. Don't scale it down, since rounding would let a
// dishonest chance tie with the honest one, or beat it.
fn town_points(chance: Percent, rained: Bool) -> Int {
  claim 0 <= result <= 10_000

  miss = if rained { 100 - chance } else { chance }
  10_000 - miss * miss
}

fn forecast_points(forecast: Forecast?, rainfall: Rainfall) -> Int {
  chances = forecast else return 0
  town_points(chances[0], rainfall[0])
    + town_points(chances[1], rainfall[1])
    + town_points(chances[2], rainfall[2])
    + town_points(chances[3], rainfall[3])
}

// All that a presenter earns in a round. A forecast that was never given earns nothing.
pub fn round_points(announced: Forecast?, final: Forecast?, rainfall: Rainfall) -> Int {
  claim 0 <= result <= 160_000
  claim result == promised_points(announced, rainfall) + 3 * promised_points(final, rainfall)

  forecast_points(announced, rainfall) + final_weight * forecast_points(final, rainfall)
}

// What players are told that a forecast earns: for each town, 10,000 less the square of its miss.
spec fn promised_points(forecast: Forecast?, rainfall: Rainfall) -> Int {
  chances = forecast else return 0
  40_000
    - squared_miss(chances[0], rainfall[0])
    - squared_miss(chances[1], rainfall[1])
    - squared_miss(chances[2], rainfall[2])
    - squared_miss(chances[3], rainfall[3])
}

spec fn squared_miss(chance: Int, rained: Bool) -> Int {
  truth = if rained { 100 } else { 0 }
  (chance - truth) * (chance - truth)
}

// A belief that the chance of rain is wet / (wet + dry). It needn't be a whole percentage.
pub data Belief { wet: Size, dry: Size } where wet + dry > 0

// How far a chance is from a belief, in percent, times wet + dry.
spec fn distance(chance: Percent, belief: Belief) -> Int {
  (chance * (belief.wet + belief.dry) - 100 * belief.wet).abs()
}

// What a chance earns on average under a belief, times wet + dry.
spec fn expected(chance: Percent, belief: Belief) -> Int {
  belief.wet * town_points(chance, true) + belief.dry * town_points(chance, false)
}

// Whatever you believe, the chance that's nearer to it earns more on average.
pub proof fn nearer_earns_more(belief: Belief, near: Percent, far: Percent) {
  claim (expected(near, belief) > expected(far, belief))
    == (distance(near, belief) < distance(far, belief))

  shortfall_is_squared_distance(near, belief)
  shortfall_is_squared_distance(far, belief)  // The two averages differ only in their shortfalls.
  squares_keep_order(distance(near, belief), distance(far, belief))
}

// The average is the most that this belief could earn, less the square of the distance.
proof fn shortfall_is_squared_distance(chance: Percent, belief: Belief) {
  spec days = belief.wet + belief.dry
  claim days * expected(chance, belief)
    == 10_000 * (days * days - belief.wet * belief.dry)
      - distance(chance, belief) * distance(chance, belief)
}

proof fn squares_keep_order(a: Int, b: Int) {
  require a >= 0, b >= 0
  claim (a < b) == (a * a < b * b)
}

// A town's chance changes the round's points by that town's own score and nothing else, so it can't
// pay to hedge it against another town, or against the announcement.
pub proof fn final_chances_count_alone(
  announced: Forecast?,
  final: Forecast,
  other: Forecast,
  rainfall: Rainfall,
  town: Town,
) {
  require every i in 0..town_count { i == town or final[i] == other[i] }

  claim round_points(announced, final, rainfall) - round_points(announced, other, rainfall)
    == 3 * (town_points(final[town], rainfall[town]) - town_points(other[town], rainfall[town]))
}

pub proof fn announced_chances_count_alone(
  announced: Forecast,
  other: Forecast,
  final: Forecast?,
  rainfall: Rainfall,
  town: Town,
) {
  require every i in 0..town_count { i == town or announced[i] == other[i] }

  claim round_points(announced, final, rainfall) - round_points(other, final, rainfall)
    == town_points(announced[town], rainfall[town]) - town_points(other[town], rainfall[town])
}

// Holding a forecast back never earns more than giving it, whatever the weather does.
pub proof fn silence_never_pays(given: Forecast, other: Forecast?, rainfall: Rainfall) {
  claim round_points(none, other, rainfall) <= round_points(given, other, rainfall)
  claim round_points(other, none, rainfall) <= round_points(other, given, rainfall)
}
