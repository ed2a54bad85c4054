// Judges a presenter's forecasts by the true odds, and not by the weather, so that luck has no part
// in it. None of this earns points, or it could pay to give a chance that you don't believe.
import ./round { Card }
import ./scoring { Forecast, Percent }
import ./town { Town, town_count }

const confident_chance = 75
const overconfidence_margin = 20

// How much surer of rain, or of a dry day, a confident chance was than the true odds.
fn excess_confidence(chance: Percent, true_odds: Percent) -> Int {
  if chance >= confident_chance { return chance - true_odds }
  if 100 - chance >= confident_chance { return true_odds - chance }
  0
}

pub data Call { town: Town, chance: Percent, true_odds: Percent }

// The final chances that were overconfident, with the worst first.
pub fn overconfident_calls(card: Card, true_odds: Forecast) -> List<Call> {
  final = card.final else return []
  List
    .filled_by(town_count, town => Call { town, chance: final[town], true_odds: true_odds[town] })
    .filter(call => excess_confidence(call.chance, call.true_odds) >= overconfidence_margin)
    .sorted_by(call => -excess_confidence(call.chance, call.true_odds))
}

// Whether anyone but the presenter at this place announced a forecast, before their turn or after.
pub fn has_colleague_spoken(cards: [Card], place: Size) -> Bool {
  for other, card in cards {
    if other != place and card.announced is not none { return true }
  }

  false
}

// How many percentage points nearer to the true odds a final forecast is than the presenter's own
// odds, over the towns where it's nearer.
pub fn learning(final: Forecast?, own_odds: Forecast, true_odds: Forecast) -> Int {
  chances = final else return 0
  var total = 0
  for town, odds in true_odds {
    total += max((own_odds[town] - odds).abs() - (chances[town] - odds).abs(), 0)
  }

  total
}
