// How a computer presenter forecasts. It's given only its own odds and the round's announcements.
import arrays
import ./scoring { Forecast, Percent }

pub type Style = sunny | stubborn | careful

pub fn Style.announcement(self, own_odds: Forecast) -> Forecast uses nothing {
  match self {
    :sunny => arrays.map(own_odds, odds => odds / 2)
    :stubborn | :careful => own_odds
  }
}

// `heard` is what was said in each of the round's turns.
pub fn Style.final(self, own_odds: Forecast, heard: [Forecast?]) -> Forecast uses nothing {
  match self {
    :sunny | :stubborn => @announcement(own_odds)
    :careful => halfway_to_highest(own_odds, heard)
  }
}

fn halfway_to_highest(own_odds: Forecast, heard: [Forecast?]) -> Forecast {
  var final = own_odds
  for town, odds in own_odds {
    var highest = odds
    for said in heard {
      if said is some(chances) { highest = max(highest, chances[town]) }
    }

    final[town] = (odds + highest) / 2
  }

  final
}
