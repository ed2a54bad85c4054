// How a computer presenter forecasts. It's given only its own odds and the round's announcements.
import ./scoring { Forecast }
import ./town { Town }

pub type Style = sunny | stubborn | careful

pub fn Style.announcement(self, own_odds: Forecast) -> Forecast uses nothing {
  claim every town, odds in own_odds {
    result[town] == if self is :sunny { odds / 2 } else { odds }
  }

  match self {
    :sunny => halved(own_odds)
    :stubborn | :careful => own_odds
  }
}

fn halved(odds: Forecast) -> Forecast {
  var chances = odds
  for edit chance in chances { chance /= 2 }
  chances
}

// `heard` is what was said in each of the round's turns.
pub fn Style.final(self, own_odds: Forecast, heard: [Forecast?]) -> Forecast uses nothing {
  claim if self is :careful {
    every town, odds in own_odds { is_halfway_to_highest(result[town], odds, heard, town) }
  } else {
    result == @announcement(own_odds)
  }

  match self {
    :sunny | :stubborn => @announcement(own_odds)
    :careful => halfway_to_highest(own_odds, heard)
  }
}

spec fn is_halfway_to_highest(chance: Int, odds: Int, heard: [Forecast?], town: Town) -> Bool {
  chance >= odds
    and (every said in heard {
      if said is some(chances) { chance >= (odds + chances[town]) / 2 }
    })
    and (chance == odds or any said in heard {
      said is some(chances) and chance == (odds + chances[town]) / 2
    })
}

fn halfway_to_highest(own_odds: Forecast, heard: [Forecast?]) -> Forecast {
  var final = own_odds
  for town, odds in own_odds {
    var highest = odds
    for said in heard {
      if said is some(chances) { highest = max(highest, chances[town]) }
    }

    final[town] = (odds + highest) / 2
  }

  final
}
