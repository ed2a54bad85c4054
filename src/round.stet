// The rules of one round: announcements in turn, one private revision each, and then the weather.
// A presenter is known here only by their place in the speaking order.
import random { Rng }
import ./scoring { Forecast }
import ./sky { Color, Sky, View, Weather }

// One presenter's forecasts. Either is none if they didn't give it in time.
pub data Card { announced: Forecast? = none, final: Forecast? = none, is_locked: Bool = false }

// All that's kept secret until the weather has moved.
pub data Outcome {
  cards: List<Card>,
  weather: Weather,
  true_odds: Forecast,
  own_odds: List<Forecast>,  // by the map that each presenter studied
} where own_odds.size == cards.size

// Whether these are the map's true odds, and the odds by each jacket's view of it.
pub spec fn has_odds_of(outcome: Outcome, map: Sky, jackets: [Color]) -> Bool {
  outcome.own_odds.size == jackets.size
    and (if map.true_odds() returns odds { outcome.true_odds == odds })
    and every place, jacket in jackets {
      if map.seen_by(jacket).odds() returns odds { outcome.own_odds[place] == odds }
    }
}

pub type Round { sky: Sky, cards: List<Card>, turns_taken: Size, weather: Weather? }
  claim @turns_taken <= @cards.size
  // Revisions come after all of the announcements.
  claim every card in @cards {
    if card.is_locked { @turns_taken == @cards.size }
  }
  // Every forecast locks before the weather moves.
  claim if @weather is not none {
    every card in @cards { card.is_locked }
  }
  claim every method { keeps_its_word(old self, self) }

// Nothing that's settled ever changes: the map, an announcement, a locked card or the weather.
pub spec fn keeps_its_word(was: Round, now: Round) -> Bool {
  now.sky == was.sky
    and now.cards.size == was.cards.size
    and now.turns_taken >= was.turns_taken
    and (every place in 0..was.turns_taken {
      now.cards[place].announced == was.cards[place].announced
    })
    and (every place, card in was.cards {
      if card.is_locked { now.cards[place] == card }
    })
    and (was.weather is none or now.weather == was.weather)
}

// Other modules' claims can see a round's secrets, though their code can't.
pub spec fn Round.whole_sky(self) -> Sky { @sky }

pub spec fn Round.all_cards(self) -> [Card] { @cards }

pub spec fn Round.turns(self) -> Int { @turns_taken }

pub spec fn Round.moved_weather(self) -> Weather? { @weather }

pub fn Round.new(take sky: Sky, presenter_count: Size) -> Round {
  Round { sky, cards: List.filled(presenter_count, Card {}), turns_taken: 0, weather: none }
}

// The map as it was before the storms moved.
pub fn Round.view(self, jacket: Color) -> View {
  claim result.jacket == jacket and result == @sky.seen_by(jacket)

  @sky.seen_by(jacket)
}

// Whose turn it is, or none once all of the turns have been taken.
pub fn Round.speaker(self) -> Size? {
  claim (result is none) == (@turns_taken == @cards.size)
  claim if result is some(place) { place == @turns_taken }

  if @turns_taken < @cards.size { @turns_taken } else { none }
}

// What was said in each turn so far.
pub fn Round.announcements(self) -> List<Forecast?> {
  claim result.size == @turns_taken
  claim every place, said in result { said == @cards[place].announced }

  @cards[..@turns_taken].map(card => card.announced)
}

// Takes this presenter's turn, in silence if `forecast` is none. Returns false if it isn't theirs.
pub fn Round.announce(edit self, place: Size, forecast: Forecast?) -> Bool {
  claim result == (place == old @turns_taken and place < @cards.size)
  claim if result {
    @turns_taken == place + 1 and @cards[place].announced == forecast
  }

  claim every other, card in @cards { card.is_locked == (old @cards)[other].is_locked }
  claim result or identical(self, old self)

  if @speaker() != place { return false }
  @cards[place].announced = forecast
  @turns_taken += 1
  true
}

pub fn Round.may_revise(self, place: Size) -> Bool {
  require place < @cards.size
  claim result == (@turns_taken == @cards.size and not @cards[place].is_locked)

  @speaker() is none and not @cards[place].is_locked
}

// Locks this presenter's final forecast, which is their announcement if `revision` is none. Returns
// false if it's too early, or they've already locked.
pub fn Round.lock(edit self, place: Size, revision: Forecast?) -> Bool {
  require place < @cards.size
  claim result == (old self).may_revise(place)
  claim if result {
    @cards[place].is_locked and @cards[place].final == (revision else @cards[place].announced)
  }

  claim every other, card in old @cards { other == place or @cards[other] == card }
  claim result or identical(self, old self)

  if not @may_revise(place) { return false }
  edit card = @cards[place]
  card.final = revision else card.announced
  card.is_locked = true
  true
}

// Moves the storms if every card is locked and they haven't moved yet. This is the only function
// that gives out a revision. `jackets` are the presenters', in speaking order.
pub fn Round.move_weather(edit self, edit dice: Rng, jackets: [Color]) -> Outcome? {
  require jackets.size == @cards.size
  claim (result is not none)
    == (old @weather is none and every card in old @cards { card.is_locked })
  claim if result is some(outcome) { outcome.cards == old @cards and @weather == outcome.weather }

  // The odds that learning is judged by come from the map and the jackets alone.
  claim if result is some(outcome) { has_odds_of(outcome, @sky, jackets) }

  // The weather comes from the map and the dice alone, so no forecast can sway it.
  claim before Sky.move_storms(map, rolled) {
    map == old @sky and identical(rolled, old dice) and not Sky.move_storms called
  }

  claim if result is some(outcome) {
    any Sky.move_storms returned moved { outcome.weather == moved }
  }

  if @weather is not none or @cards.any(card => not card.is_locked) { return none }
  weather = @sky.move_storms(edit dice)
  @weather = weather
  own_odds = jackets.map(jacket => @view(jacket).odds())
  Outcome { cards: @cards, weather, true_odds: @sky.true_odds(), own_odds }
}

// Nothing that can be asked of a round before the weather moves depends on what a revision says.
pub proof fn revisions_are_private(a: Round, b: Round, place: Size, jacket: Color) {
  require a.sky == b.sky, a.turns_taken == b.turns_taken, a.cards.size == b.cards.size
  require every i, card in a.cards { b.cards[i] == Card { ..card, final: b.cards[i].final } }
  require place < a.cards.size

  claim a.speaker() == b.speaker() and a.may_revise(place) == b.may_revise(place)
  claim a.announcements() == b.announcements()
  claim a.view(jacket) == b.view(jacket)
}
