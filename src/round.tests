import random

const low: Forecast = [10, 20, 30, 40]
const high: Forecast = [60, 70, 80, 90]
const jackets: [Color; 3] = [:green, :blue, :red]

fn new_round() -> Round { Round(Sky(7, 1, Color.all[..3]), 3) }

test "a round goes from announcements to revisions to weather, and never back" {
  var round = new_round(), dice = random.new(1)
  expect not round.announce(1, low)
  expect round.announce(0, low)
  expect not round.announce(0, high)
  expect not round.lock(0, high)
  expect round.announce(1, low)
  expect round.announce(2, none)
  expect round.announcements() == [low, low, none]

  expect round.lock(1, high)
  expect not round.lock(1, low)
  expect round.lock(0, none)
  expect round.move_weather(edit dice, jackets) is none
  expect round.lock(2, none)

  outcome = round.move_weather(edit dice, jackets) else panic("everyone has locked")
  expect outcome.cards.map(card => card.final) == [low, high, none]
  expect outcome.true_odds == [81, 0, 53, 84]
  expect outcome.own_odds == [[64, 0, 36, 76], [81, 0, 53, 53], [47, 0, 27, 79]]
  expect not round.lock(2, high)
  expect round.move_weather(edit dice, jackets) is none
}

test "someone who missed their turn can still give a final forecast" {
  var round = new_round()
  for place in 0..3 { expect round.announce(place, none) }
  expect round.lock(0, high)
  expect round.cards[0] == Card { announced: none, final: high, is_locked: true }
}
