// Sums up how the presenters have done, in a round or in a whole contest.
import ./board
import ./review { Call }
import ./round { Card, Outcome }
import ./scoring { round_points }
import ./town { town_names }

pub data Standing { name: Text, points: Int = 0, learning: Int = 0, overconfident: List<Call> = [] }

// What the presenter at this place in the speaking order made of one round.
pub fn of_round(name: Str, place: Size, outcome: Outcome) -> Standing {
  require place < outcome.cards.size
  claim result.name == name

  // They're paid for just what's on their own card, so the proofs of honesty apply to these points.
  spec own = outcome.cards[place]
  claim result.points == round_points(own.announced, own.final, outcome.weather.rainfall)

  // They're said to have learned just when a colleague spoke, and they beat their own map
  // somewhere.
  claim result.learning >= 0
  claim (result.learning > 0)
    == ((any other, card in outcome.cards { other != place and card.announced is not none })
      and own.final is some(final)
      and any town, odds in outcome.true_odds {
        (final[town] - odds).abs() < (outcome.own_odds[place][town] - odds).abs()
      })

  card = outcome.cards[place]
  Standing {
    name,
    points: round_points(card.announced, card.final, outcome.weather.rainfall),
    learning: if review.has_colleague_spoken(outcome.cards, place) {
      review.learning(card.final, outcome.own_odds[place], outcome.true_odds)
    } else {
      0
    },
    overconfident: review.overconfident_calls(card, outcome.true_odds),
  }
}

// Staying silent in your turn never pays, whatever you go on to lock in, and whatever others do.
pub proof fn dead_air_never_pays(name: Str, place: Size, silent: Outcome, spoken: Outcome) {
  require place < silent.cards.size, place < spoken.cards.size
  require silent.weather.rainfall == spoken.weather.rainfall
  require silent.cards[place] == Card { ..spoken.cards[place], announced: none }

  claim of_round(name, place, silent).points <= of_round(name, place, spoken).points
}

// With the same final forecast, what I announced never changes how much I'm said to have learned.
pub proof fn own_announcement_teaches_nothing(name: Str, place: Size, a: Outcome, b: Outcome) {
  require place < a.cards.size, b.cards.size == a.cards.size, b == Outcome { ..a, cards: b.cards }
  require every i, card in a.cards { i == place or b.cards[i] == card }
  require b.cards[place].final == a.cards[place].final

  claim of_round(name, place, a).learning == of_round(name, place, b).learning
}

pub fn Standing.add(edit self, round: Standing) {
  claim @name == old @name and @points == old @points + round.points

  @points += round.points
  @learning += round.learning
  @overconfident.extend(round.overconfident)
}

pub fn round_verdicts(standings: [Standing]) -> Text {
  var lines = List<Text>()
  for standing in standings {
    worst = standing.overconfident.first() else continue
    said = "{standing.name} said {worst.chance}% for {town_names[worst.town]}"
    lines.push("Overconfident: {said}, where the true odds were {worst.true_odds}%.")
  }

  if lines.is_empty() { lines.push("Overconfident: nobody.") }
  lines.push(learner_line(standings))
  lines.join("\n")
}

// Presenters with equal points share a rank.
pub fn final_page(standings: [Standing]) -> Text {
  var text = "=== FINAL STANDINGS ==="
  for standing in standings.sorted_by(standing => -standing.points) {
    rank = 1 + standings.count(other => other.points > standing.points)
    text.add("\n{board.row("{rank}. {standing.name}", [standing.points.with_commas()])}")
  }

  "{text}\n\n{winner_line(standings)}\n{boldest_line(standings)}\n{learner_line(standings)}"
}

fn winner_line(standings: [Standing]) -> Text {
  winners = leaders(standings, standing => standing.points)
  if winners.is_empty() { return "Nobody gave a forecast that scored." }
  "Forecaster of the year: {names(winners)}!"
}

fn boldest_line(standings: [Standing]) -> Text {
  boldest = leaders(standings, standing => standing.overconfident.size)
  first = boldest.first() else return "Most overconfident: nobody."
  "Most overconfident: {names(boldest)}, {first.overconfident.size.with_noun("time", "times")}."
}

fn learner_line(standings: [Standing]) -> Text {
  learners = leaders(standings, standing => standing.learning)
  first = learners.first() else return "Learned the most: nobody."
  gain = first.learning.with_noun("percentage point", "percentage points")
  "Learned the most: {names(learners)}, who beat their own map by {gain}."
}

// All who tie for the most of something, or nobody if nobody has any.
fn leaders(standings: [Standing], amount: fn(Standing) -> Int) -> List<Standing> {
  most = standings.map(standing => amount(standing)).max() else return []
  standings.filter(standing => most > 0 and amount(standing) == most)
}

fn names(standings: [Standing]) -> Text { standings.map(standing => standing.name).join(" and ") }
