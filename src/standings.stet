// Sums up how the presenters have done.
import ./board

pub data Standing { name: Text, points: Int = 0 }

// Presenters with equal points share a rank.
pub fn final_page(standings: [Standing]) -> Text {
  var text = "=== FINAL STANDINGS ==="
  for standing in standings.sorted_by(standing => -standing.points) {
    rank = 1 + standings.count(other => other.points > standing.points)
    text.add("\n{board.row("{rank}. {standing.name}", [standing.points.with_commas()])}")
  }

  "{text}\n\n{winner_line(standings)}"
}

fn winner_line(standings: [Standing]) -> Text {
  winners = leaders(standings, standing => standing.points)
  if winners.is_empty() { return "Nobody gave a forecast that scored." }
  "Forecaster of the year: {names(winners)}!"
}

// All who tie for the most of something, or nobody if nobody has any.
fn leaders(standings: [Standing], amount: fn(Standing) -> Int) -> List<Standing> {
  most = standings.map(standing => amount(standing)).max() else return []
  standings.filter(standing => most > 0 and amount(standing) == most)
}

fn names(standings: [Standing]) -> Text { standings.map(standing => standing.name).join(" and ") }
