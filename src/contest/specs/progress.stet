// Says how a contest may move on, and what that does to the points, for the claims in contest.stet.
part of contest

// A turn has been taken, the weather has moved or a round has begun.
spec fn has_moved_on(was: Contest, now: Contest) -> Bool {
  now.round.turns() > was.round.turns()
    or (was.outcome is none and now.outcome is not none)
    or now.round_number > was.round_number
}

// Within a round, what's settled stays settled, and a total changes only as the weather moves, by
// what that presenter's own card earns.
spec fn is_same_round(was: Contest, now: Contest) -> Bool {
  now.round_number == was.round_number
    and now.seed == was.seed
    and keeps_its_word(was.round, now.round)
    and now.presenters.size == was.presenters.size
    and every place, presenter in was.presenters {
      is_carried_over(
        presenter,
        now.presenters[place],
        points_due(now, place) - points_due(was, place),
      )
    }
}

// Once a round has been scored, the next has its own map. The opener goes to the end of the order,
// and no total changes.
spec fn is_next_round(was: Contest, now: Contest) -> Bool {
  now.round_number == was.round_number + 1
    and now.seed == was.seed
    and was.outcome is not none
    and now.outcome is none
    and now.seed.gives(now.round_number, now.presenters.size, now.round.whole_sky())
    and now.presenters.size == was.presenters.size
    and every place, presenter in now.presenters {
      is_carried_over(
        was.presenters[if place + 1 < was.presenters.size { place + 1 } else { 0 }],
        presenter,
        0,
      )
    }
}

spec fn is_carried_over(was: Presenter, now: Presenter, gain: Int) -> Bool {
  now.name == was.name
    and now.style == was.style
    and now.jacket == was.jacket
    and now.total.name == was.total.name
    and now.total.points == was.total.points + gain
}

spec fn points_due(contest: Contest, place: Int) -> Int {
  outcome = contest.outcome else return 0
  card = outcome.cards.get(place) else return 0
  round_points(card.announced, card.final, outcome.weather.rainfall)
}
