// Says when a contest may go on without a person, for the claims in contest.stet.
part of contest

// Why a contest changed. A presenter is given by the place that they had before the change.
type Cause = spoke(Int) | locked_in(Int) | left(Int) | time_ran_out | other

// No person loses a turn or a revision unless they've left, or the time for that step ran out. Even
// then no forecast is made up for them: their turn passes in silence, or their announcement stands.
spec fn speaks_for_nobody(was: Contest, now: Contest, cause: Cause) -> Bool {
  now.presenters.size == was.presenters.size
    and if now.round_number == was.round_number {
      every place, presenter in now.presenters {
        keeps_seat(was, place, presenter, cause)
          and if presenter.style is none {
            keeps_turn(was, now, place, cause) and keeps_revision(was, now, place, cause)
          }
      }
    } else {
      opens_fairly(now) and every place, presenter in now.presenters {
        keeps_seat(
          was,
          if place + 1 < was.presenters.size { place + 1 } else { 0 },
          presenter,
          cause,
        )
      }
    }
}

// Only those who have left are taken to be gone, and no computer takes over a person's seat.
spec fn keeps_seat(was: Contest, place: Int, now: Presenter, cause: Cause) -> Bool {
  require 0 <= place < was.presenters.size

  now.style == was.presenters[place].style
    and now.is_present == (was.presenters[place].is_present and cause != :left(place))
}

spec fn keeps_turn(was: Contest, now: Contest, place: Int, cause: Cause) -> Bool {
  require 0 <= place < now.presenters.size

  is_late = cause is :time_ran_out and was.round.speaker() == place
  if was.round.turns() <= place < now.round.turns() and cause != :spoke(place) {
    now.round.all_cards()[place].announced is none
      and (is_late or not now.presenters[place].is_present)
  }
}

spec fn keeps_revision(was: Contest, now: Contest, place: Int, cause: Cause) -> Bool {
  require 0 <= place < now.presenters.size, place < was.presenters.size

  card = now.round.all_cards()[place]
  is_late = cause is :time_ran_out and was.round.speaker() is none
  if card.is_locked and not was.round.all_cards()[place].is_locked and cause != :locked_in(place) {
    card.final == card.announced and (is_late or not now.presenters[place].is_present)
  }
}

// As a round opens, a person's turn is taken only if they've left, and their card isn't locked.
spec fn opens_fairly(contest: Contest) -> Bool {
  every place, card in contest.round.all_cards() {
    if contest.presenters[place].style is none {
      not card.is_locked
        and if place < contest.round.turns() {
          card.announced is none and not contest.presenters[place].is_present
        }
    }
  }
}
