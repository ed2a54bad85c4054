// Says what a contest's computers may do, and that nobody waits for one, for the claims in
// contest.stet.
part of contest

// This is true as a contest starts, and every move keeps it so.
spec fn computers_play_fair(contest: Contest) -> Bool {
  no_computer_cheats(contest) and computers_have_moved(contest) and awaits_a_person(contest)
}

// What's on a computer's card follows from its style, its own view and the announcements alone.
spec fn no_computer_cheats(contest: Contest) -> Bool {
  every place, presenter in contest.presenters {
    if presenter.style is some(style) { is_own_work(contest.round, place, style, presenter.jacket) }
  }
}

spec fn is_own_work(round: Round, place: Int, style: Style, jacket: Color) -> Bool {
  require 0 <= place < round.all_cards().size

  card = round.all_cards()[place]
  heard = round.all_cards().map(other => other.announced)
  if round.whole_sky().seen_by(jacket).odds() returns odds {
    (if place < round.turns() and style.announcement(odds) returns due { card.announced == due })
      and if card.is_locked and style.final(odds, heard) returns due { card.final == due }
  }
}

// It's never a computer's turn, and none has a revision to make.
spec fn computers_have_moved(contest: Contest) -> Bool {
  every place, presenter in contest.presenters {
    if presenter.style is not none {
      contest.round.speaker() != place and not contest.round.may_revise(place)
    }
  }
}

// While any person is there, one of them has a move to make.
spec fn awaits_a_person(contest: Contest) -> Bool {
  (contest.outcome is not none or every presenter in contest.presenters { not presenter.is_ready })
    and if any presenter in contest.presenters { is_person_here(presenter) } {
      any place, presenter in contest.presenters {
        is_person_here(presenter) and has_move(contest, place)
      }
    }
}

spec fn is_person_here(presenter: Presenter) -> Bool {
  presenter.style is none and presenter.is_present
}

spec fn has_move(contest: Contest, place: Int) -> Bool {
  require 0 <= place < contest.presenters.size

  contest.round.speaker() == place
    or contest.round.may_revise(place)
    or (contest.outcome is not none and not contest.presenters[place].is_ready)
}
