// Proves that a presenter learns nothing of the storms in their color, or of anyone's revision,
// before the weather moves, but for what colleagues announce. Nothing calls this code.
//
// Only `look`, `why`, `show_map` and a computer's two moves can read the storms by then, as the
// claims in main.stet say. A computer's moves claim the very words that they send. The other three
// each write to just one presenter, and here each is run on two contests with different secrets.
part of contest

// Two contests whose weather hasn't moved. They may differ in their seeds, in their revisions, and
// in any storms that are hidden from the presenter at this place.
spec fn differ_only_in_secrets(a: Contest, b: Contest, place: Int) -> Bool {
  0 <= place < a.presenters.size
    and a.presenters == b.presenters
    and a.outcome is none
    and b.outcome is none
    and a.round_number == b.round_number
    and a.time_limit == b.time_limit
    and a.deadline == b.deadline
    and a.round.turns() == b.round.turns()
    and a.round.whole_sky().differs_only_in(a.presenters[place].jacket, b.round.whole_sky())
    and every i, card in a.round.all_cards() {
      b.round.all_cards()[i].announced == card.announced
        and b.round.all_cards()[i].is_locked == card.is_locked
    }
}

pub fn opening_map_keeps_secrets(a: Contest, b: Contest, place: Size, order: Str) -> Bool
    fails nothing {
  proved require differ_only_in_secrets(a, b, place)
  claim result

  var from_a = Mail {}, from_b = Mail {}
  a.show_map(edit from_a, place, order)
  b.show_map(edit from_b, place, order)
  from_a == from_b
}

pub fn look_keeps_secrets(a: Contest, b: Contest, name: Str, now: MonotonicTime) -> Bool
    fails nothing {
  proved require every place, presenter in a.presenters {
    if presenter.name == name { differ_only_in_secrets(a, b, place) }
  }

  claim result

  var from_a = Mail {}, from_b = Mail {}
  with Clock = StoppedClock { at: now } {
    a.look(edit from_a, name)
    b.look(edit from_b, name)
  }

  from_a == from_b
}

// These two contests may also be at different steps, and either's weather may have moved.
pub fn why_keeps_secrets(a: Contest, b: Contest, name: Str, town: Town?) -> Bool fails nothing {
  proved require a.presenters.size == b.presenters.size
  proved require every place, presenter in a.presenters {
    b.presenters[place].name == presenter.name
      and b.presenters[place].jacket == presenter.jacket
      and if presenter.name == name {
        a.round.whole_sky().differs_only_in(presenter.jacket, b.round.whole_sky())
      }
  }

  claim result

  var from_a = Mail {}, from_b = Mail {}
  a.why(edit from_a, name, town)
  b.why(edit from_b, name, town)
  from_a == from_b
}

// A prompt shows the time that's left, so both runs have to be at the same moment.
data StoppedClock { at: MonotonicTime }

StoppedClock is Clock {
  forward now, monotonic_micros

  fn monotonic(self) -> MonotonicTime { @at }
}
