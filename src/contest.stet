// Runs a contest: it takes the presenters' moves to the round, and has them told what happens.
part contest/pages, contest/telling
part contest/specs/computers, contest/specs/people, contest/specs/progress, contest/specs/secrecy

import random
import ./board
import ./chart
import ./command { refusal }
import ./computer { Style }
import ./mail { Mail }
import ./member { Member }
import ./round { Outcome, Round, has_odds_of, keeps_its_word }
import ./scoring { Forecast, round_points }
import ./seed { Seed }
import ./sky { Color, Sky }
import ./standings { Standing }
import ./town { Town }
import ./working

data Presenter {
  name: Text,
  style: Style?,  // none for a person
  jacket: Color,
  is_present: Bool = true,
  is_ready: Bool = false,
  total: Standing,  // over the rounds so far
}

// Only these presenters are told anything, or waited for.
fn Presenter.is_connected(self) -> Bool { @is_present and @style is none }

// There are as many rounds as presenters, so that each has every place in the speaking order once.
pub type Contest {
  seed: Seed,
  time_limit: Duration,  // for each turn, for the revisions, and for reading the results
  deadline: MonotonicTime = MonotonicTime.distant_future(),
  presenters: List<Presenter>,  // in this round's speaking order
  round_number: Int,
  round: Round,
  outcome: Outcome? = none,  // once this round's weather has moved
}
  claim 1 <= @presenters.size <= Color.all.size and @round.all_cards().size == @presenters.size
  // The results are for the cards that were locked in.
  claim @outcome?.weather == @round.moved_weather()
  claim if @outcome is some(outcome) { outcome.cards == @round.all_cards() }
  // Each presenter is judged by their own view of this round's map, before its storms moved.
  claim if @outcome is some(outcome) {
    has_odds_of(outcome, @round.whole_sky(), @presenters.map(presenter => presenter.jacket))
  }
  claim every method {
    is_same_round(old self, self) or is_next_round(old self, self)
  }
  // Nobody can buy time: the clock restarts only when the contest has moved on. The three helpers
  // are each part of a step, and their callers answer for the whole of it.
  claim every method except [restart_clock, call_speaker, open_round] {
    @time_limit == old @time_limit and (@deadline == old @deadline or has_moved_on(old self, self))
  }
  // The four exceptions claim the same, each for its own cause.
  claim every pub method except [announce, lock, leave, enforce_deadline] {
    speaks_for_nobody(old self, self, :other)
  }
  claim every pub method {
    if computers_play_fair(old self) { computers_play_fair(self) }
  }

pub fn Contest.start(
  edit mail: Mail,
  members: [Member],
  seed: Seed,
  time_limit: Duration,
) -> Contest {
  require 1 <= members.size <= Color.all.size
  claim result.seed == seed and result.time_limit == time_limit
  claim seed.gives(1, members.size, result.round.whole_sky())
  claim result.round_number == 1
    and result.outcome is none
    and result.presenters.size == members.size
  claim opens_fairly(result) and computers_play_fair(result)
  claim every i, presenter in result.presenters {
    presenter.name == members[i].name()
      and presenter.style == members[i].style()
      and presenter.is_present
      and presenter.jacket == Color.all[i]
      and presenter.total.name == presenter.name
      and presenter.total.points == 0
  }

  presenters = List.filled_by(members.size, i => {
    name = members[i].name()
    Presenter { name, style: members[i].style(), jacket: Color.all[i], total: Standing { name } }
  })

  round = seed.deal(1, members.size)
  var contest = Contest { seed, time_limit, presenters, round_number: 1, round }
  contest.open_round(edit mail)
  contest
}

pub fn Contest.is_over(self) -> Bool { @outcome is not none and @round_number == @presenters.size }

pub fn Contest.announce(edit self, edit mail: Mail, name: Str, forecast: Forecast) {
  // It's accepted in their own turn and at no other time, and goes on their own card.
  claim succeeds == ((old @round).speaker() == (old self).place_of(name))
  claim if succeeds { @round.all_cards()[@place_of(name)].announced == forecast }
  claim speaks_for_nobody(old self, self, :spoke(@place_of(name)))
  claim if fails { identical(self, old self) and identical(mail, old mail) }

  place = @place_of(name)
  if not @round.announce(place, forecast) { fail refusal("Not now. {@prompt(place)}") }
  @tell_announcement(edit mail, place, forecast)
  @call_speaker(edit mail)
}

// Locks in a revision, or with none the announced forecast. The others aren't told which.
pub fn Contest.lock(edit self, edit mail: Mail, name: Str, revision: Forecast?) {
  // It's accepted once, after the last announcement, and goes on their own card.
  spec own = (old self).place_of(name)
  spec given = revision else (old @round).all_cards()[own].announced
  claim succeeds == ((old @round).may_revise(own) and given is not none)
  claim if succeeds {
    @round.all_cards()[own].is_locked and @round.all_cards()[own].final == given
  }

  claim speaks_for_nobody(old self, self, :locked_in(own))
  claim if fails { identical(self, old self) and identical(mail, old mail) }

  // Unless it moves the weather, the others are told only that it happened.
  claim before Mail.tell(_, to, text) {
    to == name or text == "{name} has locked in." or Round.move_weather returned some(_)
  }

  place = @place_of(name)
  if not @round.may_revise(place) { fail refusal("Not now. {@prompt(place)}") }
  final = (revision else @round.announcements()[place])
    else fail refusal("You announced nothing to keep. {@prompt(place)}")

  @lock_card(place, revision)
  @tell_locked(edit mail, place, final)
  @finish_round_if_locked(edit mail)
}

// This presenter has finished reading the results.
pub fn Contest.get_ready(edit self, edit mail: Mail, name: Str) {
  claim succeeds
    == (old @outcome is not none and not (old @presenters)[(old self).place_of(name)].is_ready)
  claim if fails { identical(self, old self) and identical(mail, old mail) }

  place = @place_of(name)
  if @outcome is none or @presenters[place].is_ready { fail refusal("Not now. {@prompt(place)}") }
  @presenters[place].is_ready = true
  @tell_all(edit mail, "{name} is ready.")
  @next_round_if_ready(edit mail)
}

pub fn Contest.look(self, edit mail: Mail, name: Str) {
  claim before Sky.seen_by(_, jacket) { jacket == @presenters[@place_of(name)].jacket }
  claim before Mail.tell(_, to, _) { to == name }

  place = @place_of(name)
  page = if @outcome is some(outcome) {
    @results_page(place, outcome)
  } else {
    "{@map_page(place)}\n\n{announcements_table(@presenters, @round.announcements())}"
  }

  mail.tell(name, "{page}\n\n{@prompt(place)}")
}

// It goes by the map that they studied, even once the storms have moved.
pub fn Contest.why(self, edit mail: Mail, name: Str, town: Town?) {
  claim before Sky.seen_by(_, jacket) { jacket == @presenters[@place_of(name)].jacket }
  claim before Mail.tell(_, to, _) { to == name }

  view = @round.view(@presenters[@place_of(name)].jacket)
  mail.tell(name, working.explain(view, town))
}

// The contest goes on without them.
pub fn Contest.leave(edit self, edit mail: Mail, name: Str) {
  claim speaks_for_nobody(old self, self, :left((old self).place_of(name)))

  place = @place_of(name)
  @presenters[place].is_present = false
  @tell_all(edit mail, "{name} has left.")
  if @round.speaker() == place {
    @call_speaker(edit mail)
  } else if @outcome is none {
    @finish_round_if_locked(edit mail)
  } else {
    @next_round_if_ready(edit mail)
  }
}

pub fn Contest.is_overdue(self) -> Bool { Clock.monotonic() >= @deadline }

// The people whose announcement, revision or `next` this step is waiting for, in speaking order.
pub fn Contest.awaited(self) -> List<Text> {
  claim every name: Text {
    result.has(name) == any place, presenter in @presenters {
      presenter.name == name and is_person_here(presenter) and has_move(self, place)
    }
  }

  var names = List<Text>()
  for place, presenter in @presenters {
    is_due = @round.speaker() == place
      or @round.may_revise(place)
      or (@outcome is not none and not presenter.is_ready)
    if is_due and presenter.is_connected() { names.push(presenter.name) }
  }

  names
}

// If the time is up, goes on without whoever is being waited for.
pub fn Contest.enforce_deadline(edit self, edit mail: Mail) {
  claim any Clock.monotonic() returned now {
    if now >= old @deadline { has_moved_on(old self, self) } else { identical(self, old self) }
  }

  claim speaks_for_nobody(old self, self, :time_ran_out)

  if not @is_overdue() { return }
  @tell_all(edit mail, "Time's up.")
  if @round.speaker() is some(speaker) {
    @pass_turn(edit mail, speaker)
    @call_speaker(edit mail)
  } else if @outcome is none {
    for place in 0..@presenters.size {
      invariant keeps_its_word(old @round, @round) and @round.speaker() is none
      invariant every done in 0..place { @round.all_cards()[done].is_locked }
      invariant speaks_for_nobody(old self, self, :time_ran_out)
      invariant if computers_play_fair(old self) { no_computer_cheats(self) }

      @let_announcement_stand(place)
    }

    @finish_round_if_locked(edit mail)
  } else {
    @next_round(edit mail)
  }
}

fn Contest.restart_clock(edit self) { @deadline = Clock.monotonic() + @time_limit }

fn Contest.open_round(edit self, edit mail: Mail) {
  proved require @round.turns() == 0
  proved require @outcome is none and every presenter in @presenters { not presenter.is_ready }
  claim opens_fairly(self) and computers_play_fair(self) and @presenters == old @presenters

  order = @speaking_order()
  for place in 0..@presenters.size { @show_map(edit mail, place, order) }
  @call_speaker(edit mail)
}

// Gives the turn to the next person who's still here, or opens the revisions. The computers make
// their moves on the way.
fn Contest.call_speaker(edit self, edit mail: Mail) {
  claim if @round.speaker() is some(place) { is_person_here(@presenters[place]) }
  claim computers_have_moved(self)
  claim if no_computer_cheats(old self) { no_computer_cheats(self) }
  claim speaks_for_nobody(old self, self, :other)
  claim every place, card in @round.all_cards() {
    if @presenters[place].style is none {
      card.is_locked == (old @round).all_cards()[place].is_locked
    }
  }

  while @round.speaker() is some(place) and not @presenters[place].is_connected() {
    invariant speaks_for_nobody(old self, self, :other) and keeps_its_word(old @round, @round)
    invariant if no_computer_cheats(old self) { no_computer_cheats(self) }

    if @presenters[place].style is some(style) {
      @tell_all(edit mail, @on_air(place))
      @announce_for_computer(edit mail, place, style)
    } else {
      @pass_turn(edit mail, place)
    }
  }

  @restart_clock()
  if @round.speaker() is none {
    @tell_all(edit mail, "\n{announcements_table(@presenters, @round.announcements())}\n")
  }

  @tell_each(edit mail, place => @prompt(place))
  if @round.speaker() is none { @lock_in_computers(edit mail) }
}

fn Contest.announce_for_computer(edit self, edit mail: Mail, place: Size, style: Style) {
  proved require place < @presenters.size and @presenters[place].style == style
  claim if no_computer_cheats(old self) { no_computer_cheats(self) }

  // All that anyone is told of its map is its announcement.
  claim before Mail.tell(_, _, text) {
    last Style.announcement returned said
      and text == "{(old @presenters)[place].label()} says: {board.sentence(said)}."
  }

  forecast = style.announcement(@own_odds(place))
  if not @round.announce(place, forecast) { panic("a computer speaks only in its turn") }
  @tell_announcement(edit mail, place, forecast)
}

// The weather can't be due yet, since no person has had the chance to revise.
fn Contest.lock_in_computers(edit self, edit mail: Mail) {
  proved require @round.speaker() is none
  claim computers_have_moved(self) and speaks_for_nobody(old self, self, :other)
  claim if no_computer_cheats(old self) { no_computer_cheats(self) }
  claim every place, presenter in @presenters {
    if presenter.style is none { @round.all_cards()[place] == (old @round).all_cards()[place] }
  }

  // Nobody is told a computer's final forecast, or anything else about its map.
  claim before Mail.tell(_, _, text) {
    any presenter in old @presenters { text == "{presenter.name} has locked in." }
  }

  for place in 0..@presenters.size {
    invariant keeps_its_word(old @round, @round) and @round.speaker() is none
    invariant if no_computer_cheats(old self) { no_computer_cheats(self) }
    invariant every other, presenter in @presenters {
      if presenter.style is none {
        @round.all_cards()[other] == (old @round).all_cards()[other]
      } else {
        other >= place or @round.all_cards()[other].is_locked
      }
    }

    style = @presenters[place].style else continue
    final = style.final(@own_odds(place), @round.announcements())
    @lock_card(place, final)
    @tell_locked(edit mail, place, final)
  }
}

fn Contest.own_odds(self, place: Size) -> Forecast { @round.view(@presenters[place].jacket).odds() }

fn Contest.pass_turn(edit self, edit mail: Mail, speaker: Size) {
  if not @round.announce(speaker, none) { panic("only the speaker's turn is passed") }
  @tell_all(edit mail, "Dead air: {@presenters[speaker].name} gives no forecast.")
}

fn Contest.lock_card(edit self, place: Size, revision: Forecast?) {
  if not @round.lock(place, revision) { panic("only an open card is locked") }
}

fn Contest.let_announcement_stand(edit self, place: Size) {
  if @round.may_revise(place) { @lock_card(place, none) }
}

// Nobody waits for a presenter who has left.
fn Contest.finish_round_if_locked(edit self, edit mail: Mail) {
  claim is_same_round(old self, self) and speaks_for_nobody(old self, self, :other)
  claim @time_limit == old @time_limit
    and (@deadline == old @deadline or has_moved_on(old self, self))
  claim if no_computer_cheats(old self) and computers_have_moved(old self) {
    no_computer_cheats(self) and computers_have_moved(self)
  }

  claim @round.turns() == (old @round).turns()
  claim every place, presenter in @presenters {
    presenter.is_ready == (old @presenters)[place].is_ready
  }

  // Once everyone who's still here has locked in, nobody else is waited for.
  claim if (old @round).speaker() is none and every place, presenter in old @presenters {
    not presenter.is_present or (old @round).all_cards()[place].is_locked
  } {
    @outcome is not none
  }

  // The dice are drawn afresh, so knowing the map's seed doesn't tell anyone the weather.
  claim before Round.move_weather(_, dice, _) {
    last Random.bytes(8) returned drawn and identical(dice, random.new(drawn.load_le64(0)))
  }

  for place in 0..@presenters.size {
    invariant keeps_its_word(old @round, @round) and @round.turns() == (old @round).turns()
    invariant speaks_for_nobody(old self, self, :other)
    invariant if @round.speaker() is none {
      every done in 0..place {
        @presenters[done].is_present or @round.all_cards()[done].is_locked
      }
    }

    if not @presenters[place].is_present { @let_announcement_stand(place) }
  }

  var dice = random.new(Random.bytes(8).load_le64(0))
  jackets = @presenters.map(presenter => presenter.jacket)
  outcome = @round.move_weather(edit dice, jackets) else return
  @outcome = outcome
  for place, standing in @round_standings(outcome) { @presenters[place].total.add(standing) }

  @restart_clock()
  for place in 0..@presenters.size { @show_results(edit mail, place, outcome) }

  if @is_over() {
    @tell_all(edit mail, standings.final_page(@presenters.map(presenter => presenter.total)))
  } else {
    @tell_each(edit mail, place => @prompt(place))
  }
}

fn Contest.next_round_if_ready(edit self, edit mail: Mail) {
  proved require @outcome is not none

  if @presenters.all(presenter => presenter.is_ready or not presenter.is_connected()) {
    @next_round(edit mail)
  }
}

fn Contest.next_round(edit self, edit mail: Mail) {
  proved require @outcome is not none
  claim is_next_round(old self, self) and computers_play_fair(self)
  claim speaks_for_nobody(old self, self, :other)

  for edit presenter in @presenters { presenter.is_ready = false }
  opener = @presenters.remove(0)
  @presenters.push(opener)
  @round_number += 1
  @round = @seed.deal(@round_number, @presenters.size)
  @outcome = none
  @open_round(edit mail)
}

fn Contest.round_standings(self, outcome: Outcome) -> List<Standing> {
  List.filled_by(@presenters.size, place => {
    standings.of_round(@presenters[place].name, place, outcome)
  })
}

fn Contest.place_of(self, name: Str) -> Size {
  claim result < @presenters.size and @presenters[result].name == name

  @presenters.find_where(presenter => presenter.name == name)
    else panic("everyone in a studio is in its contest")
}
