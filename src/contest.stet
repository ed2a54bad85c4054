// Runs a contest: it takes the presenters' moves to the round, and tells them what happens.
import ./board
import ./chart
import ./command { refusal }
import ./mail { Mail }
import ./round { Round }
import ./scoring { Forecast }
import ./sky { Color, Sky }

data Presenter { name: Text, jacket: Color, is_present: Bool = true }

fn Presenter.label(self) -> Text { "{@name} ({@jacket.name})" }

pub type Contest {
  presenters: List<Presenter>,  // in this round's speaking order
  round_number: Int,
  round: Round,
}

pub fn Contest.start(edit mail: Mail, names: [Text], seed: u64) -> Contest {
  require 1 <= names.size <= Color.all.size

  presenters = List.filled_by(names.size, i => Presenter { name: names[i], jacket: Color.all[i] })
  var contest = Contest { presenters, round_number: 1, round: new_round(seed, 1, names.size) }
  contest.open_round(edit mail)
  contest
}

fn new_round(seed: u64, number: Int, presenter_count: Size) -> Round {
  Round(Sky(seed, number, Color.all[..presenter_count]), presenter_count)
}

pub fn Contest.announce(edit self, edit mail: Mail, name: Str, forecast: Forecast) {
  place = @place_of(name)
  if not @round.announce(place, forecast) { fail refusal("Not now. {@prompt(place)}") }
  @tell_all(edit mail, "{@presenters[place].label()} says: {board.sentence(forecast)}.")
  @call_speaker(edit mail)
}

pub fn Contest.look(self, edit mail: Mail, name: Str) {
  place = @place_of(name)
  mail.tell(name, "{@map_page(place)}\n\n{@announcements()}\n{@prompt(place)}")
}

// The contest goes on without them.
pub fn Contest.leave(edit self, edit mail: Mail, name: Str) {
  place = @place_of(name)
  @presenters[place].is_present = false
  @tell_all(edit mail, "{name} has left.")
  if @round.speaker() == place { @call_speaker(edit mail) }
}

fn Contest.open_round(edit self, edit mail: Mail) {
  order = @presenters.map(presenter => presenter.label()).join(", ")
  @tell_each(edit mail, place => "\n{@map_page(place)}\nSpeaking order: {order}.\n")
  @call_speaker(edit mail)
}

// Gives the turn to the next presenter who's still here.
fn Contest.call_speaker(edit self, edit mail: Mail) {
  while @round.speaker() is some(place) and not @presenters[place].is_present {
    @pass_turn(edit mail, place)
  }

  if @round.speaker() is none { @tell_all(edit mail, "\n{@announcements()}\n") }
  @tell_each(edit mail, place => @prompt(place))
}

fn Contest.pass_turn(edit self, edit mail: Mail, speaker: Size) {
  if not @round.announce(speaker, none) { panic("only the speaker's turn is passed") }
  @tell_all(edit mail, "Dead air: {@presenters[speaker].name} gives no forecast.")
}

// What this presenter can do now, or what they're waiting for.
fn Contest.prompt(self, place: Size) -> Text {
  speaker = @round.speaker() else return "All of the forecasts are in."
  if speaker != place { return "{@presenters[speaker].name} is on air." }
  "YOUR TURN. Type 'forecast A C D E', with each town's chance of rain (0-100)."
}

fn Contest.map_page(self, place: Size) -> Text {
  view = @round.view(@presenters[place].jacket)
  "=== ROUND {@round_number} OF {@presenters.size} ===\n{chart.before(view)}"
}

fn Contest.announcements(self) -> Text {
  var text = board.row("Announced", board.towns())
  for place, forecast in @round.announcements() {
    text.add("\n{board.row(@presenters[place].label(), board.percents(forecast))}")
  }

  text
}

fn Contest.place_of(self, name: Str) -> Size {
  @presenters.find_where(presenter => presenter.name == name)
    else panic("everyone in a studio is in its contest")
}

fn Contest.tell_all(self, edit mail: Mail, text: Str) { @tell_each(edit mail, _ => text) }

fn Contest.tell_each(self, edit mail: Mail, text_for: fn(Size) -> Text) {
  for place, presenter in @presenters {
    if presenter.is_present { mail.tell(presenter.name, text_for(place)) }
  }
}
