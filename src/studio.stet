// A studio is where presenters gather, and holds one contest at a time.
import ./command { Action, refusal }
import ./contest { Contest }
import ./mail { Mail }
import ./member { Member }
import ./seed { Seed }

const min_presenters = 3
const max_presenters = 6

// What whoever runs the server has chosen.
pub data Settings { seed: Seed?, time_limit: Duration }

pub type Studio {
  settings: Settings,
  names: List<Text> = [],  // who is connected, in order of arrival
  contest: Contest? = none,
}
  claim @names.size <= max_presenters

pub fn Studio.new(settings: Settings) -> Studio { Studio { settings } }

pub fn Studio.is_empty(self) -> Bool { @names.is_empty() }

pub fn Studio.join(edit self, edit mail: Mail, name: Str) {
  if @contest is not none {
    fail refusal("That studio is on air. Pick another with 'join NAME STUDIO'.")
  }

  if @names.has(name) {
    fail refusal("Someone in that studio already has that name.")
  }

  if @names.size >= max_presenters {
    fail refusal("That studio is full. Pick another with 'join NAME STUDIO'.")
  }

  @names.push(name)
  mail.tell_each(@names, "{name} walks in. {@roll_call()}")
}

pub fn Studio.leave(edit self, edit mail: Mail, name: Str) {
  @names.retain(other => other != name)
  if edit @contest is some(contest) {
    contest.leave(edit mail, name)
    @clear_finished_contest(edit mail)
  } else {
    mail.tell_each(@names, "{name} has left. {@roll_call()}")
  }
}

pub fn Studio.act(edit self, edit mail: Mail, name: Str, action: Action) {
  edit contest = @contest else return @act_off_air(edit mail, name, action)
  match action {
    :start => fail refusal("The contest has already started.")
    :look => contest.look(edit mail, name)
    :forecast(forecast) => contest.announce(edit mail, name, forecast)
    :revise(forecast) => contest.lock(edit mail, name, forecast)
    :keep => contest.lock(edit mail, name, none)
    :next => contest.get_ready(edit mail, name)
  }

  @clear_finished_contest(edit mail)
}

pub fn Studio.is_overdue(self) -> Bool { @contest is some(contest) and contest.is_overdue() }

pub fn Studio.enforce_deadline(edit self, edit mail: Mail) {
  edit contest = @contest else return
  contest.enforce_deadline(edit mail)
  @clear_finished_contest(edit mail)
}

fn Studio.act_off_air(edit self, edit mail: Mail, name: Str, action: Action) {
  if action is :look { return mail.tell(name, @roll_call()) }
  if action is not :start { fail refusal("There's no contest on. {@next_step()}") }
  if @names.size < min_presenters { fail refusal(@next_step()) }

  seed = @settings.seed else Seed.random()
  mail.tell_each(@names, "{name} starts the contest.")
  @contest = Contest.start(
    edit mail,
    @names.map(each_name => Member.person(each_name)),
    seed,
    @settings.time_limit,
  )
}

fn Studio.clear_finished_contest(edit self, edit mail: Mail) {
  if @contest is some(contest) and contest.is_over() {
    @contest = none
    mail.tell_each(@names, "\n{@roll_call()}")
  }
}

fn Studio.roll_call(self) -> Text { "In the studio: {@names.join(", ")}.\n{@next_step()}" }

fn Studio.next_step(self) -> Text {
  missing = min_presenters - @names.size
  if missing <= 0 { return "Anyone can type 'start' to begin." }
  "Waiting for {missing.with_noun("more presenter", "more presenters")}."
}
