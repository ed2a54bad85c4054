// A studio is where presenters gather, and holds one contest at a time.
import ./command { Action, refusal }
import ./computer { Style }
import ./contest { Contest }
import ./goodbye
import ./mail { Mail }
import ./member { Member }
import ./pace { Pace }
import ./seed { Seed }

const min_presenters = 3
const max_presenters = 6
const max_misses = 3  // Whoever misses this many steps in a row loses their seat.

// What whoever runs the server has chosen.
pub data Settings { seed: Seed?, time_limit: Duration }

pub type Studio {
  settings: Settings,
  members: List<Member> = [],  // the computers and whoever is connected, in order of arrival
  pace: Pace = Pace(),
  contest: Contest? = none,
  // How many steps each person has missed since their last move. A leaver's count stays, but no
  // namesake can be charged with it: nobody joins during a contest, and the next one clears it.
  misses: Map<Text, Int> = Map(),
  last_contest: FinishedContest? = none,  // until the next one starts
}
  claim @members.size <= max_presenters
  // Nothing that anyone sends costs another person their seat, or counts as their miss.
  claim every pub method except [leave, enforce_deadline] {
    every member in old @members { member is :computer(_, _) or @members.has(member) }
  }
  claim every pub method except [act, enforce_deadline] { @misses == old @misses }
  // A newcomer's name is no member's, so they can't be shown the last contest's maps.
  claim if @last_contest is some(last) {
    every name in last.people { @members.has(:person(name)) }
  }

// Its people may still ask `why`. They're those who played to the end, and haven't left since.
data FinishedContest { contest: Contest, people: List<Text> }

spec fn missed_steps(studio: Studio, name: Str) -> Int { studio.misses.get(name) else 0 }

pub fn Studio.new(settings: Settings) -> Studio { Studio { settings } }

// Computers don't keep a studio open.
pub fn Studio.is_empty(self) -> Bool { @people().is_empty() }

pub fn Studio.flood_delay(self) -> Duration { @pace.delay(Clock.monotonic()) }

pub fn Studio.join(edit self, edit mail: Mail, name: Str) {
  if @contest is not none {
    fail refusal("That studio is on air. Pick another with 'join NAME STUDIO'.")
  }

  if @members.has(:person(name)) {
    fail refusal("Someone in that studio already has that name.")
  }

  // People come first, so the computer that arrived last gives up its seat.
  if @members.size >= max_presenters {
    leaver = @members.last_where(member => member is :computer(_, _))
      else fail refusal("That studio is full. Pick another with 'join NAME STUDIO'.")

    @walk_out(edit mail, leaver)
  }

  @walk_in(edit mail, :person(name))
}

pub fn Studio.leave(edit self, edit mail: Mail, name: Str) {
  claim every member in old @members { @members.has(member) == (member != :person(name)) }

  if edit @contest is some(contest) {
    contest.leave(edit mail, name)
    @unseat(:person(name))
    @go_off_air_if_over(edit mail)
  } else {
    @walk_out(edit mail, :person(name))
  }
}

pub fn Studio.act(edit self, edit mail: Mail, name: Str, action: Action) {
  // A count is cleared by that person's own accepted move, or by a new contest, and nothing else.
  spec is_move = action is :forecast(_) | :revise(_) | :keep | :next
  claim every person: Text {
    if succeeds and (action is :start or (is_move and person == name)) {
      missed_steps(self, person) == 0
    } else {
      missed_steps(self, person) == missed_steps(old self, person)
    }
  }

  // During a contest or after it, nobody is given the answer for another's jacket.
  claim before Contest.why(_, _, asker, _) { asker == name }

  edit contest = @contest else return @act_off_air(edit mail, name, action)
  match action {
    :invite(_) | :dismiss(_) => fail refusal("Computers come and go only between contests.")
    :start => fail refusal("The contest has already started.")
    :look => contest.look(edit mail, name)
    :why(town) => contest.why(edit mail, name, town)
    :forecast(forecast) => contest.announce(edit mail, name, forecast)
    :revise(forecast) => contest.lock(edit mail, name, forecast)
    :keep => contest.lock(edit mail, name, none)
    :next => contest.get_ready(edit mail, name)
  }

  if action is :forecast(_) | :revise(_) | :keep | :next { @misses.swap_remove(name) }
  @go_off_air_if_over(edit mail)
}

pub fn Studio.is_overdue(self) -> Bool { @contest is some(contest) and contest.is_overdue() }

// Returns the people who lost their seats by it.
pub fn Studio.enforce_deadline(edit self, edit mail: Mail) -> List<Text> {
  // Once the time is up, those who were being waited for have missed a step, and only they have.
  spec owing = (old @contest).map(contest => contest.awaited()) else []
  claim every name: Text {
    missed_steps(self, name) - missed_steps(old self, name)
      == if Contest.is_overdue returned true { owing.count(other => other == name) } else { 0 }
  }

  // A seat is lost at the third miss, and at no other time.
  claim every name: Text {
    result.has(name)
      == (missed_steps(self, name) > missed_steps(old self, name) and missed_steps(self, name) >= 3)
  }

  claim every member in old @members {
    @members.has(member) != (member is :person(name) and result.has(name))
  }

  late = @end_overdue_step(edit mail)
  @count_misses(late)
  @give_last_warnings(edit mail, late)
  quiet = late.filter(name => @misses[name] >= max_misses)
  @send_away(edit mail, quiet)
  quiet
}

// Returns the people that the step was still waiting for, or nobody if no step's time is up.
fn Studio.end_overdue_step(edit self, edit mail: Mail) -> List<Text> {
  edit contest = @contest else return []
  if not contest.is_overdue() { return [] }
  late = contest.awaited()
  contest.enforce_deadline(edit mail)
  @go_off_air_if_over(edit mail)
  late
}

fn Studio.count_misses(edit self, late: [Text]) {
  claim every name: Text {
    missed_steps(self, name) == missed_steps(old self, name) + late.count(other => other == name)
  }

  for at, person in late {
    invariant every name: Text {
      missed_steps(self, name)
        == missed_steps(old self, name) + late[..at].count(other => other == name)
    }

    @misses.get_or_insert(person, 0) += 1
  }
}

// Once the contest is over, there's no step left to miss.
fn Studio.give_last_warnings(self, edit mail: Mail, late: [Text]) {
  if @contest is none { return }
  warned = late.filter(name => @misses[name] == max_misses - 1)
  mail.tell_all(warned, "Miss one more step and you'll lose your seat.")
}

// The goodbye is the last that they're told, so they don't hear each other leave.
fn Studio.send_away(edit self, edit mail: Mail, names: [Text]) {
  claim every member in old @members {
    @members.has(member) != (member is :person(name) and names.has(name))
  }

  mail.tell_all(names, goodbye.too_quiet)
  var afterwards = Mail {}
  for at, name in names {
    invariant every member in old @members {
      @members.has(member) != (member is :person(gone) and names[..at].has(gone))
    }

    @leave(edit afterwards, name)
  }

  mail.letters.extend(afterwards.letters.filter(letter => not names.has(letter.to)))
}

fn Studio.act_off_air(edit self, edit mail: Mail, name: Str, action: Action) {
  match action {
    :invite(style) => @invite(edit mail, style)
    :dismiss(computer_name) => @dismiss(edit mail, computer_name)
    :start => @start_contest(edit mail, name)
    :look => mail.tell(name, @roll_call())
    :why(town) if @last_contest is some(last) and last.people.has(name) =>
      last.contest.why(edit mail, name, town)
    :why(_) | :forecast(_) | :revise(_) | :keep | :next =>
      fail refusal("There's no contest on. {@next_step()}")
  }
}

fn Studio.invite(edit self, edit mail: Mail, style: Style) {
  if @members.size >= max_presenters { fail refusal("The studio is full.") }

  var number = 1
  while @members.any(member => member is :computer(_, taken) and taken == number) { number += 1 }
  @walk_in(edit mail, :computer(style, number))
}

fn Studio.dismiss(edit self, edit mail: Mail, name: Str) {
  leaver = @members.first_where(member => member is :computer(_, _) and member.name() == name)
    else fail refusal("No computer presenter in this studio has that name.")

  @walk_out(edit mail, leaver)
}

// This and `walk_out` are the comings and goings between contests, which count toward the pace.
fn Studio.walk_in(edit self, edit mail: Mail, member: Member) {
  proved require @members.size < max_presenters

  @members.push(member)
  @pace.count_one(Clock.monotonic())
  mail.tell_all(@people(), "{member.name()} walks in. {@roll_call()}")
}

fn Studio.walk_out(edit self, edit mail: Mail, member: Member) {
  @unseat(member)
  @pace.count_one(Clock.monotonic())
  mail.tell_all(@people(), "{member.name()} has left. {@roll_call()}")
}

// The right to the last contest's `why` goes with the seat, or a namesake who joined would get it.
fn Studio.unseat(edit self, member: Member) {
  @members.retain(other => other != member)
  if member is :person(name) and edit @last_contest is some(last) {
    last.people.retain(person => person != name)
  }
}

fn Studio.start_contest(edit self, edit mail: Mail, name: Str) {
  if @members.size < min_presenters { fail refusal(@next_step()) }

  seed = @settings.seed else Seed.random()
  mail.tell_all(@people(), "{name} starts the contest.")
  @contest = Contest.start(edit mail, @members, seed, @settings.time_limit)
  @misses.clear()
  @last_contest = none
}

fn Studio.go_off_air_if_over(edit self, edit mail: Mail) {
  if @contest is some(contest) and contest.is_over() {
    @last_contest = FinishedContest { contest, people: @people() }
    @contest = none
    mail.tell_all(@people(), "\n{@roll_call()}")
  }
}

fn Studio.people(self) -> List<Text> {
  @members.filter(member => member is :person(_)).map(member => member.name())
}

// Every coming and going is told with this, so the interval in pace.stet depends on its length.
fn Studio.roll_call(self) -> Text {
  "In the studio: {@members.map(member => member.name()).join(", ")}.\n{@next_step()}"
}

fn Studio.next_step(self) -> Text {
  missing = min_presenters - @members.size
  if missing <= 0 { return "Anyone can type 'start' to begin." }
  awaited = missing.with_noun("more presenter", "more presenters")
  "Waiting for {awaited}. Type 'invite' to add a computer presenter."
}
