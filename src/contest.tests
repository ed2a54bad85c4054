const cast: List<Text> = ["ann", "bob", "cy"]
const people = cast.map(name => Member.person(name))

// All that this presenter has been sent.
fn Mail.text_for(self, name: Str) -> Text {
  @letters.filter(letter => letter.to == name).map(letter => letter.text).join("")
}

// What bob and cy see, up to the moment when the last of them locks in.
fn seen_beside(revision: Forecast?) -> Text {
  var mail = Mail {}
  var contest = Contest.start(edit mail, people, Seed(7), 1m)
  for name in cast { contest.announce(edit mail, name, [50, 50, 50, 50]) }
  contest.lock(edit mail, "ann", revision)
  contest.look(edit mail, "bob")
  contest.lock(edit mail, "bob", none)
  for name in cast { contest.look(edit mail, name) }
  mail.text_for("bob") + mail.text_for("cy")
}

test "the others can't tell what a revision says, or that there was one" (revision: Forecast) {
  expect seen_beside(revision) == seen_beside(none)
}

test "a presenter is paid for their own forecasts, by the weather that's shown" (
  announced: [Forecast; 3],
  final: [Forecast; 3],
) {
  var mail = Mail {}
  var contest = Contest.start(edit mail, people, Seed(7), 1m)
  for i, name in cast { contest.announce(edit mail, name, announced[i]) }
  for i, name in reverse cast { contest.lock(edit mail, name, final[i]) }

  lines = mail.text_for("ann").lines()
  shown = (lines.first_where(line => line.starts_with("The weather")) else "").words().list()
  for i, name in cast {
    var points = 0
    for town in 0..4 {
      truth = if shown[2 + town] == "RAIN" { 100 } else { 0 }
      points += 40_000 - (announced[i][town] - truth).pow(2) - 3 * (final[i][town] - truth).pow(2)
    }

    row = lines.last_where(line => line.starts_with("{name} (")) else ""
    expect row.words().list()[6..] == [points.with_commas()[..], points.with_commas()[..]]
  }
}

// Everyone says 50% and keeps it.
fn Contest.play_round(edit self, edit mail: Mail) {
  order = @presenters.map(presenter => presenter.name)
  for name in order { @announce(edit mail, name, [50, 50, 50, 50]) }
  for name in order { @lock(edit mail, name, none) }
}

test "each round has a map of its own" (seed: u64) {
  var mail = Mail {}
  var contest = Contest.start(edit mail, people, Seed(seed), 1m)
  for _ in 0..2 {
    contest.play_round(edit mail)
    for name in cast { contest.get_ready(edit mail, name) }
  }

  for i, name in cast {
    maps = [1, 2, 3].map(n => chart.before(Sky(seed, n, Color.all[..3]).seen_by(Color.all[i])))
    expect Set.of(maps).size == 3
    for at, map in maps {
      expect mail.text_for(name).contains("ROUND {at + 1} OF 3 ===\n{map}\n")
    }
  }
}

// Eight storms can end up in millions of ways, so two fair moves are all but never the same.
test "contests with the same seed and the same forecasts have different weather" {
  weathers = List.filled_by(5, _ => {
    var mail = Mail {}
    var contest = Contest.start(edit mail, people, Seed(7), 1m)
    contest.play_round(edit mail)
    contest.outcome?.weather
  })

  expect weathers.all(weather => weathers.count(other => other == weather) == 1)
}

const ann_between_computers: List<Member> = [
  :computer(:careful, 1),
  :person("ann"),
  :computer(:sunny, 2),
]

// With seed 7, red's own odds are 47 0 27 79, and blue's are 81 0 53 53.
test "a person is sent just what they would be if people had made the computers' moves" {
  var mail = Mail {}
  var contest = Contest.start(edit mail, ann_between_computers, Seed(7), 1m)
  contest.announce(edit mail, "ann", [100, 1, 0, 80])

  stand_ins = ann_between_computers.map(member => Member.person(member.name()))
  var acted_mail = Mail {}
  var acted = Contest.start(edit acted_mail, stand_ins, Seed(7), 1m)
  acted.announce(edit acted_mail, "careful-1", [47, 0, 27, 79])
  acted.announce(edit acted_mail, "ann", [100, 1, 0, 80])
  acted.announce(edit acted_mail, "sunny-2", [40, 0, 26, 26])
  acted.lock(edit acted_mail, "careful-1", [73, 0, 27, 79])
  acted.lock(edit acted_mail, "sunny-2", none)

  expect mail.letters == acted_mail.letters.filter(letter => letter.to == "ann")
  expect contest.round == acted.round
}

test "the results stay up until the people are ready, and no computer is said to be" {
  var mail = Mail {}, later = Mail {}
  var contest = Contest.start(edit mail, ann_between_computers, Seed(7), 1m)
  contest.announce(edit mail, "ann", [50, 50, 50, 50])
  contest.lock(edit mail, "ann", none)
  expect mail.text_for("ann").ends_with("Type 'next' when you're ready for round 2. [60s]\n")

  contest.get_ready(edit later, "ann")
  expect later.text_for("ann").starts_with("ann is ready.\n\n=== ROUND 2 OF 3 ===")
}
