const cast: List<Text> = ["ann", "bob", "cat"]

// All that this presenter has been sent.
fn Mail.text_for(self, name: Str) -> Text {
  @letters.filter(letter => letter.to == name).map(letter => letter.text).join("")
}

// What bob and cat see, up to the moment when the last of them locks in.
fn seen_beside(revision: Forecast?) -> Text {
  var mail = Mail {}
  var contest = Contest.start(edit mail, cast, Seed(7), 1m)
  for name in cast { contest.announce(edit mail, name, [50, 50, 50, 50]) }
  contest.lock(edit mail, "ann", revision)
  contest.look(edit mail, "bob")
  contest.lock(edit mail, "bob", none)
  for name in cast { contest.look(edit mail, name) }
  mail.text_for("bob") + mail.text_for("cat")
}

test "the others can't tell what a revision says, or that there was one" (revision: Forecast) {
  expect seen_beside(revision) == seen_beside(none)
}

test "a presenter is paid for their own forecasts, by the weather that's shown" (
  announced: [Forecast; 3],
  final: [Forecast; 3],
) {
  var mail = Mail {}
  var contest = Contest.start(edit mail, cast, Seed(7), 1m)
  for i, name in cast { contest.announce(edit mail, name, announced[i]) }
  for i, name in reverse cast { contest.lock(edit mail, name, final[i]) }

  lines = mail.text_for("ann").lines()
  shown = (lines.first_where(line => line.starts_with("The weather")) else "").words().list()
  for i, name in cast {
    var points = 0
    for town in 0..4 {
      truth = if shown[2 + town] == "RAIN" { 100 } else { 0 }
      points += 40_000 - (announced[i][town] - truth).pow(2) - 3 * (final[i][town] - truth).pow(2)
    }

    row = lines.last_where(line => line.starts_with("{name} (")) else ""
    expect row.words().list()[6..] == [points.with_commas()[..], points.with_commas()[..]]
  }
}

// Everyone says 50% and keeps it.
fn Contest.play_round(edit self, edit mail: Mail) {
  order = @presenters.map(presenter => presenter.name)
  for name in order { @announce(edit mail, name, [50, 50, 50, 50]) }
  for name in order { @lock(edit mail, name, none) }
}

test "each round has a map of its own" (seed: u64) {
  var mail = Mail {}
  var contest = Contest.start(edit mail, cast, Seed(seed), 1m)
  for _ in 0..2 {
    contest.play_round(edit mail)
    for name in cast { contest.get_ready(edit mail, name) }
  }

  for i, name in cast {
    maps = [1, 2, 3].map(n => chart.before(Sky(seed, n, Color.all[..3]).seen_by(Color.all[i])))
    expect Set.of(maps).size == 3
    for at, map in maps {
      expect mail.text_for(name).contains("ROUND {at + 1} OF 3 ===\n{map}\n")
    }
  }
}

// Eight storms can end up in millions of ways, so two fair moves are all but never the same.
test "contests with the same seed and the same forecasts have different weather" {
  weathers = List.filled_by(5, _ => {
    var mail = Mail {}
    var contest = Contest.start(edit mail, cast, Seed(7), 1m)
    contest.play_round(edit mail)
    contest.outcome?.weather
  })

  expect weathers.all(weather => weathers.count(other => other == weather) == 1)
}
