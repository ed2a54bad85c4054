// Lays out a contest's prompts and pages. Nothing here changes the contest, or sends anything.
part of contest

fn Presenter.label(self) -> Text { "{@name} ({@jacket.name})" }

// What this presenter can do now, or what they're waiting for.
fn Contest.prompt(self, place: Size) -> Text {
  if @round.speaker() is some(speaker) {
    if speaker != place { return @on_air(speaker) }
    return "YOUR TURN. Type 'forecast A C D E', each town's % chance of rain. {@time_left()}"
  }

  if @presenters[place].is_ready { return "You're ready, and others are still reading." }
  if @outcome is not none {
    return "Type 'next' when you're ready for round {@round_number + 1}. {@time_left()}"
  }

  if not @round.may_revise(place) { return "You've locked in, and others are still thinking." }
  if @round.announcements()[place] is none {
    return "IN PRIVATE: Type 'revise A C D E'. {@time_left()}"
  }

  "IN PRIVATE: Type 'revise A C D E' to change your chances, or 'keep'. {@time_left()}"
}

fn Contest.on_air(self, speaker: Size) -> Text { "{@presenters[speaker].name} is on air." }

fn Contest.time_left(self) -> Text {
  "[{max((@deadline - Clock.monotonic()).ms().ceil_div(1000), 0)}s]"
}

fn Contest.map_page(self, place: Size) -> Text {
  view = @round.view(@presenters[place].jacket)
  "=== ROUND {@round_number} OF {@presenters.size} ===\n{chart.before(view)}"
}

fn Contest.speaking_order(self) -> Text {
  labels = @presenters.map(presenter => presenter.label())
  labels.chunks(3).map(line => line.join(", ")).join(",\n       ")
}

// It isn't given the whole contest, so that the proof in secrecy.stet can see that it has no
// secret.
fn announcements_table(presenters: [Presenter], announced: [Forecast?]) -> Text {
  var text = board.row("Announced", board.towns())
  for place, forecast in announced {
    text.add("\n{board.row(presenters[place].label(), board.percents(forecast))}")
  }

  text
}

fn Contest.results_page(self, place: Size, outcome: Outcome) -> Text {
  view = outcome.weather.sky.seen_by(@presenters[place].jacket)
  "=== THE STORMS MOVE ===\n{chart.after(view)}\n\n{@scores(outcome)}"
}

fn Contest.scores(self, outcome: Outcome) -> Text {
  earned = @round_standings(outcome)
  var rows: List<Text> = [
    board.row("Announced>final", board.towns() + ["Points", "Total"]),
    board.row("The weather", board.weather(outcome.weather.rainfall)),
    board.row("The true odds", board.percents(outcome.true_odds)),
  ]
  for place, card in outcome.cards {
    presenter = @presenters[place]
    points = [earned[place].points, presenter.total.points]
    rows.push(board.row(presenter.label(), board.changes(card) + points.map(n => n.with_commas())))
  }

  "{rows.join("\n")}\n\n{standings.round_verdicts(earned)}"
}
