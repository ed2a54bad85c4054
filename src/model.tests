// A plain version of a studio, written from SPEC.md and NOTES.md. It says word for word what each
// player is sent, so a message that gives away anything more fails the comparison in studio.tests.
// It borrows the maps, the tables' layout, what counts as overconfident and the verdicts' words,
// which have tests of their own.
import random
import ./board
import ./chart
import ./command { Action }
import ./computer { Style }
import ./review
import ./round { Card }
import ./scoring { Forecast }
import ./sky { Color, Sky, Square, Storm, View, Weather }
import ./standings { Standing }
import ./town { Town }

data Entrant {
  name: Text,
  jacket: Color,
  total: Standing,
  card: Card = Card {},
  earned: Standing = Standing { name: "" },
  is_ready: Bool = false,
  misses: Int = 0,
}

fn Entrant.label(self) -> Text { "{@name} ({@jacket.name})" }

pub const limit_seconds = 60

pub type Model {
  seed: u64,
  dice: u64,  // the seed of every round's dice
  pub readonly names: List<Text> = [],
  computers: Map<Text, Style> = Map(),
  cast: List<Entrant> = [],  // in speaking order, and empty between contests
  round: Int = 0,
  turns: Int = 0,
  weather: Weather? = none,
  seconds_left: Int = 0,
  last_views: Map<Text, View> = Map(),  // of those who saw the last contest out, and are still here
  pub heard: Map<Text, Text> = Map(),
}

pub fn Model.new(seed: u64, dice: u64) -> Model { Model { seed, dice } }

// This and `act` return false for a command that has to be refused.
pub fn Model.join(edit self, name: Str) -> Bool {
  if not @cast.is_empty() or @names.has(name) { return false }
  if @names.size == 6 {
    newest = @computers.keys().last() else return false
    @leave(newest)
  }

  @names.push(name)
  @tell_all("{name} walks in. {@roll_call()}")
  true
}

pub fn Model.act(edit self, name: Str, action: Action) -> Bool {
  if @cast.is_empty() { return @act_off_air(name, action) }
  me = @cast.find_where(entrant => entrant.name == name) else panic("they're in the contest")
  card = @cast[me].card
  may_lock = @turns == @cast.size and not card.is_locked
  match action {
    :look => {
      page = if @weather is none { "{@map(me)}\n\n{@announced()}" } else { @results(me) }
      @tell(name, "{page}\n\n{@prompt(me)}")
    }
    :why(asked) => @answer_why(name, @sky().seen_by(@cast[me].jacket), asked)
    :forecast(chances) if me == @turns => {
      @cast[me].card.announced = chances
      @cast[me].misses = 0
      @tell_all("{@cast[me].label()} says: {spelled_out(chances)}.")
      @turns += 1
      @begin_step()
    }
    :revise(chances) if may_lock => @lock(me, chances)
    :keep if may_lock and card.announced is some(chances) => @lock(me, chances)
    :next if @weather is not none and not @cast[me].is_ready => {
      @cast[me].is_ready = true
      @cast[me].misses = 0
      @tell_all("{name} is ready.")
      @go_on_if_nobody_is_awaited()
    }
    else => return false
  }

  true
}

pub fn Model.leave(edit self, name: Str) {
  @names.retain(other => other != name)
  @computers.retain((other, _) => other != name)
  @last_views.retain((other, _) => other != name)
  if not @names.any(other => @is_person_here(other)) {
    @names.clear()
    @computers.clear()
    @cast.clear()
  }

  if @cast.is_empty() { return @tell_all("{name} has left. {@roll_call()}") }
  @tell_all("{name} has left.")
  @go_on_if_nobody_is_awaited()
}

pub fn Model.wait(edit self, seconds: Int) {
  @seconds_left -= seconds
  if @cast.is_empty() or @seconds_left > 0 { return }
  awaited = @awaited()
  for edit entrant in @cast {
    if awaited.has(entrant.name) { entrant.misses += 1 }
  }

  late = @cast.filter(entrant => awaited.has(entrant.name))
  @tell_all("Time's up.")
  @go_on()

  var last_heard = Map<Text, Text>()
  for entrant in late {
    if entrant.misses == 2 and not @cast.is_empty() {
      @tell(entrant.name, "Miss one more step and you'll lose your seat.")
    } else if entrant.misses == 3 {
      @tell(entrant.name, "You were quiet for too long. Goodbye.")
      last_heard[entrant.name] = @heard[entrant.name]
    }
  }

  // Nobody hears anything after their goodbye.
  for name, text in last_heard {
    @leave(name)
    @heard[name] = text
  }
}

fn Model.act_off_air(edit self, name: Str, action: Action) -> Bool {
  if action is :look {
    @tell(name, @roll_call())
    return true
  }

  if action is :why(asked) and @last_views.get(name) is some(view) {
    @answer_why(name, view, asked)
    return true
  }

  if action is :invite(style) and @names.size < 6 {
    free = [1, 2, 3, 4, 5].filter(number => not @names.any(other => other.ends_with("-{number}")))
    guest = "{style.name}-{free[0]}"
    @computers[guest] = style
    return @join(guest)
  }

  if action is :dismiss(guest) and @computers.has(guest) {
    @leave(guest)
    return true
  }

  if action is not :start or @names.size < 3 { return false }
  @tell_all("{name} starts the contest.")
  for i, each_name in copy @names {
    @cast.push(Entrant {
      name: each_name,
      jacket: Color.all[i],
      total: Standing { name: each_name },
    })
  }

  @open_round(1)
  true
}

fn Model.answer_why(edit self, name: Str, view: View, asked: Town?) {
  towns = [0, 1, 2, 3].filter(town => asked is none or asked == town)
  @tell(name, towns.map(town => why(view, town)).join("\n\n"))
}

fn Model.lock(edit self, me: Int, chances: Forecast) {
  @cast[me].card = Card { ..@cast[me].card, final: chances, is_locked: true }
  @cast[me].misses = 0
  locker = @cast[me].name
  for name in copy @names {
    @tell(
      name,
      if name == locker { "Locked: {spelled_out(chances)}." } else { "{locker} has locked in." },
    )
  }

  @go_on_if_nobody_is_awaited()
}

// Who is still here, and has something to do in this step.
pub fn Model.awaited(self) -> List<Text> {
  owing = if @turns < @cast.size {
    copy @cast[@turns..@turns + 1]
  } else if @weather is none {
    @cast.filter(entrant => not entrant.card.is_locked)
  } else {
    @cast.filter(entrant => not entrant.is_ready and not @computers.has(entrant.name))
  }

  owing.map(entrant => entrant.name).filter(name => @names.has(name))
}

fn Model.go_on_if_nobody_is_awaited(edit self) {
  if @awaited().is_empty() { @go_on() }
}

fn Model.go_on(edit self) {
  if @turns < @cast.size {
    @tell_all("Dead air: {@cast[@turns].name} gives no forecast.")
    @turns += 1
    @begin_step()
  } else if @weather is none {
    @score_round()
  } else {
    @cast = @cast[1..] + @cast[..1]
    @open_round(@round + 1)
  }
}

fn Model.open_round(edit self, number: Int) {
  @round = number
  @turns = 0
  @weather = none
  @cast = @cast.map(was => Entrant {
    name: was.name,
    jacket: was.jacket,
    total: was.total,
    misses: was.misses,
  })

  var order = ""
  for i, entrant in @cast {
    order.add("{if i == 0 { "" } else if i == 3 { ",\n       " } else { ", " }}{entrant.label()}")
  }

  for i in 0..@cast.size { @tell(copy @cast[i].name, "\n{@map(i)}\nOrder: {order}.\n") }
  @begin_step()
}

fn Model.begin_step(edit self) {
  if @turns < @cast.size and @awaited().is_empty() { return @go_on() }
  if @turns == @cast.size and @weather is none { @tell_all("\n{@announced()}\n") }
  @seconds_left = limit_seconds
  for i in 0..@cast.size { @tell(copy @cast[i].name, @prompt(i)) }
  if @weather is not none { return }

  // A computer types its command as soon as it's prompted.
  for name in @awaited() {
    if @computers.get(name) is some(style) { expect @act(name, @computers_move(name, style)) }
  }
}

fn Model.computers_move(self, name: Str, style: Style) -> Action {
  me = @cast.first_where(entrant => entrant.name == name) else panic("it's in the contest")
  var chances = own_odds(@sky().seen_by(me.jacket))
  if @turns < @cast.size {
    if style is :sunny {
      for edit chance in chances { chance = chance.floor_div(2) }
    }

    return :forecast(chances)
  }

  if style is not :careful { return :keep }
  said = @cast.filter_map(entrant => entrant.card.announced)
  for town in 0..4 {
    highest = said.map(forecast => forecast[town]).max() else panic("it has announced")
    chances[town] += (highest - chances[town]).floor_div(2)
  }

  :revise(chances)
}

fn Model.score_round(edit self) {
  var dice = random.new(@dice)
  sky = @sky()
  weather = sky.move_storms(edit dice)
  odds = sky.true_odds()
  speakers =
    @cast.filter(entrant => entrant.card.announced is not none).map(entrant => entrant.name)
  for edit entrant in @cast {
    if not entrant.card.is_locked {
      entrant.card = Card { ..entrant.card, final: entrant.card.announced, is_locked: true }
    }

    card = entrant.card
    own = own_odds(sky.seen_by(entrant.jacket))
    has_heard_anyone = speakers.any(name => name != entrant.name)
    entrant.earned = Standing {
      name: entrant.name,
      points: points(card.announced, weather) + 3 * points(card.final, weather),
      learning: if has_heard_anyone { learning(card.final, own, odds) } else { 0 },
      overconfident: review.overconfident_calls(card, odds),
    }

    entrant.total.points += entrant.earned.points
    entrant.total.learning += entrant.earned.learning
    entrant.total.overconfident += entrant.earned.overconfident
  }

  @weather = weather
  for i in 0..@cast.size { @tell(copy @cast[i].name, "\n{@results(i)}\n") }
  if @round < @cast.size { return @begin_step() }
  @tell_all(standings.final_page(@cast.map(entrant => entrant.total)))
  stayers = @cast.filter(entrant => @is_person_here(entrant.name))
  @last_views = Map.of(stayers, entrant => (entrant.name, sky.seen_by(entrant.jacket)))
  @cast = []
  @tell_all("\n{@roll_call()}")
}

fn points(forecast: Forecast?, weather: Weather) -> Int {
  var total = 0
  for town, chance in forecast else return 0 {
    total += 10_000 - (chance - if weather.rainfall[town] { 100 } else { 0 }).pow(2)
  }

  total
}

fn learning(final: Forecast?, own: Forecast, odds: Forecast) -> Int {
  var total = 0
  for town, chance in final else return 0 {
    (own_miss, final_miss) = ((own[town] - odds[town]).abs(), (chance - odds[town]).abs())
    if final_miss < own_miss { total += own_miss - final_miss }
  }

  total
}

// Tries each of the nine squares where this storm could land.
fn hits(storm: Storm, view: View, square: Square) -> Int {
  (x, y) = (storm.at.x + 3 * view.wind.dx, storm.at.y + 3 * view.wind.dy)
  landings = List.filled_by(9, n => Square { x: x + n % 3 - 1, y: y + n / 3 - 1 })
  landings.count(at => Storm { ..storm, at }.rains_on(square))
}

fn own_odds(view: View) -> Forecast {
  var odds: Forecast = [0; 4]
  for town, square in view.town_squares {
    var dry = 1.0
    for storm in view.storms {
      dry *= 1.0 - F64(storm.strength * hits(storm, view, square)) / 90.0
    }

    odds[town] = (100.0 * (1.0 - dry)).round().to_int(0, 100) else panic("it's a percentage")
  }

  odds
}

// Reads the map as a player would, by row from the top and then from the left.
fn why(view: View, town: Town) -> Text {
  (name, here) = (["Ashby", "Corfe", "Dover", "Elgin"][town], view.town_squares[town])
  var lines = List<(Int, Text)>()
  for y in 0..11 {
    for x in 0..17 {
      storm = view.storms.first_where(storm => storm.at == Square { x, y }) else continue
      chance = F64(storm.strength) / 10.0 * F64(hits(storm, view, here)) / 9.0
      if chance == 0.0 { continue }
      percent = (100.0 * chance).round().to_int(0, 100) else panic("it's a percentage")
      legs: List<(Int, Str)> = [
        (here.y - y, "north"),
        (y - here.y, "south"),
        (x - here.x, "east"),
        (here.x - x, "west"),
      ]
      place = legs.filter(leg => leg.0 > 0).map(leg => "{leg.0} {leg.1}").join(" and ")
      lines.push((percent, "{storm.color.letter}{storm.strength}, {place}: {percent}%\n"))
    }
  }

  if lines.is_empty() { return "The map shows no storm that can wet {name}." }
  listed = lines.sorted_by(line => -line.0).map(line => line.1).join("")
  "Storms that can wet {name}:\n{listed}Together they give {own_odds(view)[town]}%."
}

fn Model.sky(self) -> Sky { Sky(@seed, @round, Color.all[..@cast.size]) }

fn Model.map(self, me: Int) -> Text {
  "=== ROUND {@round} OF {@cast.size} ===\n{chart.before(@sky().seen_by(@cast[me].jacket))}"
}

fn Model.announced(self) -> Text {
  rows = @cast[..@turns].map(
    entrant => board.row(entrant.label(), board.percents(entrant.card.announced))
  )
  board.row("Announced", board.towns()) + rows.map(row => "\n{row}").join("")
}

fn Model.results(self, me: Int) -> Text {
  weather = @weather else panic("the storms have moved")
  var lines: List<Text> = [
    "=== THE STORMS MOVE ===",
    chart.after(weather.sky.seen_by(@cast[me].jacket)),
    "",
    board.row("Announced>final", ["Ashby", "Corfe", "Dover", "Elgin", "Points", "Total"]),
    board.row("The weather", board.weather(weather.rainfall)),
    board.row("The true odds", board.percents(@sky().true_odds())),
  ]
  for entrant in @cast {
    sums: List<Text> = [entrant.earned.points.with_commas(), entrant.total.points.with_commas()]
    lines.push(board.row(entrant.label(), board.changes(entrant.card) + sums))
  }

  "{lines.join("\n")}\n\n{standings.round_verdicts(@cast.map(entrant => entrant.earned))}"
}

fn Model.prompt(self, me: Int) -> Text {
  clock = "[{@seconds_left}s]"
  entrant = @cast[me]
  if me == @turns {
    "YOUR TURN. Type 'forecast A C D E', each town's % chance of rain. {clock}"
  } else if @turns < @cast.size {
    "{@cast[@turns].name} is on air."
  } else if entrant.is_ready {
    "You're ready, and others are still reading."
  } else if @weather is not none {
    "Type 'next' when you're ready for round {@round + 1}. {clock}"
  } else if entrant.card.is_locked {
    "You've locked in, and others are still thinking."
  } else if entrant.card.announced is none {
    "IN PRIVATE: Type 'revise A C D E'. {clock}"
  } else {
    "IN PRIVATE: Type 'revise A C D E' to change your chances, or 'keep'. {clock}"
  }
}

fn Model.roll_call(self) -> Text {
  next_step = match @names.size {
    1 => "Waiting for 2 more presenters. Type 'invite' to add a computer presenter."
    2 => "Waiting for 1 more presenter. Type 'invite' to add a computer presenter."
    else => "Anyone can type 'start' to begin."
  }

  "In the studio: {@names.join(", ")}.\n{next_step}"
}

fn spelled_out(chances: Forecast) -> Text {
  "Ashby {chances[0]}%, Corfe {chances[1]}%, Dover {chances[2]}%, Elgin {chances[3]}%"
}

fn Model.is_person_here(self, name: Str) -> Bool { @names.has(name) and not @computers.has(name) }

fn Model.tell(edit self, name: Str, text: Str) {
  if @is_person_here(name) { @heard.get_or_insert(name, "").add("{text}\n") }
}

fn Model.tell_all(edit self, text: Str) {
  for name in copy @names { @tell(name, text) }
}
